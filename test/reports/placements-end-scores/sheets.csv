taker,version,1,2,3,4,5,6,7,8,9,10,11,12,13,14,15,16
A1,A,A,A,A,A,A,A,A,A,A,A,A,A,A,A,A,A
A2,A,A,A,A,B,A,A,A,A,A,A,A,A,A,B,B,B
A3,A,A,A,B,B,A,A,A,A,A,A,B,B,B,B,B,B
A4,A,A,A,B,B,A,A,A,A,A,A,B,B,B,B,B,B
A5,A,A,B,B,B,A,A,A,B,B,B,B,B,B,B,B,B
A6,A,B,B,B,B,B,B,B,B,B,B,B,B,B,B,B,B
B1,B,A,A,A,A,A,A,A,A,A,A,A,A,A,A,A,A
B2,B,A,A,B,B,A,A,A,A,A,A,A,A,A,A,A,B
B3,B,A,B,B,B,A,A,A,A,A,A,A,A,A,B,B,B
B4,B,A,B,B,B,A,A,A,A,A,A,B,B,B,B,B,B
B5,B,B,B,B,B,A,A,B,B,B,B,B,B,B,B,B,B
B6,B,B,B,B,B,B,B,B,B,B,B,B,B,B,B,B,B
C1,C,A,A,A,A,A,A,A,A,A,A,A,A,A,A,A,A
C2,C,A,A,A,A,A,A,A,A,A,A,A,A,A,A,A,A
C3,C,A,A,A,A,A,A,A,A,A,A,B,B,B,B,B,B
C4,C,A,A,A,B,A,A,B,B,B,B,B,B,B,B,B,B
C5,C,A,B,B,B,B,B,B,B,B,B,B,B,B,B,B,B
C6,C,,,,,,,,,,,,,,,,
