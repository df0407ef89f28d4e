taker,version,1,2,3,4
A1,A,A,A,A,A
A2,A,A,A,A,B
A3,A,A,B,B,A
A4,A,B,B,B,B
B1,B,A,A,A,A
B2,B,A,A,A,B
B3,B,A,B,,
B4,B,B,A,,
C1,C,A,B,A,A
C2,C,B,A,A,B
C3,C,A,B,B,B
C4,C,B,A,B,A
