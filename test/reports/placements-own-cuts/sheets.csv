taker,version,1,2,3,4,5,6
A1,A,A,A,A,A,A,A
A2,A,D,B,C,B,C,D
A3,A,A,A,A,A,A,A
A4,A,A,D,B,C,D,A
A5,A,A,C,D,A,A,C
A6,A,C,B,D,B,C,A
B1,B,C,A,A,A,A,A
B2,B,D,C,A,C,A,A
B3,B,A,C,A,A,A,B
B4,B,A,A,A,A,A,A
B5,B,D,C,C,D,C,A
B6,B,A,A,A,A,A,A
C1,C,C,A,A,D,A,D
C2,C,D,A,A,A,A,B
C3,C,B,B,B,C,B,B
C4,C,A,A,B,A,A,A
C5,C,A,A,B,A,C,D
C6,C,A,A,B,A,A,A
