taker,version,1,2,3,4,5,6
C1,C,A,A
C2,C,A,B
C3,C,B,B
A1,A,A,A,A,A,A,A
A2,A,A,B,A,B,A,B
A3,A,B,B,B,B,B,B
B1,B,A,A,A,A,A,A
B2,B,A,B,A,B,A,B
B3,B,B,B,B,B,B,B
D1,D,A,A
D2,D,A,B
D3,D,B,B
E1,E,A,A,A,A
E2,E,A,B,A,B
E3,E,B,B,B,B
