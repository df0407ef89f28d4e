taker,version,1,2,3,4,5,6,7,8,9,10
A1,A,B,A,C,C,D,D,A,C,C,C
A2,A,B,A,B,A,A,A,A,B,B,A
A3,A,B,A,D,C,D,D,C,B,A,A
A4,A,D,A,B,A,C,C,C,A,A,D
A5,A,A,A,A,A,A,C,A,C,A,D
A6,A,A,C,B,A,D,C,A,C,A,D
A7,A,A,B,C,C,D,B,C,D,C,C
A8,A,A,A,B,B,B,D,B,A,B,D
A9,A,A,A,C,A,A,A,A,A,C,D
A10,A,A,A,A,A,A,A,A,A,A,A
B1,B,A,A,A,A,A,A,A,A
B2,B,A,B,D,B,B,B,B,A
B3,B,A,A,A,A,A,A,A,A
B4,B,B,B,A,D,C,C,D,B
B5,B,A,A,A,A,A,A,A,A
B6,B,D,D,C,D,B,B,B,A
B7,B,B,B,C,C,D,D,A,B
B8,B,A,D,A,B,A,D,B,C
B9,B,A,A,A,A,B,B,B,A
B10,B,A,A,A,B,A,A,A,A
