taker,version,1,2,3,4,5,6,7,8,9,10,11
A1,A,A,A,A,A,A,A,A,A,A,A,B
A2,A,A,B,A,A,A,B,A,B,B,A,B
A3,A,B,B,A,B,B,B,B,B,B,A,A
B1,B,A,A,A,B
B2,B,A,B,A,A
B3,B,B,B,B,B
