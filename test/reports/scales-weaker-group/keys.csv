version,question,options,answer
A,s1,ABCD,A
A,s2,ABCD,A
A,s3,ABCD,A
A,s4,ABCD,A
A,s5,ABCD,A
A,s6,ABCD,A
A,s7,ABCD,A
A,s8,ABCD,A
A,a1,ABCD,A
A,a2,ABCD,A
A,a3,ABCD,A
A,a4,ABCD,A
A,a5,ABCD,A
A,a6,ABCD,A
A,a7,ABCD,A
A,a8,ABCD,A
A,b1,ABCD,A
A,b2,ABCD,A
A,b3,ABCD,A
A,b4,ABCD,A
A,b5,ABCD,A
A,b6,ABCD,A
A,b7,ABCD,A
A,b8,ABCD,A
B,s1,ABCD,A
B,s2,ABCD,A
B,s3,ABCD,A
B,s4,ABCD,A
B,s5,ABCD,A
B,s6,ABCD,A
B,s7,ABCD,A
B,s8,ABCD,A
B,c1,ABCD,A
B,c2,ABCD,A
B,c3,ABCD,A
B,c4,ABCD,A
B,c5,ABCD,A
B,c6,ABCD,A
B,c7,ABCD,A
B,c8,ABCD,A
B,d1,ABCD,A
B,d2,ABCD,A
B,d3,ABCD,A
B,d4,ABCD,A
B,d5,ABCD,A
B,d6,ABCD,A
B,d7,ABCD,A
B,d8,ABCD,A
