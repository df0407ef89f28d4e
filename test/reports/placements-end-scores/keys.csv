version,question,options,answer
A,s1,ABCD,A
A,s2,ABCD,A
A,s3,ABCD,A
A,s4,ABCD,A
A,a1,ABCD,A
A,a2,ABCD,A
A,a3,ABCD,A
A,a4,ABCD,A
A,a5,ABCD,A
A,a6,ABCD,A
A,a7,ABCD,A
A,a8,ABCD,A
A,a9,ABCD,A
A,a10,ABCD,A
A,a11,ABCD,A
A,a12,ABCD,A
B,s1,ABCD,A
B,s2,ABCD,A
B,s3,ABCD,A
B,s4,ABCD,A
B,b1,ABCD,A
B,b2,ABCD,A
B,b3,ABCD,A
B,b4,ABCD,A
B,b5,ABCD,A
B,b6,ABCD,A
B,b7,ABCD,A
B,b8,ABCD,A
B,b9,ABCD,A
B,b10,ABCD,A
B,b11,ABCD,A
B,b12,ABCD,A
C,s1,ABCD,A
C,s2,ABCD,A
C,s3,ABCD,A
C,s4,ABCD,A
C,c1,ABCD,A
C,c2,ABCD,A
C,c3,ABCD,A
C,c4,ABCD,A
C,c5,ABCD,A
C,c6,ABCD,A
C,c7,ABCD,A
C,c8,ABCD,A
C,c9,ABCD,A
C,c10,ABCD,A
C,c11,ABCD,A
C,c12,ABCD,A
