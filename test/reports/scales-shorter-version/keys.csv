version,question,options,answer
A,s1,ABCD,A
A,s2,ABCD,A
A,s3,ABCD,A
A,s4,ABCD,A
A,a1,ABCD,A
A,a2,ABCD,A
A,a3,ABCD,A
A,a4,ABCD,A
A,a5,ABCD,A
A,a6,ABCD,A
B,s1,ABCD,A
B,s2,ABCD,A
B,s3,ABCD,A
B,s4,ABCD,A
B,b1,ABCD,A
B,b2,ABCD,A
B,b3,ABCD,A
B,b4,ABCD,A
