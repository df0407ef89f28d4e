version,question,options,answer
A,s,ABCD,A
A,t,ABCD,A
A,a,ABCD,A
A,b,ABCD,A
B,c,ABCD,A
B,d,ABCD,A
B,s,ABCD,A
B,t,ABCD,A
C,s,ABCD,A
C,t,ABCD,A
C,e,ABCD,A
C,f,ABCD,A
D,s,ABCD,A
D,t,ABCD,A
D,g,ABCD,A
