version,question,options,answer
A,a,ABCD,A
A,b,ABCD,A
A,c,ABCD,A
A,d,ABCD,A
A,e,ABCD,A
A,f,ABCD,A
B,x,ABCD,A
B,y,ABCD,A
B,z,ABCD,A
