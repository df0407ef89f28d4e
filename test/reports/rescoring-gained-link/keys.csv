version,question,options,answer
A,s,ABCD,A
A,t,ABCD,A
A,a,ABCD,A
A,b,ABCD,A
A,c,ABCD,A
A,d,ABCD,A
A,e,ABCD,A
A,f,ABCD,A
A,g,ABCD,A
A,h,ABCD,A
A,i,ABCD,A
B,s,ABCD,A
B,t,ABCD,A
B,u,ABCD,A
B,v,ABCD,A
