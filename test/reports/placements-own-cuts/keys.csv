version,question,options,answer
A,x1,ABCD,A
A,x2,ABCD,A
A,x3,ABCD,A
A,y1,ABCD,A
A,y2,ABCD,A
A,y3,ABCD,A
B,x1,ABCD,A
B,x2,ABCD,A
B,x3,ABCD,A
B,b1,ABCD,A
B,b2,ABCD,A
B,b3,ABCD,A
C,y1,ABCD,A
C,y2,ABCD,A
C,y3,ABCD,A
C,c1,ABCD,A
C,c2,ABCD,A
C,c3,ABCD,A
