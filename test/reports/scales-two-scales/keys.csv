version,question,options,answer
A,x1,ABCD,A
A,x2,ABCD,A
A,x3,ABCD,A
A,y1,ABCD,A
A,y2,ABCD,A
A,y3,ABCD,A
B,z1,ABCD,A
B,z2,ABCD,A
B,z3,ABCD,A
B,b1,ABCD,A
B,b2,ABCD,A
B,b3,ABCD,A
C,y1,ABCD,A
C,y2,ABCD,A
C,y3,ABCD,A
C,z1,ABCD,A
C,z2,ABCD,A
C,z3,ABCD,A
D,x1,ABCD,A
D,x2,ABCD,A
D,x3,ABCD,A
D,d1,ABCD,A
D,d2,ABCD,A
D,d3,ABCD,A
