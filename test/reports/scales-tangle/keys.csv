version,question,options,answer
C,bc1,ABCD,A
C,bc2,ABCD,A
A,ab1,ABCD,A
A,ab2,ABCD,A
A,ad1,ABCD,A
A,ad2,ABCD,A
A,ae1,ABCD,A
A,ae2,ABCD,A
B,ab1,ABCD,A
B,ab2,ABCD,A
B,bc1,ABCD,A
B,bc2,ABCD,A
B,be1,ABCD,A
B,be2,ABCD,A
D,ad1,ABCD,A
D,ad2,ABCD,A
E,ae1,ABCD,A
E,ae2,ABCD,A
E,be1,ABCD,A
E,be2,ABCD,A
