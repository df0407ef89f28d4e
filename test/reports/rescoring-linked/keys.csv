version,question,options,answer
A,articles,ABCD,A
A,météo,ABCD,A
A,négation,ABCD,A
A,dont,ABCD,A
A,partitif,ABCD,A
A,subjonctif,ABCD,A
B,articles,ABCD,A
B,négation,ABCD,A
B,dont,ABCD,A
B,courriel,ABCD,A
B,pronom-y,ABCD,A
