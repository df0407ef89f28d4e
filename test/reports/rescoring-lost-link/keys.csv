version,question,options,answer
A,articles,ABCD,A
A,négation,ABCD,A
A,dont,ABCD,A
A,partitif,ABCD,A
A,imparfait,ABCD,A
B,articles,ABCD,A
B,négation,ABCD,A
B,dont,ABCD,A
B,courriel,ABCD,A
