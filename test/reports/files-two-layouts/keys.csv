version,question,options,answer
A,articles,ABCD,A
A,négation,ABCD,A
A,imparfait,ABCD,A
