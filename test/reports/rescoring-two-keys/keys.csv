version,question,options,answer
A,articles,ABCD,A
A,négation,ABCD,A
A,partitif,ABCD,A
A,imparfait,ABCD,A
A,dépanneur,ABCD,A
