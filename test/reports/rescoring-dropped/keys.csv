version,question,options,answer
A,articles,ABCD,A
A,météo,ABCD,A
A,négation,ABCD,A
A,partitif,ABCD,A
A,imparfait,ABCD,A
A,subjonctif,ABCD,A
