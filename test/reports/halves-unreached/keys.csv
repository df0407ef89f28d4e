version,question,options,answer
A,articles,ABCD,A
A,heure,ABCD,A
A,négation,ABCD,A
A,partitif,ABCD,A
A,imparfait,ABCD,A
A,dont,ABCD,A
A,pronom-y,ABCD,A
A,subjonctif,ABCD,A
