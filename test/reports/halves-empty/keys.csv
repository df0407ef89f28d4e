version,question,options,answer
A,articles,ABCD,A
A,heure,ABCD,A
A,négation,ABCD,A
A,partitif,ABCD,A
B,jours,ABCD,A
B,météo,ABCD,A
B,pluriel,ABCD,A
C,lequel,ABCD,A
C,passif,ABCD,A
