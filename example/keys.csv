version,question,options,answer
A,salutations,ABCD,B
A,être-présent,ABCD,D
A,nombres,ABCD,A
A,articles,ABCD,D
A,heure,ABCD,A
A,négation,ABCD,D
A,possessifs,ABCD,D
A,partitif,ABCD,B
A,dépanneur,ABCD,D
A,passé-composé,ABCD,B
A,comparatif,ABCD,B
A,depuis-pendant,ABCD,A
A,futur-proche,ABCD,D
A,impératif,ABCD,A
A,pronom-y,ABCD,B
A,conditionnel,ABCD,A
A,imparfait,ABCD,A
A,accord-participe,ABCD,A
A,qui-que,ABCD,D
A,subjonctif,ABCD,C
B,être-présent,ABCD,D
B,articles,ABCD,D
B,négation,ABCD,D
B,prépositions,ABCD,B
B,partitif,ABCD,B
B,courriel,ABCD,B
B,passé-composé,ABCD,B
B,magasiner,ABCD,A
B,futur-proche,ABCD,D
B,pronom-en,ABCD,D
B,pronom-y,ABCD,B
B,futur-simple,ABCD,C
B,imparfait,ABCD,A
B,gérondif,ABCD,D
B,qui-que,ABCD,D
B,si-imparfait,ABCD,B
B,dont,ABCD,A
B,subjonctif,ABCD,C
B,plus-que-parfait,ABCD,C
B,discours-indirect,ABCD,D
C,être-présent,ABCD,D
C,jours,ABCD,A
C,articles,ABCD,D
C,couleurs,ABCD,A
C,avoir-présent,ABCD,D
C,négation,ABCD,D
C,pluriel,ABCD,C
C,féminin,ABCD,D
C,météo,ABCD,A
C,questions,ABCD,C
C,démonstratifs,ABCD,C
C,pronominaux,ABCD,B
C,adverbes,ABCD,C
C,cod-coi,ABCD,A
C,superlatif,ABCD,A
C,passif,ABCD,A
C,connecteurs,ABCD,D
C,lequel,ABCD,A
C,futur-antérieur,ABCD,C
C,concession,ABCD,D
