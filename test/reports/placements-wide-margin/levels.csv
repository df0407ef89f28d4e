version,level,from
A,Débutant,0
A,Moyen,2
A,Avancé,4
B,Débutant,0
B,Moyen,2
