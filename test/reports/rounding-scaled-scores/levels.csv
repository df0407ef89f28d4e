version,level,from
A,Débutant,0
A,Avancé,16
B,Débutant,0
B,Avancé,2
