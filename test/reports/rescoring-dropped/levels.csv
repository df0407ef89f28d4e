version,level,from
A,Débutant,0
A,Avancé,3
