version,level,from
A,Débutant,0
A,Intermédiaire,9
A,Avancé,16
