version,level,from
A,Un,0
A,Deux,2
