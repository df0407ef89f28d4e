version,level,from
A,Un,0
A,Deux,4
A,Trois,16
