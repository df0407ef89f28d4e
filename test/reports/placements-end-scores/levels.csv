version,level,from
A,Un,0
A,Deux,1
A,Trois,8
A,Quatre,16
