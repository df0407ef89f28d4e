version,level,from
C,Un,0
C,Deux,1
A,Un,0
A,Deux,3
