version,level,from
A,Un,0
A,Deux,4
C,Un,0
C,Deux,4
