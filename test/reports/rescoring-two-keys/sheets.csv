taker,version,1,2,3,4,5
Zoé,A,A,A,A,A,D
Luc,A,A,A,A,A,D
Mia,A,A,A,A,B,D
Ali,A,A,A,B,C,A
Eva,A,A,B,C,D,C
Max,A,A,B,B,B,C
Léo,A,B,C,D,B,*
