taker,version,1,2,3,4,5
Zoé,A,A,A,A,A,A
Luc,A,A,A,A,A,B
Mia,A,A,A,B,A,B
Ali,A,A,B,B,C,C
Léo,B,A,A,A,A
Ana,B,A,A,B,A
Tom,B,A,B,C,B
