taker,version,1,2,3,4,5,6
Zoé,A,A,B,A,B,A,A
Luc,A,A,C,A,B,A,B
Mia,A,A,A,A,B,B,C
Ali,A,A,A,A,C,C,B
Eva,A,A,A,B,A,D,D
Max,A,B,A,B,A,C,B
Léo,B,A,A,B,A,A
Ana,B,A,A,B,A,B
Tom,B,A,A,C,A,C
Ida,B,A,A,A,B,B
Sam,B,A,B,A,C,D
Guy,B,C,B,A,D,D
