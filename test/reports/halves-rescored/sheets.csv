taker,version,1,2,3,4,5,6,7,8
Zoé,A,A,A,A,A,C,B,A,B
Luc,A,A,A,A,A,C,B,B,C
Ana,A,A,B,A,B,A,A,A,A
Éli,A,B,B,B,B,B,A,B,A
Max,A,A,A,C,A,A,B,A,D
Léa,A,B,C,B,C,D,A,D,A
