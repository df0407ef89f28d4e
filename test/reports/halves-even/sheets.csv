taker,version,1,2,3,4,5,6,7,8
Zoé,A,A,A,A,A,A,B,A,A
Luc,A,A,A,A,A,A,B,A,B
Ana,A,A,A,B,A,A,A,A,B
Éli,A,A,B,B,B,B,A,B,B
Max,A,A,A,B,B,B,A,B,B
Léa,A,B,B,A,B,B,A,B,B
