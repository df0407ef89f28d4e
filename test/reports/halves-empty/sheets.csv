taker,version,1,2,3,4
Zoé,A,A,A,A,B
Luc,A,A,A,A,B
Ana,A,A,A,A,B
Éli,A,B,A,B,B
Max,B,A,B,A
Léa,B,A,B,A
