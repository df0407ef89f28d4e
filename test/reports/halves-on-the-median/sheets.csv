taker,version,1,2,3,4,5,6,7,8
Zoé,A,A,A,A,A,A,A,A,B
Luc,A,A,A,A,A,A,B,A,A
Ana,A,A,A,B,A,C,B,A,B
Éli,A,A,A,B,A,C,B,A,B
Max,A,A,B,B,B,B,A,B,B
Léa,A,B,C,D,B,B,B,B,C
Noé,A,A,A,A,B,A,A,A,A
Ida,A,B,A,C,C,B,B,D,B
