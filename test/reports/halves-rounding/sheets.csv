taker,version,1,2,3,4,5,6
Zoé,A,A,A,A,A,A,A
Luc,A,A,A,A,A,A,B
Ana,A,A,A,A,A,A,B
Éli,A,A,A,A,A,B,B
Max,A,A,A,A,B,A,A
Léa,A,A,A,B,A,A,B
Noé,A,A,A,A,A,C,A
Ida,A,A,A,A,A,A,C
Tom,A,A,B,B,B,B,B
Eva,A,B,A,B,C,B,B
Sam,A,A,C,B,B,C,D
Lou,A,A,B,A,C,D,B
Kim,A,C,B,D,B,B,C
Guy,A,D,A,C,B,D,D
Ève,A,B,D,B,A,B,C
Léo,A,A,B,C,D,C,B
