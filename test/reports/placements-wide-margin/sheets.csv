taker,version,1,2,3,4,5,6
Zoé,A,A,A,A,A,A,A
Luc,A,A,A,A,A,B,A
Léa,A,A,A,B,A,B,B
Max,A,A,B,A,B,B,B
Ali,A,B,A,B,B,B,B
Tom,A,B,B,B,B,B,B
Eve,B,A,A,B
Léo,B,A,B,A
