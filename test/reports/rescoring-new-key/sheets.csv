taker,version,1,2,3,4,5
Zoé,A,A,A,A,A,B
Luc,A,A,A,A,B,B
Mia,A,A,A,B,C,B
Ali,A,A,A,C,D,A
Eva,A,A,B,C,,A
Max,A,B,C,*,,
