taker,version,1,2,3
Zoé,A,A,A,A
Luc,A,A,B,
