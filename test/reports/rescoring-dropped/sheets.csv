taker,version,1,2,3,4,5,6
Zoé,A,A,B,A,A,A,B
Luc,A,A,B,A,A,,C
Mia,A,A,A,A,B,B,
Ali,A,A,A,B,C,,A
Eva,A,,,,,,A
Max,A,,,,,,
