taker,version,1,2,3,4,5,6,7,8
Zoé,A,A,A,A,A,A,A,A,
Luc,A,A,A,,A,A,A,,
Ana,A,A,*,A,B,,C,,
Éli,A,B,,B,,,,,
Max,A,,,,,,,,
