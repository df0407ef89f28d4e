taker,version,1,2,3,4,5,6,7,8,9,10,11,12,13,14,15,16,17,18,19,20,21,22,23,24
A1,A,A,A,A,A,B,B,B,B,A,A,A,A,A,B,B,B,A,A,A,A,A,A,B,B
A2,A,A,A,A,A,A,B,B,B,A,A,A,A,A,A,B,B,A,A,A,A,B,B,B,B
A3,A,A,A,A,A,A,A,B,B,A,A,A,A,B,B,B,B,A,A,A,A,A,B,B,B
A4,A,A,A,A,A,A,A,B,B,A,A,A,A,A,A,A,B,A,A,A,A,A,A,A,A
A5,A,A,A,A,A,A,A,A,B,A,A,A,A,A,A,A,A,A,A,A,A,A,A,B,B
A6,A,A,A,A,A,A,A,A,A,A,A,A,A,A,A,B,B,A,A,A,A,A,A,A,B
A7,A,A,A,A,A,B,B,B,B,A,A,A,A,A,B,B,B,A,A,A,A,A,A,B,B
A8,A,A,A,A,A,A,B,B,B,A,A,A,A,A,A,B,B,A,A,A,A,B,B,B,B
A9,A,A,A,A,A,A,A,B,B,A,A,A,A,B,B,B,B,A,A,A,A,A,B,B,B
A10,A,A,A,A,A,A,A,B,B,A,A,A,A,A,A,A,B,A,A,A,A,A,A,A,A
A11,A,A,A,A,A,A,A,A,B,A,A,A,A,A,A,A,A,A,A,A,A,A,A,B,B
A12,A,A,A,A,A,A,A,A,A,A,A,A,A,A,A,B,B,A,A,A,A,A,A,A,B
B1,B,B,B,B,B,B,B,B,B,A,B,B,B,B,B,B,B,A,A,B,B,B,B,B,B
B2,B,A,B,B,B,B,B,B,B,A,A,B,B,B,B,B,B,B,B,B,B,B,B,B,B
B3,B,A,A,B,B,B,B,B,B,B,B,B,B,B,B,B,B,A,B,B,B,B,B,B,B
B4,B,A,A,B,B,B,B,B,B,A,A,A,B,B,B,B,B,A,A,A,A,B,B,B,B
B5,B,A,A,A,B,B,B,B,B,A,A,A,A,B,B,B,B,A,A,B,B,B,B,B,B
B6,B,A,A,A,A,B,B,B,B,A,A,B,B,B,B,B,B,A,A,A,B,B,B,B,B
B7,B,B,B,B,B,B,B,B,B,A,B,B,B,B,B,B,B,A,A,B,B,B,B,B,B
B8,B,A,B,B,B,B,B,B,B,A,A,B,B,B,B,B,B,B,B,B,B,B,B,B,B
B9,B,A,A,B,B,B,B,B,B,B,B,B,B,B,B,B,B,A,B,B,B,B,B,B,B
B10,B,A,A,B,B,B,B,B,B,A,A,A,B,B,B,B,B,A,A,A,A,B,B,B,B
B11,B,A,A,A,B,B,B,B,B,A,A,A,A,B,B,B,B,A,A,B,B,B,B,B,B
B12,B,A,A,A,A,B,B,B,B,A,A,B,B,B,B,B,B,A,A,A,B,B,B,B,B
