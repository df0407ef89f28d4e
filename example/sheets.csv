taker,version,1,2,3,4,5,6,7,8,9,10,11,12,13,14,15,16,17,18,19,20
E101,A,B,D,A,D,A,D,D,B,B,B,A,A,,A,A,D,C,A,B,D
E102,A,B,D,A,D,A,D,B,B,B,B,B,D,D,D,C,A,A,B,C,B
E103,A,B,D,A,D,A,D,D,B,D,B,B,A,D,A,C,A,B,A,D,C
E104,A,B,D,A,D,D,A,B,A,D,D,A,A,C,C,A,B,D,B,,B
E105,A,B,D,A,D,A,D,D,B,D,D,A,A,D,C,A,B,B,D,A,A
E106,A,A,D,A,B,C,C,D,B,D,,C,D,D,,A,B,D,B,B,B
E107,A,B,D,B,D,A,,A,B,D,,D,C,D,,D,A,B,C,A,
E108,A,B,D,A,D,A,D,D,B,D,A,D,C,A,D,D,C,D,D,A,A
E109,A,B,D,A,D,A,D,D,B,D,C,B,C,B,B,A,A,C,C,D,D
E110,A,B,D,A,D,A,D,D,B,A,B,A,A,A,A,B,B,B,A,D,B
E111,A,B,,C,D,D,A,,D,D,A,D,A,D,B,D,C,A,B,B,A
E112,A,B,D,A,B,A,D,D,B,A,C,B,A,B,D,B,B,,,,
E113,A,B,D,A,D,A,D,D,B,D,D,B,A,D,A,B,A,A,A,A,C
E114,A,B,D,A,A,A,D,D,B,,C,D,,C,A,B,C,D,,C,B
E115,A,B,D,A,D,A,D,D,B,D,B,B,B,D,A,B,A,A,A,B,C
E116,A,B,D,A,D,A,D,D,B,D,B,B,A,D,D,D,A,A,A,C,A
E117,A,B,D,A,D,A,A,D,B,D,B,B,B,C,C,A,D,D,D,,
E118,A,B,D,A,D,A,C,D,B,A,B,A,A,D,D,C,D,C,,A,
E119,A,B,D,A,D,A,D,D,B,D,B,B,A,C,B,B,C,A,D,C,D
E120,A,B,D,B,D,A,A,D,A,B,D,,A,A,C,C,B,C,B,A,A
E121,A,B,D,A,D,A,B,D,C,D,B,A,B,D,A,D,B,B,C,C,B
E122,A,B,C,A,D,A,D,D,B,D,B,B,A,A,D,B,D,A,,,
E123,A,B,D,A,D,A,D,D,B,C,B,B,B,D,A,B,D,A,D,D,B
E124,A,B,C,A,D,A,B,D,C,D,B,B,B,D,A,A,B,C,D,A,B
E125,A,B,D,A,D,A,D,D,B,D,B,B,A,D,A,B,A,A,A,D,C
E126,A,B,D,A,C,B,D,D,B,D,C,B,B,A,D,B,D,D,B,A,A
E127,A,B,D,A,C,A,D,D,B,B,B,B,A,D,A,B,A,,,,
E128,A,B,D,A,D,A,D,D,B,D,B,B,A,D,A,D,A,A,A,C,A
E129,A,B,D,A,D,A,D,D,B,D,B,B,A,A,B,D,D,B,B,,D
E130,A,B,D,A,D,A,D,D,B,D,B,B,A,D,A,B,A,B,A,A,B
E131,A,B,D,A,D,D,D,D,B,C,C,B,A,C,A,B,A,C,B,B,A
E132,A,B,D,D,D,,D,D,B,D,B,A,A,A,,C,A,,A,B,D
E133,A,D,D,A,D,A,D,D,D,D,D,A,D,B,A,B,C,B,A,C,D
E134,A,B,D,A,D,A,D,D,B,D,B,B,A,D,A,B,A,A,A,,
E135,A,B,D,A,D,A,B,D,B,C,D,A,C,D,D,D,,D,,,
E136,A,B,A,B,C,C,B,C,A,D,,D,A,B,B,A,B,B,A,A,B
E137,A,B,D,A,D,A,D,D,B,C,B,B,B,B,A,B,C,B,A,D,
E138,A,B,B,,B,C,D,,A,D,D,C,C,A,B,D,C,C,D,B,C
E139,A,B,D,A,D,A,D,D,B,A,B,B,A,D,A,C,B,C,A,A,C
E140,A,B,D,A,,A,D,D,B,C,C,B,A,B,B,B,D,A,D,A,D
E141,B,D,D,D,B,B,B,B,A,D,D,B,C,C,C,A,D,A,A,C,A
E142,B,C,A,B,D,,A,D,C,B,,D,D,D,C,B,C,A,,D,A
E143,B,D,D,A,B,B,B,C,D,,C,C,B,B,,A,,,A,,C
E144,B,D,D,D,B,B,D,B,B,D,D,B,C,C,B,D,A,A,D,B,D
E145,B,D,D,D,B,B,A,B,A,D,A,B,B,A,D,B,,D,C,B,C
E146,B,D,D,D,B,B,B,B,A,D,D,B,B,A,D,A,B,B,C,B,A
E147,B,D,D,A,B,,C,B,A,D,D,B,C,B,B,,,A,,,
E148,B,D,A,A,A,,C,B,D,A,B,B,D,B,A,A,C,A,C,C,B
E149,B,D,D,D,B,B,D,B,A,D,D,A,B,A,B,B,B,C,,,
E150,B,D,D,D,C,B,D,B,B,D,C,A,A,C,A,B,D,A,D,D,A
E151,B,D,C,C,B,A,B,A,A,D,A,B,D,D,A,A,A,A,A,B,C
E152,B,D,D,D,B,B,B,B,A,D,D,B,A,B,D,D,C,D,D,,C
E153,B,D,D,D,B,B,,B,A,D,D,B,C,A,C,B,A,A,B,D,D
E154,B,D,D,D,B,B,B,B,A,D,D,B,C,A,D,D,B,B,C,C,B
E155,B,D,D,D,B,B,B,B,A,D,D,A,C,A,D,D,B,B,D,B,A
E156,B,D,D,D,B,B,B,B,A,B,D,B,C,A,B,C,D,C,C,B,C
E157,B,D,D,D,D,B,C,A,B,C,D,B,B,D,D,A,A,A,B,,A
E158,B,D,D,D,B,B,C,B,C,D,D,C,C,A,D,D,B,B,B,A,C
E159,B,D,D,D,B,B,B,B,A,D,D,B,C,A,C,D,A,D,A,C,B
E160,B,,D,D,B,D,D,D,A,B,A,A,,B,D,C,D,C,,D,B
E161,B,D,D,D,B,,B,B,A,D,D,A,C,C,B,D,A,B,B,D,A
E162,B,D,D,D,D,B,B,B,A,A,D,A,D,A,B,A,A,A,A,B,C
E163,B,D,D,D,B,B,B,B,A,D,D,B,C,A,D,D,B,B,C,C,B
E164,B,D,D,D,B,B,B,B,A,D,D,B,C,A,D,D,,B,C,C,C
E165,B,D,D,D,B,B,A,B,A,,D,B,C,A,D,A,B,B,A,A,D
E166,B,D,D,D,B,B,B,B,A,D,D,B,C,A,D,D,B,B,C,C,D
E167,B,C,B,,D,B,D,,D,A,D,D,,,,A,D,A,B,D,A
E168,B,D,D,D,A,C,C,B,A,,C,D,A,A,B,B,A,C,A,D,C
E169,B,D,D,D,B,B,B,B,A,D,A,B,B,C,B,D,B,,C,,B
E170,B,D,D,D,B,B,B,B,C,D,A,B,C,D,C,C,,B,C,A,C
E171,B,,D,D,A,A,,A,D,A,A,B,D,,D,A,D,C,B,D,B
E172,B,D,D,D,B,B,C,C,B,C,C,C,,D,C,B,D,D,,B,D
E173,B,B,D,C,D,C,D,A,D,A,C,D,B,C,,D,C,C,,C,B
E174,B,D,D,D,B,B,B,B,A,D,D,B,C,A,D,D,B,C,C,B,C
E175,B,D,D,D,B,C,B,A,D,B,A,A,B,B,,C,D,A,B,A,C
E176,B,D,D,D,B,B,B,B,A,D,D,A,C,A,D,D,B,D,C,D,C
E177,C,D,A,D,A,A,D,C,A,B,D,D,,D,B,A,D,A,B,A,A
E178,C,C,A,D,A,D,D,A,B,D,C,C,A,C,A,A,D,D,A,A,D
E179,C,D,A,D,A,D,D,C,D,A,C,C,B,C,A,A,A,D,,,
E180,C,D,A,D,A,D,D,C,D,A,C,A,D,B,A,A,D,D,A,D,C
E181,C,D,A,D,A,D,D,C,A,A,D,B,,A,B,B,C,A,B,A,D
E182,C,D,C,D,A,B,D,,B,C,D,C,C,D,A,B,B,B,B,B,C
E183,C,C,A,D,A,D,D,C,D,A,C,C,C,C,C,A,A,D,A,C,D
E184,C,D,A,D,A,C,,B,D,D,B,C,D,D,D,C,D,B,,C,D
E185,C,B,,A,A,D,D,D,A,C,D,,C,B,C,B,,C,A,A,B
E186,C,D,A,D,A,D,,C,D,A,C,C,B,C,C,A,A,A,B,C,D
E187,C,D,A,D,A,D,D,C,D,A,C,B,B,C,A,A,A,D,A,D,A
E188,C,D,A,A,D,B,D,A,A,D,A,C,B,B,B,D,D,C,C,B,A
