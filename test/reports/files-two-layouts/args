keys.csv laval.csv québec.csv --levels levels.csv --order position --everyone
