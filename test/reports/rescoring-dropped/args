keys.csv sheets.csv --rescore rescore.csv --levels levels.csv --order position --everyone
