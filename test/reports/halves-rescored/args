keys.csv sheets.csv --halves --levels levels.csv --rescore rescore.csv --order difficulty
