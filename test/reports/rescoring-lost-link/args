keys.csv sheets.csv --rescore rescore.csv --levels levels.csv --min-shared 3 --min-takers 3
