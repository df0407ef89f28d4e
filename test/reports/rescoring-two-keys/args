keys.csv sheets.csv --rescore rescore.csv
