keys.csv sheets.csv --order position
