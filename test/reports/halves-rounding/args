keys.csv sheets.csv --halves --order position
