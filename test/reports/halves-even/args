keys.csv sheets.csv --halves
