keys.csv sheets.csv --order position --levels levels.csv --everyone
