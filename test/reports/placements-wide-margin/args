keys.csv sheets.csv --levels levels.csv --order position --margin 2.5
