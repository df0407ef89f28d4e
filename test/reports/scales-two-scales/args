keys.csv sheets.csv --order position --levels levels.csv --min-shared 3 --min-takers 6
