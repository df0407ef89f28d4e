keys.csv sheets.csv --levels levels.csv --order position --min-shared 2 --min-takers 3
