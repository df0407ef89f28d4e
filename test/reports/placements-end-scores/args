keys.csv sheets.csv --order position --levels levels.csv --min-shared 4 --min-takers 6 --everyone
