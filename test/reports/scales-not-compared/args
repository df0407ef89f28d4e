keys.csv sheets.csv --order position --min-shared 2 --min-takers 4
