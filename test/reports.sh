#!/bin/sh
# Compares whole reports with the owner's. Each folder in reports/ is one case, named for its
# subject. It holds the input files, the command's arguments in args, and the expected report.txt.
set -eu

here=$(cd "$(dirname "$0")" && pwd)

# Every report ends with the same guide, so the cases stop at its heading.
sed '1,/^How to read this$/d' "$here/../example/report.txt" > guide

for folder in "$here"/reports/*/; do
  (cd "$folder" && "$PROGRAM" $(cat args)) > out
  cat "$folder/report.txt" guide | diff - out || { echo "in $folder"; exit 1; }
done

# Those whom their paper couldn't measure are listed without --everyone too.
cp "$here"/reports/placements-end-scores/*.csv .
"$PROGRAM" keys.csv sheets.csv --levels levels.csv --min-shared 4 --min-takers 6 > out
test "$(awk '/^[ABC][0-9] .* unknown$/ { printf "%s ", $1 }' out)" = "B1 C6 "
