#!/bin/sh
# Compares whole reports with the owner's, which are in reports/.
set -eu

cases=$(dirname "$0")/reports

# Every report ends with the same guide, so the cases stop at its heading.
sed '1,/^How to read this$/d' "$(dirname "$0")/../example/report.txt" > guide

check() {
  folder=$cases/$1
  shift
  cp "$folder"/*.csv .
  "$PROGRAM" keys.csv sheets.csv --order position "$@" > out
  cat "$folder/report.txt" guide | diff - out
}

check weaker-group --levels levels.csv --everyone
check shorter-version --levels levels.csv --min-shared 4 --everyone
check own-cuts --levels levels.csv --min-shared 3 --min-takers 6
check two-scales --levels levels.csv --min-shared 3 --min-takers 6
check exact-half
check end-scores --levels levels.csv --min-shared 4 --min-takers 6 --everyone

# Those whom their paper couldn't measure are listed without --everyone too.
"$PROGRAM" keys.csv sheets.csv --levels levels.csv --min-shared 4 --min-takers 6 > out
test "$(awk '/^[ABC][0-9] .* unknown$/ { printf "%s ", $1 }' out)" = "B1 C6 "
