#!/bin/sh
# Compares whole reports that show the halves with the owner's, which are in halves/.
set -eu

cases=$(dirname "$0")/halves
example=$(dirname "$0")/../example

# Every report ends with the same guide, so the cases stop at its heading.
sed '1,/^How to read this$/d' "$example/report.txt" > guide

check() {
  folder=$cases/$1
  shift
  cp "$folder"/*.csv .
  "$PROGRAM" keys.csv sheets.csv --halves "$@" > out
  cat "$folder/report.txt" guide | diff - out
}

check even
check on-the-median --order position
check unreached --order position
check empty-halves
check rescored --levels levels.csv --rescore rescore.csv --order difficulty
check rounding --order position

# The rows in README.md. Split by the totals, each of their halves would have 20 takers.
"$PROGRAM" "$example/keys.csv" "$example/sheets.csv" --halves > out
grep -qx 'comparatif  *88% of 16  *28% of 18  *60' out
grep -qx 'dépanneur  *56% of 18  *74% of 19  *-18' out
