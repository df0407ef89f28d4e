#!/bin/sh
# Compares whole rescored reports with the owner's, which are in rescoring/.
set -eu

cases=$(dirname "$0")/rescoring

# Every report ends with the same guide, so the cases stop at its heading.
sed '1,/^How to read this$/d' "$(dirname "$0")/../example/report.txt" > guide

check() {
  folder=$cases/$1
  shift
  cp "$folder"/*.csv .
  "$PROGRAM" keys.csv sheets.csv --rescore rescore.csv "$@" > out
  cat "$folder/report.txt" guide | diff - out
}

check new-key --levels levels.csv
check two-keys
check dropped --levels levels.csv --order position --everyone
check linked --levels levels.csv --min-shared 3 --min-takers 6 --everyone
check lost-link --levels levels.csv --min-shared 3 --min-takers 3
check halves --levels levels.csv --order position --everyone
