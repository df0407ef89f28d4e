#!/bin/sh
# Tests the output and exit codes of the built program, $PROGRAM. It runs in an empty folder.
set -eu

# Runs a command, saves what it prints in the files out and err, and checks its exit code.
expect_exit() {
  expected_code=$1
  shift
  code=0
  "$@" > out 2> err || code=$?
  if [ "$code" != "$expected_code" ]; then
    echo "$*: expected exit code $expected_code, but got $code: $(cat err)"
    exit 1
  fi
}

expect_text() {
  grep -qF -- "$2" "$1" || { echo "expected '$2' in $1, but got: $(cat "$1")"; exit 1; }
}

printf 'version,question,options,answer\nA,q,AB,A\n' > keys.csv
printf 'taker,version,1\nAnn,A,B\n' > sheets.csv
expect_exit 0 "$PROGRAM" keys.csv sheets.csv
expect_text out 'Version A: 1 question, 1 taker'

# The example in README.md.
example=$(dirname "$0")/../example
expect_exit 0 "$PROGRAM" "$example/keys.csv" "$example/sheets.csv" --levels "$example/levels.csv"
diff "$example/report.txt" out

# Two of the example's halves. Split by the totals, each of them would have 20 takers.
expect_exit 0 "$PROGRAM" "$example/keys.csv" "$example/sheets.csv" --halves
grep -qx 'comparatif  *88% of 16  *28% of 18  *60' out
grep -qx 'dépanneur  *56% of 18  *74% of 19  *-18' out

expect_exit 1 "$PROGRAM" keys.csv missing
expect_text err 'no such file or folder'

# A report that couldn't be written doesn't pass for a whole one.
if [ -c /dev/full ]; then
  expect_exit 3 sh -c '"$PROGRAM" keys.csv sheets.csv > /dev/full'
  expect_text err 'the report is incomplete'
fi

expect_exit 0 "$PROGRAM" --help
expect_text out usage
