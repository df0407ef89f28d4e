#!/bin/sh
# Reviews far more than an employer would have: 50,000 sheets on 10 versions of 100 questions.
set -eu

awk 'BEGIN {
  print "version,question,options,answer"
  for (v = 0; v < 10; v++)
    for (q = 1; q <= 100; q++) print "V" v "," (q % 3 ? "own" v "-" : "shared") q ",ABCD,A"
}' > keys.csv

awk 'BEGIN {
  srand(1)
  printf "taker,version"
  for (q = 1; q <= 100; q++) printf ",%d", q
  for (taker = 0; taker < 50000; taker++) {
    printf "\nT%d,V%d", taker, taker % 10
    ability = rand()
    for (q = 1; q <= 100; q++)
      printf ",%s", rand() < ability ? "A" : substr("BCD-", 1 + int(rand() * 4), 1)
  }
}' > sheets.csv

printf 'version,level,from\nV0,Low,0\nV0,High,50\n' > levels.csv

"$PROGRAM" keys.csv sheets.csv --levels levels.csv --everyone > out
grep -q 'of 50,000 placements\.$' out
test "$(grep -c '^T[0-9]' out)" -eq 50000

# Each of the 1,000 printed rows adds up to its version's takers.
test "$(awk '/^(own|shared)[0-9]/ && $3 + $4 + $5 + $6 == 5000' out | wc -l)" -eq 1000

# The same sheets are rescored, with a tenth of each version dropped and a shared key changed.
awk 'BEGIN {
  print "question,accept\nshared3,AB"
  for (q = 6; q <= 60; q += 6) print "shared" q ",drop"
}' > rescore.csv

"$PROGRAM" keys.csv sheets.csv --levels levels.csv --everyone --rescore rescore.csv > rescored
test "$(awk '/^(own|shared)[0-9]/ && $3 + $4 + $5 + $6 == 5000' rescored | wc -l)" -eq 900

# Those listed as changed are those whose level differs between the two reports.
awk 'NR == FNR { if (/^T[0-9]/) was[$1] = $4; next }
  /^Rescoring$/ { exit }
  /^T[0-9]/ && was[$1] != $4 { print $1, was[$1], $4 }' out rescored > changed
test -s changed
sed '1,/^Rescoring$/d' rescored | awk '/^T[0-9]/ { print $1, $5, $6 }' | diff changed -

# --halves adds a row for each question, with at most half of the takers on each side.
"$PROGRAM" keys.csv sheets.csv --levels levels.csv --everyone --halves > halves
test "$(awk '/% of/ && /^(own|shared)[0-9]/ && $4 <= 2500 && $7 <= 2500' halves | wc -l)" -eq 1000

# Without those paragraphs and tables, the report is the same.
sed '/^Right answers in the stronger/{N;d;}; /^Question  *Stronger half/,/^$/d' halves | diff out -
