#!/bin/sh
# Leaves graves out of a large survey with the built program, $PROGRAM.
set -eu

# 4,000 graves, each with 0 to 15 finds from the 30 styles of its day. The second file lacks the
# graves with under 6, and the third gives them other styles.
awk 'function below(n) { state = state * 16807 % 2147483647; return state % n }
BEGIN {
  state = 1
  print "grave,style" > "finds.csv"
  print "grave,style" > "deleted.csv"
  print "grave,style" > "restyled.csv"
  for (age = 0; age < 4000; age++) {
    count = below(16)
    print "g" age "," > "finds.csv"
    print "g" age "," > "restyled.csv"
    if (count < 6) print "g" age > "poor"
    for (left = count; left > 0; left--) {
      row = "g" age ",s" int(age * 270 / 4000) + below(30)
      print row > "finds.csv"
      if (count >= 6) print row > "deleted.csv"
      print (count >= 6 ? row : "g" age ",s" below(600)) > "restyled.csv"
    }
  }
}'

run() { "$PROGRAM" "$@" --resamples 20 --phases 5 > out; }
sequences() { awk '/^(Unplaced|range  )/ { exit } NR > 1' out; }

run deleted.csv
sequences > expected
grep -q "^Sequence 1: $((4000 - $(wc -l < poor))) graves" expected
run finds.csv --min-finds 6
sequences | cmp expected -
sort poor > expected
awk '/under the minimum of 6$/ { print $1 }' out | sort | cmp expected -

# One chain of relations runs through every tenth grave, rich or poor.
seq 10 10 3990 | awk 'BEGIN { print "earlier,later" } { print "g" $1 - 10 ",g" $1 }' > relations.csv
run finds.csv relations.csv --min-finds 6
seq 0 10 3990 | sed 's/^/g/' | grep -vxFf poor > expected
awk '$2 ~ /^g[0-9]*0$/ { print $2 }' out | cmp expected -
sequences > expected
run restyled.csv relations.csv --min-finds 6
sequences | cmp expected -

run finds.csv relations.csv --min-finds 1000
[ "$(grep -c 'under the minimum of 1000$' out)" = 4000 ]
