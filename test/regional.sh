#!/bin/sh
# Orders a pooled regional survey with the built program, $PROGRAM, and compares the report with what
# a build gave that used the plain dense matrix and Lanczos iteration for every resample.
set -eu

# 4,000 graves, each with 2 to 15 finds from the 30 styles of its day, out of 300. One find in a
# hundred is a stray, names say nothing of age, and 400 relations are true.
awk 'function below(n) { state = state * 16807 % 2147483647; return state % n }
function name(age) { return sprintf("KH-%04d", (age * age * 1000 + age * 2711) % 4000) }
BEGIN {
  state = 1
  print "grave,style" > "finds.csv"
  for (age = 0; age < 4000; age++) {
    for (left = 2 + below(14); left > 0; left--) {
      style = int(age * 270 / 4000) + below(16)
      style += below(16)
      if (below(100) == 0) style = below(300)
      print name(age) ",s" style > "finds.csv"
    }
  }

  print "earlier,later" > "relations.csv"
  for (left = 400; left > 0; left--) {
    later = 1 + below(3999)
    print name(below(later)) "," name(later) > "relations.csv"
  }
}'
"$PROGRAM" finds.csv relations.csv --resamples 40 > out

expect_sum() {
  found=$(cksum)
  [ "$found" = "$2" ] || { echo "expected the checksum of $1 to be $2, but got $found"; exit 1; }
}

awk '$2 ~ /^KH-/ { print $2 }' out | expect_sum "the order" "3819284281 32000"
awk -F'|' 'NF == 3 { print substr($3, 10) }' out | expect_sum "the chart" "3746231977 4336000"

# A resample's rounding may swap two graves that all but tie. So a few of the 12,000 figures differ
# from the plain ones by a step or two, and their totals are compared instead.
awk 'function is_near(found, expected) { return found - expected <= 8 && expected - found <= 8 }
$2 ~ /^KH-/ {
  count = split($3, ends, "-")
  firsts += ends[1]
  lasts += ends[count]
  split($0, parts, "|")
  percents += substr(parts[3], 1, 7)
}
END {
  if (is_near(firsts, 7573424) && is_near(lasts, 8450670) && is_near(percents, 199908)) exit 0
  print "the ranges or percentages have changed: " firsts, lasts, percents
  exit 1
}' out

# The number of cores makes no difference.
STET_CORES=1 "$PROGRAM" finds.csv relations.csv --resamples 40 | cmp out -
