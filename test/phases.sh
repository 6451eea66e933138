#!/bin/sh
# Divides large surveys into phases with the built program, $PROGRAM, which runs the real vector code.
set -eu

# 4,000 graves in 26 periods of unequal length. Each grave has twelve of its period's fifteen styles,
# and one find in a style of each neighboring period. Relations give the whole order.
awk 'function below(n) { state = state * 16807 % 2147483647; return state % n }
BEGIN {
  state = 1
  print "grave,style,count" > "finds.csv"
  print "earlier,later" > "relations.csv"
  for (period = 0; period < 26; period++) {
    size = period == 25 ? 4000 - graves : 100 + below(100)
    printf "1%c %d-%d\n", 97 + period, graves + 1, graves + size > "expected"
    for (; size > 0; size--) {
      graves++
      start = below(15)
      for (k = 0; k < 12; k++) print "g" graves ",s" period "-" (start + k) % 15 "," 1 + below(5) > "finds.csv"
      if (period > 0) print "g" graves ",s" period - 1 "-" below(15) ",1" > "finds.csv"
      if (period < 25) print "g" graves ",s" period + 1 "-" below(15) ",1" > "finds.csv"
      if (graves > 1) print "g" graves - 1 ",g" graves > "relations.csv"
    }
  }
}'
"$PROGRAM" finds.csv relations.csv --resamples 2 --phases 26 > out
awk '/ firm  / { print $1, $2 }' out | diff expected -
[ "$(grep -c ' and 10 more$' out)" = 26 ]

# With no relations, phases change no grave's row, and the resamples move no cut.
rows() { awk -F'|' 'NF == 3 { n = split($1, words, " "); print words[2], words[n], $2, $3 }' "$1"; }
cuts() { awk '/ firm  / { print $1, $2 }' "$1"; }
"$PROGRAM" finds.csv --resamples 10 > plain
"$PROGRAM" finds.csv --resamples 10 --phases 26 > out
rows plain > expected
[ "$(wc -l < expected)" -eq 4000 ]
rows out | cmp expected -
cuts out > expected
[ "$(wc -l < expected)" -eq 26 ]
"$PROGRAM" finds.csv --resamples 3 --seed 7 --phases 26 > out
cuts out | diff expected -
