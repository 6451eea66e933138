#!/bin/sh
# Gives the built program, $PROGRAM, very many empty graves that only relations link.
set -eu

# A circle through 200,000 graves is reported whole, and the one relation off it isn't blamed.
seq 0 200000 | awk 'BEGIN { print "grave,style" } { print "g" $1 "," }' > empty.csv
seq 200000 | awk 'BEGIN { print "earlier,later\ng0,g1" } { print "g" $1 ",g" $1 % 200000 + 1 }' > ring.csv
code=0
"$PROGRAM" empty.csv ring.csv > out 2> err || code=$?
[ "$code" = 1 ]
seq 3 200002 > expected
awk '$1 == "line" { print $2 }' out | diff expected -

# Of 20,000 graves that only relations place, each ranges from just after those that it has to follow
# to just before those that have to follow it. Here grave g is earlier than 2g and 2g + 1.
head -n 20002 empty.csv > fewer.csv
seq 20000 | awk 'BEGIN { print "earlier,later" } { print "g" int($1 / 2) ",g" $1 }' > tree.csv
"$PROGRAM" fewer.csv tree.csv --resamples 2 > out
seq 0 20000 | awk '{
  for (g = $1; g > 0; g = int(g / 2)) { above[$1]++; below[int(g / 2)]++ }
} END {
  for (g = 0; g <= 20000; g++) {
    first = above[g] + 1
    last = 20001 - below[g]
    print "g" g, (first == last ? first : first "-" last)
  }
}' | sort > expected
awk '$2 ~ /^g[0-9]+$/ { print $2, $3 }' out | sort | cmp expected -
