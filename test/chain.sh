#!/bin/sh
# Orders a chain of 1,000 graves with the built program, $PROGRAM, which runs the real vector code.
set -eu

# A chain, where each style is in just two graves, is the hardest order to resolve.
awk 'BEGIN {
  print "grave,style,count"
  for (i = 1; i <= 1000; i++) printf "g%d,s%d,9\ng%d,s%d,9\n", i, i, i, i + 1
}' > chain.csv
printf 'earlier,later\ng700,g300\n' > relations.csv
"$PROGRAM" chain.csv relations.csv --resamples 1 > out
seq 1000 -1 1 > expected
awk '$2 ~ /^g[0-9]+$/ { print substr($2, 2) }' out | diff expected -

# One backward relation outweighs 99 short ones, and each of those is listed.
seq 10 10 990 | awk 'BEGIN { print "earlier,later\ng1000,g1" } { print "g" $1 ",g" $1 + 1 }' > slip.csv
"$PROGRAM" chain.csv slip.csv --resamples 1 > out
seq 990 -10 10 | awk '{ print "g" $1 + 1, "g" $1 }' > expected
awk '/the styles would put/ { print $6, $8 }' out | diff expected -
