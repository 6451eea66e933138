#!/bin/sh
# Orders a large noisy survey with the built program, $PROGRAM, with and without offshoots.
set -eu

# Prints the numbers of the graves in a report's sequence, in order.
sequence() { awk '$2 ~ /^g[0-9]+$/ { print substr($2, 2) }' "$1"; }

# In a noisy survey of 5,000 graves, the average grave lands within 2% of its true position.
awk 'BEGIN {
  print "grave,style"
  state = 1
  for (i = 1; i <= 5000; i++) {
    for (find = 0; find < 8; find++) {
      state = state * 16807 % 2147483647
      printf "g%d,s%d\n", i, i / 50 + state % 13
    }
  }
}' > noisy.csv
printf 'earlier,later\ng1000,g4000\n' > relations.csv
"$PROGRAM" noisy.csv relations.csv --resamples 2 > out
seq 5000 > expected
sequence out | sort -n | diff expected -
sequence out | awk '{ error += $1 > NR ? $1 - NR : NR - $1 } END { exit (error / NR > 100) }'

# Five odd groups, each tied on by one find, are listed and leave the others' order as it was.
sequence out > expected
{
  cat noisy.csv
  for group in 1 2 3 4 5; do
    seq 1 $((group * 1000)) | awk -v group=$group '{ print "x" group "-" $1 % 3 ",x" group }'
    echo "x$group-0,s$((group * 17))"
  done
} > odd.csv
"$PROGRAM" odd.csv relations.csv --resamples 2 > out
sequence out | diff expected -
[ "$(grep -c 'an offshoot, tied to the rest by only 1 find$' out)" = 5 ]
