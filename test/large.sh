#!/bin/sh
# Orders large surveys with the built program, $PROGRAM, which runs the real vector code and threads.
set -eu

# Prints the numbers of the graves in a report's sequence, in order.
sequence() { awk '$2 ~ /^g[0-9]+$/ { print substr($2, 2) }' "$1"; }

# A chain, where each style is in just two graves, is the hardest order to resolve.
awk 'BEGIN {
  print "grave,style,count"
  for (i = 1; i <= 1000; i++) printf "g%d,s%d,9\ng%d,s%d,9\n", i, i, i, i + 1
}' > chain.csv
printf 'earlier,later\ng700,g300\n' > relations.csv
"$PROGRAM" chain.csv relations.csv --resamples 1 > out
seq 1000 -1 1 > expected
sequence out | diff expected -

# In a noisy survey of 5,000 graves, the average grave lands within 2% of its true position.
awk 'BEGIN {
  print "grave,style"
  state = 1
  for (i = 1; i <= 5000; i++) {
    for (find = 0; find < 8; find++) {
      state = state * 16807 % 2147483647
      printf "g%d,s%d\n", i, i / 50 + state % 13
    }
  }
}' > noisy.csv
printf 'earlier,later\ng1000,g4000\n' > relations.csv
"$PROGRAM" noisy.csv relations.csv --resamples 2 > out
seq 5000 > expected
sequence out | sort -n | diff expected -
sequence out | awk '{ error += $1 > NR ? $1 - NR : NR - $1 } END { exit (error / NR > 100) }'

# Five odd groups, each tied on by one find, are listed and leave the others' order as it was.
sequence out > expected
{
  cat noisy.csv
  for group in 1 2 3 4 5; do
    seq 1 $((group * 1000)) | awk -v group=$group '{ print "x" group "-" $1 % 3 ",x" group }'
    echo "x$group-0,s$((group * 17))"
  done
} > odd.csv
"$PROGRAM" odd.csv relations.csv --resamples 2 > out
sequence out | diff expected -
[ "$(grep -c 'an offshoot, tied to the rest by only 1 find$' out)" = 5 ]

# However the threads share out the resamples, the report is the same.
head -n 2001 noisy.csv > part.csv
"$PROGRAM" part.csv > out
"$PROGRAM" part.csv | cmp out -

# A circle through 200,000 graves is reported whole, and the one relation off it isn't blamed.
seq 0 200000 | awk 'BEGIN { print "grave,style" } { print "g" $1 "," }' > empty.csv
seq 200000 | awk 'BEGIN { print "earlier,later\ng0,g1" } { print "g" $1 ",g" $1 % 200000 + 1 }' > ring.csv
code=0
"$PROGRAM" empty.csv ring.csv > out 2> err || code=$?
[ "$code" = 1 ]
seq 3 200002 > expected
awk '$1 == "line" { print $2 }' out | diff expected -

# Of 20,000 graves that only relations place, each ranges from just after those that it has to follow
# to just before those that have to follow it. Here grave g is earlier than 2g and 2g + 1.
head -n 20002 empty.csv > fewer.csv
seq 20000 | awk 'BEGIN { print "earlier,later" } { print "g" int($1 / 2) ",g" $1 }' > tree.csv
"$PROGRAM" fewer.csv tree.csv --resamples 2 > out
seq 0 20000 | awk '{
  for (g = $1; g > 0; g = int(g / 2)) { above[$1]++; below[int(g / 2)]++ }
} END {
  for (g = 0; g <= 20000; g++) {
    first = above[g] + 1
    last = 20001 - below[g]
    print "g" g, (first == last ? first : first "-" last)
  }
}' | sort > expected
awk '$2 ~ /^g[0-9]+$/ { print $2, $3 }' out | sort | cmp expected -

# In the long chain, one backward relation outweighs 99 short ones, and each of those is listed.
seq 10 10 990 | awk 'BEGIN { print "earlier,later\ng1000,g1" } { print "g" $1 ",g" $1 + 1 }' > slip.csv
"$PROGRAM" chain.csv slip.csv --resamples 1 > out
seq 990 -10 10 | awk '{ print "g" $1 + 1, "g" $1 }' > expected
awk '/the styles would put/ { print $6, $8 }' out | diff expected -
