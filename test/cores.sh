#!/bin/sh
# Checks that the built program, $PROGRAM, gives the same report on any number of cores. The other
# tests run one job at a time, so only this has trials that really overlap.
set -eu

# One group has four clusters: two that get a guide, a small one, and a chain whose guide is no help.
# Relations tie them and some empty graves together, and two of those contradict each other.
awk 'function below(n) { state = state * 16807 % 2147483647; return state % n }
function cluster(name, graves, span) {
  for (age = 0; age < graves; age++) {
    for (left = 6 + below(10); left > 0; left--) print name age "," name int(age / 8) + below(span)
  }
}
BEGIN {
  state = 1
  print "grave,style"
  cluster("a", 300, 8)
  cluster("b", 130, 5)
  cluster("c", 20, 3)
  for (age = 0; age < 100; age++) print "d" age ",d" age "\nd" age ",d" age + 1
  for (age = 0; age < 4; age++) print "e" age ","
}' > finds.csv
printf '%s\n' earlier,later a10,a290 a200,b60 b100,c3 c9,d50 a50,e0 e0,e1 e1,e2 e2,e1 e2,e3 e3,c0 \
  > relations.csv

report() {
  code=0
  STET_CORES=$1 "$PROGRAM" finds.csv relations.csv --resamples 150 2> err || code=$?
  [ "$code" = 1 ]
}

report 1 > expected
grep -q '^Sequence 1: 552 graves' expected
for cores in 2 3 4 7; do
  report "$cores" > out
  cmp expected out
done

# Nor do two runs differ, however the threads share out the usual number of resamples.
awk 'BEGIN {
  print "grave,style"
  state = 1
  for (i = 1; i <= 250; i++) {
    for (find = 0; find < 8; find++) {
      state = state * 16807 % 2147483647
      printf "g%d,s%d\n", i, i / 50 + state % 13
    }
  }
}' > noisy.csv
"$PROGRAM" noisy.csv > out
"$PROGRAM" noisy.csv | cmp out -
