#!/bin/sh
# Tests the output and exit codes of the built program, $PROGRAM. It runs in an empty folder.
set -eu

# Runs a command, saves what it prints in the files out and err, and checks its exit code.
expect_exit() {
  expected_code=$1
  shift
  code=0
  "$@" > out 2> err || code=$?
  if [ "$code" != "$expected_code" ]; then
    echo "$*: expected exit code $expected_code, but got $code: $(cat err)"
    exit 1
  fi
}

expect_text() {
  grep -qF -- "$2" "$1" || { echo "expected '$2' in $1, but got: $(cat "$1")"; exit 1; }
}

printf 'grave,style\nA,pot\nB,pot\n' > in
expect_exit 0 "$PROGRAM" in
expect_text out 'Sequence 1: 2 graves'

# The most resamples that are allowed get a report, and any more get none.
expect_exit 0 "$PROGRAM" in --resamples 100000
expect_text out 'Sequence 1: 2 graves'
for count in 100001 92337203685477580 9223372036854775807; do
  expect_exit 2 "$PROGRAM" in --resamples "$count"
  expect_text err '--resamples must be 1 to 100000'
  [ ! -s out ]
done

expect_exit 2 "$PROGRAM" missing
expect_text err 'no such file or folder'

# A report that can't be written isn't taken for a whole one.
if [ -w /dev/full ]; then
  expect_exit 3 sh -c '"$PROGRAM" in > /dev/full'
  expect_text err 'the output is incomplete'
fi

expect_exit 0 "$PROGRAM" --help
expect_text out usage
