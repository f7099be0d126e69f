#!/bin/sh
# Runs the built program, $PROGRAM, on the example, and checks its exit codes.
set -eu
example=$(dirname "$0")/../example

expect_exit() {
  expected=$1
  shift
  code=0
  "$PROGRAM" "$example/parts.csv" "$example/jobs.csv" "$@" || code=$?
  test "$code" = "$expected" || { echo "$*: expected exit code $expected, but got $code" >&2; exit 1; }
}

expect_exit 0 --max-weight 12 --max-value 400 > report.txt
diff "$example/report.txt" report.txt

expect_exit 1 --max-weight 1 --max-value 400
expect_exit 2 --max-weight heavy --max-value 400
expect_exit 3 --max-weight 12 --max-value 400 > /dev/full
