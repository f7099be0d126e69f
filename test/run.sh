#!/bin/sh
# Runs the built program, $PROGRAM, on the example, and checks its exit codes.
set -eu
example=$(dirname "$0")/../example

expect_exit() {
  expected=$1
  shift
  code=0
  "$PROGRAM" "$example/parts.csv" "$example/jobs.csv" "$@" || code=$?
  test "$code" = "$expected" || { echo "$*: expected exit code $expected, but got $code" >&2; exit 1; }
}

expect_exit 0 --max-weight 12 --max-value 400 > report.txt
diff "$example/report.txt" report.txt

expect_exit 1 --max-weight 1 --max-value 400
expect_exit 2 --max-weight heavy --max-value 400
expect_exit 3 --max-weight 12 --max-value 400 > /dev/full

# A warning comes only with the report, and it doesn't matter if it can't be written.
{ cat "$example/jobs.csv"; tail -n 1 "$example/jobs.csv"; } > jobs.csv
with_a_repeat() { "$PROGRAM" "$example/parts.csv" jobs.csv --max-weight 12 --max-value 400; }

with_a_repeat > report.txt 2> warning.txt
test "$(cat warning.txt)" = "spares: jobs.csv: repeated rows were added up: 1, the first on line 25"
with_a_repeat > again.txt 2> /dev/full
diff report.txt again.txt
with_a_repeat > /dev/full 2> error.txt || test $? = 3
test "$(cut -d : -f 2 error.txt)" = " the output is incomplete"

# No link lets the parts or the jobs be saved over.
cp "$example/jobs.csv" jobs.csv
ln -s jobs.csv soft.csv
ln jobs.csv hard.csv
for name in soft.csv hard.csv "$PWD/jobs.csv"; do
  code=0
  "$PROGRAM" "$example/parts.csv" jobs.csv --max-weight 12 --max-value 400 --save "$name" > none.txt || code=$?
  test "$code" = 2
  test ! -s none.txt
  diff "$example/jobs.csv" jobs.csv
done

# Nothing is saved if the report is lost, and the report comes first if nothing can be saved.
echo earlier > next.csv
expect_exit 3 --max-weight 12 --max-value 400 --save next.csv > /dev/full
test "$(cat next.csv)" = earlier
for name in . next.csv/kit.csv /dev/full; do
  expect_exit 3 --max-weight 12 --max-value 400 --save "$name" > report.txt
  diff "$example/report.txt" report.txt
done
