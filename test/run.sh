#!/bin/sh
# Runs the built program, $PROGRAM, on the example. It starts in an empty folder.
set -eu
example=$(dirname "$0")/../example

# Runs the program, saves what it prints in the file out, and checks its exit code.
expect_exit() {
  expected_code=$1
  shift
  code=0
  "$PROGRAM" "$@" > out || code=$?
  if [ "$code" != "$expected_code" ]; then
    echo "$*: expected exit code $expected_code, but got $code"
    exit 1
  fi
}

expect_exit 1 bill "$example/diary.txt" "$example/terms.csv"
diff "$example/timesheets.txt" out

expect_exit 1 invoice "$example/diary.txt" "$example/terms.csv" "$example/rates.csv" 2027-01
grep -qxF 'Pending: 2027-01-05' out

expect_exit 2 bill missing "$example/terms.csv"

# A timesheet that couldn't be written mustn't look as if it was.
if [ -c /dev/full ]; then
  code=0
  "$PROGRAM" bill "$example/diary.txt" "$example/terms.csv" > /dev/full 2> errors || code=$?
  [ "$code" = 3 ]
  grep -qF 'the output is incomplete' errors
fi

expect_exit 1 compare "$example/diary.txt"
grep -qF 'old  09:00-11:00  bolt post-mortem' out

# A rewritten diary needs no --hours, and rewriting it again changes nothing.
expect_exit 0 rewrite "$example/diary.txt" --hours 7-19
mv out rewritten
expect_exit 0 compare rewritten
expect_exit 0 rewrite rewritten
diff rewritten out
