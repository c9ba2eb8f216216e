#!/bin/sh
# Tests the output and exit codes of the built program, $PROGRAM. It runs in an empty folder.
set -eu
example=$(dirname "$0")/../example

# Runs a command, saves what it prints in the files out and err, and checks its exit code.
expect_exit() {
  expected_code=$1
  shift
  code=0
  "$@" > out 2> err || code=$?
  if [ "$code" != "$expected_code" ]; then
    echo "$*: expected exit code $expected_code, but got $code: $(cat err)"
    exit 1
  fi
}

expect_exit 0 "$PROGRAM" "$example/stages.csv" "$example/tickets.csv"
diff "$example/report.txt" out

cat "$example/tickets.csv" | expect_exit 0 "$PROGRAM" "$example/stages.csv"
diff "$example/report.txt" out

expect_exit 1 "$PROGRAM" "$example/tickets.csv" "$example/stages.csv"
expect_exit 2 "$PROGRAM" missing
expect_exit 3 sh -c '"$@" > /dev/full' sh "$PROGRAM" "$example/stages.csv" "$example/tickets.csv"
