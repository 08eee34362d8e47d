#!/bin/sh
# Tests the output and exit codes of the built program, $PROGRAM. It runs in an empty folder.
set -eu

# Runs a command, saves what it prints in the files out and err, and checks its exit code.
expect_exit() {
  expected_code=$1
  shift
  code=0
  "$@" > out 2> err || code=$?
  if [ "$code" != "$expected_code" ]; then
    echo "$*: expected exit code $expected_code, but got $code: $(cat err)"
    exit 1
  fi
}

expect_text() {
  grep -qF -- "$2" "$1" || { echo "expected '$2' in $1, but got: $(cat "$1")"; exit 1; }
}

printf 'step,worker,start,end,needs\na,w1,0,50,\nb,w2,60,90,a\n' > good.csv
expect_exit 0 "$PROGRAM" chain good.csv
expect_text out '10 queued + 80 running = 90 ms'

printf 'step,worker,start,end,needs\na,w1,0,50,\nb,w2,40,90,a\n' > skewed.csv
expect_exit 1 "$PROGRAM" chain skewed.csv
expect_text err 'bad data: "b" started 10ms before'

expect_exit 2 "$PROGRAM" chain missing
expect_text err 'no such file or folder'

expect_exit 0 "$PROGRAM" --help
expect_text out usage

cp good.csv log.csv
expect_exit 2 "$PROGRAM" chart - -o log.csv < log.csv
cmp good.csv log.csv
