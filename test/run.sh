#!/bin/sh
# Tests the output and exit codes of the built program, $PROGRAM. It runs in an empty folder.
set -eu

# Runs a command, saves what it prints in the files out and err, and checks its exit code.
expect_exit() {
  expected_code=$1
  shift
  code=0
  "$@" > out 2> err || code=$?
  if [ "$code" != "$expected_code" ]; then
    echo "$*: expected exit code $expected_code, but got $code: $(cat err)"
    exit 1
  fi
}

expect_text() {
  grep -qF -- "$2" "$1" || { echo "expected '$2' in $1, but got: $(cat "$1")"; exit 1; }
}

printf 'JOB,Test\nCTL,A,0,0,0\nCTL,B,0,9,0\nSTN,A,2,B,0\nPOLE,2\nPT,1,90,90,4,LEVEL\nEND\n' > job
expect_exit 0 "$PROGRAM" job
expect_text out 4.000
expect_text out 'Old reader: agrees'

expect_exit 2 "$PROGRAM" missing
expect_text err 'no such file or folder'

expect_exit 0 "$PROGRAM" --help
expect_text out usage

expect_exit 2 "$PROGRAM" --jsno job

# A report that couldn't be written mustn't look like one with nothing to recheck.
if [ -w /dev/full ]; then
  expect_exit 3 sh -c '"$PROGRAM" job > /dev/full'
  expect_text err 'the output is incomplete'
fi
