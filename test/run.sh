#!/bin/sh
# Tests the output and exit codes of the built program, $PROGRAM. It runs in an empty folder.
set -eu

# Runs a command, saves what it prints in the files out and err, and checks its exit code.
expect_exit() {
  expected_code=$1
  shift
  code=0
  "$@" > out 2> err || code=$?
  if [ "$code" != "$expected_code" ]; then
    echo "$*: expected exit code $expected_code, but got $code: $(cat err)"
    exit 1
  fi
}

expect_text() {
  grep -qF -- "$2" "$1" || { echo "expected '$2' in $1, but got: $(cat "$1")"; exit 1; }
}

printf 'CRYOLOG 1\nt=0 T=10 B=0 I=0.001 V=0.002\nt=1 T=9\n' > short.cryo
expect_exit 0 "$PROGRAM" rows short.cryo
expect_text out '3,1,9,0,0.001,0.002'

expect_exit 2 "$PROGRAM" rows missing
expect_text err 'no such file or folder'

if [ -c /dev/full ]; then
  expect_exit 101 sh -c '"$PROGRAM" rows short.cryo > /dev/full'
  expect_text err 'the output is incomplete'
fi

expect_exit 0 "$PROGRAM" --help
expect_text out usage
