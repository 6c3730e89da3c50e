#!/bin/sh
# Tests the output and exit codes of the built program, $PROGRAM. It runs in an empty folder.
set -eu

# Runs a command, saves what it prints in the files out and err, and checks its exit code.
expect_exit() {
  expected_code=$1
  shift
  code=0
  "$@" > out 2> err || code=$?
  if [ "$code" != "$expected_code" ]; then
    echo "$*: expected exit code $expected_code, but got $code: $(cat err)"
    exit 1
  fi
}

expect_text() {
  grep -qF -- "$2" "$1" || { echo "expected '$2' in $1, but got: $(cat "$1")"; exit 1; }
}

examples=$(dirname "$0")/../examples

expect_exit 0 "$PROGRAM" check "$examples/thirds.challenge" "$examples/thirds.steps"
expect_text out 'Goal reached with 2 lines, after removing 6 steps'

expect_exit 2 "$PROGRAM" check missing missing
expect_text err 'no such file or folder'

# A verdict that couldn't be written isn't a success.
if [ -w /dev/full ]; then
  expect_exit 3 sh -c '"$0" solve "$1" > /dev/full' "$PROGRAM" "$examples/thirds.challenge"
  expect_text err 'the output is incomplete'
fi

expect_exit 0 "$PROGRAM" --help
expect_text out usage

expect_exit 0 "$PROGRAM" show "$examples/foot.challenge"
expect_text out 'goal F: (28/17, 7/17)'
