#!/bin/sh
# Tests the output and exit codes of the built program, $PROGRAM. It runs in an empty folder.
set -eu
. "$(dirname "$0")/expect.sh"

examples=$(dirname "$0")/../examples

expect 0 'Goal reached with 2 lines, after removing 6 steps' \
  check "$examples/thirds.challenge" "$examples/thirds.steps"
expect 2 'no such file or folder' check missing missing

# A verdict that couldn't be written isn't a success.
if [ -w /dev/full ]; then
  expect_writing_to /dev/full 3 'the output is incomplete' solve "$examples/thirds.challenge"
fi

expect 0 usage --help
expect 0 'goal F: (28/17, 7/17)' show "$examples/foot.challenge"
