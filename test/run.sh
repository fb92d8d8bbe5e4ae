#!/bin/sh
# Tests the output and exit codes of the built program, $PROGRAM. It runs in an empty folder.
set -e

# Runs a command, saves what it prints in the files out and err, and checks its exit code.
expect_exit() {
  expected_code=$1
  shift
  code=0
  "$@" > out 2> err || code=$?
  if [ "$code" != "$expected_code" ]; then
    echo "$*: expected exit code $expected_code, but got $code: $(cat err)"
    exit 1
  fi
}

expect_text() {
  grep -qF -- "$2" "$1" || { echo "expected '$2' in $1, but got: $(cat "$1")"; exit 1; }
}

expect_exit 0 "$PROGRAM" odds --bits 30000 --marks 20 --messages 1000 --generations 4
expect_text out 2.21901e-6

expect_exit 0 "$PROGRAM" design --target 1e-6 --max-bits 100000000 --messages 10000 --generations 2
expect_text out '2 plain filters of 301,985 bits, with 21 marks'

# Both layouts need far more marks than usual here.
expect_exit 0 "$PROGRAM" design --target 1e-30 --max-bits 100000 --messages 10
expect_text out 'plain      1460     94        1460  9.98007e-31'
expect_text out 'sectioned  1488     93        1488  9.51384e-31'

expect_exit 1 "$PROGRAM" design --target 1e-5000 --max-bits 100000000 --messages 100000000
expect_text out 'No design meets the target'

expect_exit 0 "$PROGRAM" plan --target 1e-6 --max-bits 100000 --remember 1200
expect_text out '2    1200  plain   36243     21       72486'
expect_text out '17      75  plain    2605     24       44285'

# The longest that may be asked for, in the most memory.
expect_exit 1 timeout 90 "$PROGRAM" plan --target 1e-6 --max-bits 100000000 --remember 100000000
expect_text out 'The most that fits is --remember 2716158.'
expect_exit 1 timeout 90 "$PROGRAM" plan --target 1e-6 --max-bits 100000000 --remember 100000000 \
  --word-bits 4096
expect_text out 'The most that fits is --remember 2715824.'

expect_exit 0 "$PROGRAM" occupancy --bits 4096 --marks 7 --messages 400
expect_text out 'total  1'

expect_exit 2 "$PROGRAM" odds --bits 64
expect_text err 'is needed'

# Output that can't be written mustn't pass for an answer.
if [ -w /dev/full ]; then
  expect_exit 3 sh -c '"$PROGRAM" odds --bits 64 --marks 8 --messages 5 > /dev/full'
  expect_text err 'the output is incomplete'
fi

expect_exit 0 "$PROGRAM" --help
expect_text out usage
