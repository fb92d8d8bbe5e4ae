#!/bin/sh
# Tests what the program writes to real streams, and how it ends when they're closed or full.
. "$(dirname "$0")/helpers.sh"

answers 45 --help
expect_text usage

run 45 odds --bits 64
expect_exit 2
expect_text 'is needed' err

# Output that can't be written mustn't pass for an answer.
if [ -w /dev/full ]; then
  asked='odds --bits 64 --marks 8 --messages 5'
  "$PROGRAM" $asked > /dev/full 2> err && code=0 || code=$?
  expect_exit 3
  expect_text 'the output is incomplete' err
fi

# This count warns, though it's quick.
answers 45 occupancy --bits 1 --marks 1 --messages 400000
expect_text 'may take minutes' err
mv out answer

# A warning that can't be written changes nothing. $1 says what's wrong with standard error.
expect_same_answer() {
  "$PROGRAM" $asked > out || fail "$1 changed the exit code"
  cmp -s out answer || fail "$1 changed the answer"
}

expect_same_answer 'a closed standard error' 2>&-
if [ -w /dev/full ]; then expect_same_answer 'a full disk' 2> /dev/full; fi

mkfifo pipe
true < pipe &
exec 3> pipe
wait $!
expect_same_answer 'a pipe with no reader' 2>&3
