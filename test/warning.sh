#!/bin/sh
# Tests that $PROGRAM warns before a long count of occupancies, and otherwise keeps nobody waiting.
set -e

fail() { echo "$1"; exit 1; }

# Succeeds if the count warns, and then stops it. One that doesn't has to answer in good time.
warns() {
  rm -f out err
  timeout 60 "$PROGRAM" occupancy "$@" > out 2> err &
  until [ -s err ] || ! kill -0 $! 2> /dev/null; do sleep 0.1; done
  if [ -s err ]; then
    kill $! 2> /dev/null || true
    wait $! 2> /dev/null || true
    [ "$(wc -l < err)" = 1 ] && grep -qF 'may take minutes' err || fail "$*: wrote $(cat err)"
    return 0
  fi

  wait $! || fail "$*: failed, or took over 60 s with no warning"
  return 1
}

warns --bits 16384 --marks 7 --messages 1700 || fail 'no warning for an ordinary 2 KB filter'
warns --bits 256 --marks 7 --messages 10000 || fail 'no warning for a flooded filter'
! warns --bits 1024 --marks 7 --messages 100 || fail 'a warning for a short count'

# Every shape of filter is filled until it warns.
for layout in plain sectioned; do
  for bits in 8 256 16384 100000000; do
    messages=10
    until warns --layout $layout --bits $bits --marks 4 --messages $messages; do
      messages=$((messages * 3))
    done
  done
done

# A warning that can't be written changes nothing. This count warns, though it's quick.
count() { "$PROGRAM" occupancy --bits 1 --marks 1 --messages 400000 > out; }
expect_answer() { cmp -s out answer || fail "$1 changed the answer"; }
count 2> err
grep -qF 'may take minutes' err || fail 'this count should warn'
mv out answer

count 2>&- || fail 'a closed standard error changed the exit code'
expect_answer 'a closed standard error'

if [ -w /dev/full ]; then
  count 2> /dev/full || fail 'a full disk changed the exit code'
  expect_answer 'a full disk'
fi

mkfifo pipe
true < pipe &
exec 3> pipe
wait $!
count 2>&3 || fail 'a pipe with no reader changed the exit code'
expect_answer 'a pipe with no reader'
