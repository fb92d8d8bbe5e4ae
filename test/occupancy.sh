#!/bin/sh
# Tests that occupancy warns before a long count, and otherwise keeps nobody waiting.
. "$(dirname "$0")/helpers.sh"

answers 60 occupancy --bits 4096 --marks 7 --messages 400
expect_text 'total  1'

# Succeeds if the count warns, and then stops it. One that doesn't has to answer in good time.
warns() {
  asked="occupancy $*"
  rm -f out err
  timeout 60 "$PROGRAM" occupancy "$@" > out 2> err &
  until [ -s err ] || ! kill -0 $! 2> /dev/null; do sleep 0.1; done
  if [ -s err ]; then
    kill $! 2> /dev/null || true
    wait $! 2> /dev/null || true
    [ "$(wc -l < err)" = 1 ] || fail "wrote $(cat err)"
    expect_text 'may take minutes' err
    return 0
  fi

  wait $! || fail 'failed, or took over 60 s with no warning'
  return 1
}

warns --bits 16384 --marks 7 --messages 1700 || fail 'no warning for an ordinary 2 KB filter'
warns --bits 256 --marks 7 --messages 10000 || fail 'no warning for a flooded filter'
! warns --bits 1024 --marks 7 --messages 100 || fail 'a warning for a short count'

# Every shape of filter is filled until it warns.
for layout in plain sectioned; do
  for bits in 8 256 16384 100000000; do
    messages=10
    until warns --layout $layout --bits $bits --marks 4 --messages $messages; do
      messages=$((messages * 3))
    done
  done
done
