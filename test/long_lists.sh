#!/bin/sh
# $PROGRAM has to answer in about ten seconds, however long the list of messages is. The limit is
# twice that, and many times what any of these needs, so that a slow machine doesn't fail it.
set -e

fail() { echo "$(echo "$asked" | cut -c -150): $1"; exit 1; }

# Runs the program, which may also say that nothing fits.
ask() {
  asked=$*
  timeout 20 "$PROGRAM" "$@" > out || grep -q '^No .* meets' out || fail 'failed or took over 20 s'
}

expect() { grep -q -- "$1" out || fail "expected '$1' in: $(cat out)"; }

# Prints a list of $1 uneven hours, each with at least $2 messages and under five times that.
hours() {
  seq 0 $(($1 - 1)) | awk -v least="$2" '{ print least + $1 * 371 % (4 * least) }' | paste -sd, -
}

ask odds --bits 16384 --marks 16 --generations 72 --messages "$(hours 168 2000)"
expect '^plain .* 1\.00000  *1\.00000 .* end of period 108$'
expect '^sectioned .* 1\.00000  *1\.00000 .* end of period 108$'

ask odds --bits 2048 --marks 16 --generations 168 --messages "$(hours 720 200)"
expect '^plain .* end of period 210$'
expect '^sectioned .* end of period 210$'
