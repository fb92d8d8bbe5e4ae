#!/bin/sh
# Questions that a developer could well ask, and that $PROGRAM has to answer in seconds. The limit
# is many times what any of them needs, so that a slow machine doesn't fail it.
set -e

# Runs the program with the other arguments, and looks for the first in what it prints.
expect_soon() {
  expected=$1
  shift
  timeout 45 "$PROGRAM" "$@" > out || { echo "$*: failed or took over 45 s"; exit 1; }
  grep -qF -- "$expected" out || { echo "$*: expected '$expected' in: $(cut -c -99 out)"; exit 1; }
}

expect_soon 'plain: ' design --target 1e-6 --max-bits 1000000 --messages 10000 --generations 2 \
  --fractions
