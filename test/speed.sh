#!/bin/sh
# Questions that a developer could well ask, and that $PROGRAM has to answer in seconds. The limit
# is many times what any of them needs, so that a slow machine doesn't fail it.
set -e

# Runs the program with the other arguments, and looks for the first in what it prints.
expect_soon() {
  expected=$1
  shift
  timeout 45 "$PROGRAM" "$@" > out || { echo "$*: failed or took over 45 s"; exit 1; }
  grep -qF -- "$expected" out || { echo "$*: expected '$expected' in: $(cut -c -99 out)"; exit 1; }
}

# Prints a list of $1 uneven periods, each with at least $2 messages and under five times that.
periods() {
  seq 0 $(($1 - 1)) | awk -v least="$2" '{ print least + $1 * 371 % (4 * least) }' | paste -sd, -
}

design='design --target 1e-6 --max-bits 100000000'
busy_week=$(periods 168 200)
quiet_week=$(periods 168 20)

# A week of hours, of which a day is remembered.
expect_soon '24 plain filters of 30,834 bits' $design --messages "$busy_week" --generations 24

# Each of the other ways in which a rotation gets large: periods that all tie, many generations,
# many messages, and odds with no search.
expect_soon '168 plain filters of 3,374 bits' $design --messages "$quiet_week" --generations 168
expect_soon '1,440 plain filters of 4,397 bits' $design --messages 100 --generations 1440
expect_soon '10,080 plain filters of 54 bits' $design --messages 1 --generations 10080
expect_soon '1 plain filter of 2,875,533 bits' $design --messages 100000
expect_soon sectioned odds --bits 35000 --marks 25 --messages "$busy_week" --generations 72

expect_soon 'plain: ' $design --messages 10000 --generations 2 --fractions

# Writing the odds as a fraction shouldn't take far longer than finding them. A fraction gets long
# by messages, marks or generations, and its terms may share a large factor, as when the bits are a
# power of two, a period is empty or a section has one bit.
for question in \
  '--bits 450000 --marks 20 --messages 15000' \
  '--bits 65536 --marks 16 --messages 2000,0,1500 --generations 6' \
  '--bits 60 --marks 6 --messages 100000' \
  '--bits 450 --marks 30 --messages 10 --generations 1000' \
  '--bits 200 --marks 200 --messages 1,0 --generations 600'
do
  started=$(date +%s)
  expect_soon sectioned odds $question
  limit=$((10 * ($(date +%s) - started) + 8))
  timeout $limit "$PROGRAM" odds $question --fractions > out ||
    { echo "odds $question: --fractions failed or took over $limit s"; exit 1; }
done

# Plans for the last 10,000 messages, and for a day of uneven hours. When the hours are nearly
# level, many starts tie for the worst.
plan='plan --target 1e-6 --max-bits 100000000'
level_day="999$(printf ',1000%.0s' $(seq 23))"
expect_soon '17 plain filters of 21,664 bits' $plan --remember 10000
expect_soon '13 plain filters of 48,273 bits' $plan --remember 24 --messages "$(periods 24 200)"
expect_soon '13 plain filters of 68,196 bits' $plan --remember 24 --messages "$level_day"

# Whole words: usual ones, the largest, and large primes, which can't be cut into sections.
expect_soon '4,494 words of 64 bits' $design --messages 10000 --word-bits 64
expect_soon '16 plain filters of 23,040 bits' $plan --remember 10000 --word-bits 64
expect_soon '1 word of 100,000,000 bits' $design --messages 10000 --word-bits 100000000
strict='--target 1e-15 --max-bits 100000000'
expect_soon 'No sectioned design' design $strict --messages 1 --word-bits 99999989
expect_soon '2 plain filters of 49,999,991 bits' plan $strict --remember 1 --word-bits 49999991
