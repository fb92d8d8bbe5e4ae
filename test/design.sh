#!/bin/sh
# Times design on large inputs.
. "$(dirname "$0")/helpers.sh"

design='design --target 1e-6 --max-bits 100000000'
answers 45 $design --messages 10000 --generations 2
expect_text '2 plain filters of 301,985 bits, with 21 marks'
answers 45 $design --messages 10000 --generations 2 --fractions
expect_text 'plain: '

# A week of hours, of which a day is remembered.
answers 45 $design --messages "$(hours 168 200)" --generations 24
expect_text '24 plain filters of 30,834 bits'

# Each of the other ways in which a rotation gets large: periods that all tie, many generations and
# many messages.
answers 45 $design --messages "$(hours 168 20)" --generations 168
expect_text '168 plain filters of 3,374 bits'
answers 45 $design --messages 100 --generations 1440
expect_text '1,440 plain filters of 4,397 bits'
answers 45 $design --messages 1 --generations 10080
expect_text '10,080 plain filters of 54 bits'
answers 45 $design --messages 100000
expect_text '1 plain filter of 2,875,533 bits'

# Strict targets, for which both layouts need far more marks than usual.
answers 45 design --target 1e-30 --max-bits 100000 --messages 10
expect_text 'plain      1460     94        1460  9.98007e-31'
expect_text 'sectioned  1488     93        1488  9.51384e-31'
answers 45 design --target 1e-39 --max-bits 1000000 --messages 3
expect_text 'plain       587    116         587  9.94696e-40'
expect_text 'sectioned   624    104         624  9.05972e-40'
finds_nothing 45 design --target 1e-5000 --max-bits 100000000 --messages 100000000
expect_text 'No design meets the target'

# Whole words: usual ones, the largest, and a large prime, which can't be cut into sections.
answers 45 $design --messages 10000 --word-bits 64
expect_text '4,494 words of 64 bits'
answers 45 $design --messages 10000 --word-bits 100000000
expect_text '1 word of 100,000,000 bits'
answers 45 design --target 1e-15 --max-bits 100000000 --messages 1 --word-bits 99999989
expect_text 'No sectioned design'

# A long list has to be answered in about ten seconds, so its limit is twice that.
strict='design --target 1e-9 --max-bits 100000000'
year=$(hours 8760 20)
answers 20 $strict --generations 720 --messages "$year"
expect_text '720 plain filters of 5,036 bits, with 36 marks'
answers 20 $strict --generations 720 --messages "$year" --word-bits 64
expect_text '720 plain filters of 5,056 bits'
answers 20 $strict --generations 168 --messages "$(hours 2160 20)"
expect_pattern '^plain  *4759  *34  *799512  *9.95946e-10  *9.58058e-10  *1.040  *end of period 77$'
expect_pattern \
  '^sectioned  *4785  *33  *803880  *9.26052e-10  *8.54436e-10  *1.084  *end of period 77$'

# Rotations that are far shorter than the list, and longer than it.
for shape in $shapes; do
  year=$(draw $shape 8760 60)
  for goal in \
    '--target 1e-9 --generations 720' \
    '--target 1e-6 --generations 24 --word-bits 64' \
    '--target 1% --generations 10000 --word-bits 8' \
    '--target 0.99 --generations 168'
  do
    answers_or_finds_nothing 20 design $goal --max-bits 100000000 --messages "$year"
  done
done
