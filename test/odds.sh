#!/bin/sh
# Times odds on large inputs.
. "$(dirname "$0")/helpers.sh"

answers 45 odds --bits 30000 --marks 20 --messages 1000 --generations 4
expect_text 2.21901e-6
answers 45 odds --bits 35000 --marks 25 --messages "$(hours 168 200)" --generations 72
expect_text sectioned

# Writing the odds as a fraction shouldn't take far longer than finding them. A fraction gets long
# by messages, marks or generations, and its terms may share a large factor, as when the bits are a
# power of two, a period is empty or a section has one bit.
for question in \
  '--bits 450000 --marks 20 --messages 15000' \
  '--bits 65536 --marks 16 --messages 2000,0,1500 --generations 6' \
  '--bits 60 --marks 6 --messages 100000' \
  '--bits 450 --marks 30 --messages 10 --generations 1000' \
  '--bits 200 --marks 200 --messages 1,0 --generations 600'
do
  started=$(date +%s)
  answers 45 odds $question
  expect_text sectioned
  answers $((10 * ($(date +%s) - started) + 8)) odds $question --fractions
done

# A long list has to be answered in about ten seconds, so its limit is twice that.
answers 20 odds --bits 16384 --marks 16 --generations 72 --messages "$(hours 168 2000)"
expect_pattern '^plain .* 1\.00000  *1\.00000 .* end of period 108$'
expect_pattern '^sectioned .* 1\.00000  *1\.00000 .* end of period 108$'

answers 20 odds --bits 2048 --marks 16 --generations 168 --messages "$(hours 720 200)"
expect_pattern '^plain .* end of period 210$'
expect_pattern '^sectioned .* end of period 210$'

# From flooded filters to nearly empty ones, where periods tie or all but tie.
for shape in $shapes; do
  for filter in '64 --marks 4' '2048 --marks 1' '2048 --marks 16' '300000 --marks 40'; do
    answers 20 odds --bits $filter --generations 168 --messages "$(draw $shape 720 1000)"
    expect_pattern '^plain .* end of period'
  done
done
