#!/bin/sh
# Times plan on large inputs.
. "$(dirname "$0")/helpers.sh"

answers 45 plan --target 1e-6 --max-bits 100000 --remember 1200
expect_text '2    1200  plain   36243     21       72486'
expect_text '17      75  plain    2605     24       44285'

# Plans for the last 10,000 messages, and for a day of uneven hours. When the hours are nearly
# level, many starts tie for the worst.
plan='plan --target 1e-6 --max-bits 100000000'
answers 45 $plan --remember 10000
expect_text '17 plain filters of 21,664 bits'
answers 45 $plan --remember 24 --messages "$(hours 24 200)"
expect_text '13 plain filters of 48,273 bits'
answers 45 $plan --remember 24 --messages "999,$(times_over 23 1000)"
expect_text '13 plain filters of 68,196 bits'

# Whole words: usual ones, and a large prime, which can't be cut into sections.
answers 45 $plan --remember 10000 --word-bits 64
expect_text '16 plain filters of 23,040 bits'
answers 45 plan --target 1e-15 --max-bits 100000000 --remember 1 --word-bits 49999991
expect_text '2 plain filters of 49,999,991 bits'

# The longest that may be asked for, in the most memory.
finds_nothing 90 $plan --remember 100000000
expect_text 'The most that fits is --remember 2716158.'
finds_nothing 90 $plan --remember 100000000 --word-bits 4096
expect_text 'The most that fits is --remember 2715824.'

# A long list has to be answered in about ten seconds, so its limit is twice that.
loose='plan --target 1e-3 --max-bits 100000'
answers 20 $loose --remember 1440 --messages "$(times_over 480 0),$(times_over 960 1)"
expect_text '11 plain filters of 2,658 bits, with 13 marks'
expect_text 'Rotate every 144 steps'
answers 20 $loose --remember 1440 --messages "$(times_over 360 1,4,3,2)"
expect_text '10 plain filters of 7,672 bits, with 13 marks'
expect_text 'Rotate every 160 steps'
answers 20 $loose --remember 288 --messages "$(times_over 96 0),$(times_over 192 1)"
expect_pattern \
  '^ *2  *288  plain  *3041  *11  *6082  0.000997779  *0.000991029  *1.007  *end of step 1$'
expect_pattern \
  '^ *5  *72  plain  *1205  *12  *6025  0.000997180  *0.000977545  *1.020  *end of step 168$'
expect_pattern \
  '^ *7  *48  plain  *854  *12  *5978  0.000999513  *0.000971110  *1.029  *end of step 144$'
expect_pattern \
  '^ *9  *36  plain  *656  *12  *5904  0.000989096  *0.000952311  *1.039  *end of step 132$'

office_day="$(times_over 9 0),$(times_over 8 5),$(times_over 7 0)"
office_week="$(times_over 5 "$office_day"),$(times_over 48 0)"
finds_nothing 20 plan --target 1e-6 --max-bits 16384 --remember 720 --messages "$office_week"
expect_text 'The most that fits is --remember 264.'
finds_nothing 20 plan --target 1e-6 --max-bits 8192 --remember 336 --messages "$office_week"
expect_text 'The most that fits is --remember 120.'

# Days in minutes that are remembered for a day or for several, and where far less would fit.
for shape in $shapes; do
  day=$(draw $shape 1440 5)
  for request in \
    '--target 1e-3 --max-bits 100000000 --remember 1440' \
    '--target 1e-3 --max-bits 100000000 --remember 1440 --word-bits 4096' \
    '--target 1e-9 --max-bits 100000000 --remember 5000 --word-bits 64' \
    '--target 1e-6 --max-bits 60000 --remember 5000'
  do
    answers_or_finds_nothing 20 plan $request --messages "$day"
  done
done

# Here hundreds of periods in a row each need fewer bits than the one before.
answers 20 plan --target 1e-3 --max-bits 100000000 --remember 10080 \
  --messages "$(times_over 663 4),$(times_over 96 5),$(times_over 1257 0)"
expect_text '6 plain filters of 56,733 bits'

answers 20 plan --target 1e-3 --max-bits 100000000 --remember 720 --messages "$(hours 8760 20)"
