#!/bin/sh
# $PROGRAM has to answer in about ten seconds, however long the list of messages is. The limit is
# twice that, and many times what any of these needs, so that a slow machine doesn't fail it.
set -e

fail() { echo "$(echo "$asked" | cut -c -150): $1"; exit 1; }

# Runs the program, which may also say that nothing fits.
ask() {
  asked=$*
  timeout 20 "$PROGRAM" "$@" > out || grep -q '^No .* meets' out || fail 'failed or took over 20 s'
}

expect() { grep -q -- "$1" out || fail "expected '$1' in: $(cat out)"; }

# Prints a list of $1 uneven hours, each with at least $2 messages and under five times that.
hours() {
  seq 0 $(($1 - 1)) | awk -v least="$2" '{ print least + $1 * 371 % (4 * least) }' | paste -sd, -
}

ask odds --bits 16384 --marks 16 --generations 72 --messages "$(hours 168 2000)"
expect '^plain .* 1\.00000  *1\.00000 .* end of period 108$'
expect '^sectioned .* 1\.00000  *1\.00000 .* end of period 108$'

ask odds --bits 2048 --marks 16 --generations 168 --messages "$(hours 720 200)"
expect '^plain .* end of period 210$'
expect '^sectioned .* end of period 210$'

year=$(hours 8760 20)
ask design --target 1e-9 --max-bits 100000000 --generations 720 --messages "$year"
expect '720 plain filters of 5,036 bits, with 36 marks'
ask design --target 1e-9 --max-bits 100000000 --generations 720 --messages "$year" --word-bits 64
expect '720 plain filters of 5,056 bits'
ask design --target 1e-9 --max-bits 100000000 --generations 168 --messages "$(hours 2160 20)"
expect '^plain  *4759  *34  *799512  *9.95946e-10  *9.58058e-10  *1.040  *end of period 77$'
expect '^sectioned  *4785  *33  *803880  *9.26052e-10  *8.54436e-10  *1.084  *end of period 77$'

# Prints the list $2, $1 times over.
times_over() { yes "$2" | head -"$1" | paste -sd, -; }

plan='plan --target 1e-3 --max-bits 100000'
ask $plan --remember 1440 --messages "$(times_over 480 0),$(times_over 960 1)"
expect '11 plain filters of 2,658 bits, with 13 marks'
expect 'Rotate every 144 steps'
ask $plan --remember 1440 --messages "$(times_over 360 1,4,3,2)"
expect '10 plain filters of 7,672 bits, with 13 marks'
expect 'Rotate every 160 steps'
ask $plan --remember 288 --messages "$(times_over 96 0),$(times_over 192 1)"
expect '^ *2  *288  plain  *3041  *11  *6082  0.000997779  *0.000991029  *1.007  *end of step 1$'
expect '^ *5  *72  plain  *1205  *12  *6025  0.000997180  *0.000977545  *1.020  *end of step 168$'
expect '^ *7  *48  plain  *854  *12  *5978  0.000999513  *0.000971110  *1.029  *end of step 144$'
expect '^ *9  *36  plain  *656  *12  *5904  0.000989096  *0.000952311  *1.039  *end of step 132$'

office_day="$(times_over 9 0),$(times_over 8 5),$(times_over 7 0)"
office_week="$(times_over 5 "$office_day"),$(times_over 48 0)"
ask plan --target 1e-6 --max-bits 16384 --remember 720 --messages "$office_week"
expect 'The most that fits is --remember 264\.'
ask plan --target 1e-6 --max-bits 8192 --remember 336 --messages "$office_week"
expect 'The most that fits is --remember 120\.'

# Prints a list of $2 counts in the shape $1, most of which are about $3. It draws its own numbers,
# since each awk has a different rand.
draw() {
  awk -v shape="$1" -v size="$2" -v usual="$3" 'BEGIN {
    seed = size + usual
    for (at = 0; at < size; at++) {
      seed = seed * 16807 % 2147483647
      if (shape == "random") print seed % (2 * usual + 1)
      if (shape == "level") print usual + (seed % 50 == 0)
      if (shape == "repeats") print usual + at * 3 % 7
      if (shape == "shifts") print (at % int(size / 5) < size / 15 ? 3 * usual : 0)
      if (shape == "burst") print (at == int(size / 3) ? 100 * usual : 1 + seed % 3)
    }
  }' | paste -sd, -
}

shapes='random level repeats shifts burst'

# From flooded filters to nearly empty ones, where periods tie or all but tie.
for shape in $shapes; do
  for filter in '64 --marks 4' '2048 --marks 1' '2048 --marks 16' '300000 --marks 40'; do
    ask odds --bits $filter --generations 168 --messages "$(draw $shape 720 1000)"
    expect '^plain .* end of period'
  done
done

# Rotations that are far shorter than the list, and longer than it.
for shape in $shapes; do
  year=$(draw $shape 8760 60)
  for goal in \
    '--target 1e-9 --generations 720' \
    '--target 1e-6 --generations 24 --word-bits 64' \
    '--target 1% --generations 10000 --word-bits 8' \
    '--target 0.99 --generations 168'
  do
    ask design $goal --max-bits 100000000 --messages "$year"
  done
done

# Days in minutes that are remembered for a day or for several, and where far less would fit.
for shape in $shapes; do
  day=$(draw $shape 1440 5)
  for request in \
    '--target 1e-3 --max-bits 100000000 --remember 1440' \
    '--target 1e-3 --max-bits 100000000 --remember 1440 --word-bits 4096' \
    '--target 1e-9 --max-bits 100000000 --remember 5000 --word-bits 64' \
    '--target 1e-6 --max-bits 60000 --remember 5000'
  do
    ask plan $request --messages "$day"
  done
done

# Here hundreds of periods in a row each need fewer bits than the one before.
ask plan --target 1e-3 --max-bits 100000000 --remember 10080 \
  --messages "$(times_over 663 4),$(times_over 96 5),$(times_over 1257 0)"
expect '6 plain filters of 56,733 bits'

ask plan --target 1e-3 --max-bits 100000000 --remember 720 --messages "$(hours 8760 20)"
