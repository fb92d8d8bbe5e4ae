# What the scripts share. Each runs in an empty folder, with the built program in $PROGRAM.
#
# A check of a large input goes in its command's script. One that needs neither real time nor real
# streams goes in src/commands/, where it's quicker. Every time limit is many times what the check
# needs, so that a slow machine doesn't fail it.
set -e

# Names the last command line, which may be very long, and what went wrong.
fail() { echo "$(echo "$asked" | cut -c -150): $1"; exit 1; }

# Runs the program for at most $1 seconds, with the other arguments. What it prints is saved in the
# files out and err, and its exit code in $code.
run() {
  seconds=$1
  shift
  asked=$*
  code=0
  timeout "$seconds" "$PROGRAM" "$@" > out 2> err || code=$?
  [ $code != 124 ] || fail "took over $seconds s"
}

expect_exit() { [ $code = "$1" ] || fail "expected exit code $1, but got $code: $(cat err)"; }

# These look in the file $2, or else in out.
expect_text() { look_for -F "$1" "${2:-out}"; }
expect_pattern() { look_for -G "$1" "${2:-out}"; }
look_for() { grep -q "$1" -- "$2" "$3" || fail "expected '$2' in: $(cut -c -150 "$3")"; }

# These take the arguments of run, and differ in how the program has to end.
answers() { run "$@"; expect_exit 0; }
finds_nothing() { run "$@"; expect_nothing_fits; }
answers_or_finds_nothing() { run "$@"; [ $code = 0 ] || expect_nothing_fits; }
expect_nothing_fits() { expect_exit 1; expect_pattern '^No .* meets the target'; }

# Prints a list of $1 uneven hours, each with at least $2 messages and under five times that.
hours() {
  seq 0 $(($1 - 1)) | awk -v least="$2" '{ print least + $1 * 371 % (4 * least) }' | paste -sd, -
}

# Prints the list $2, $1 times over.
times_over() { yes "$2" | head -"$1" | paste -sd, -; }

shapes='random level repeats shifts burst'

# Prints a list of $2 counts in the shape $1, most of which are about $3. It draws its own numbers,
# since each awk has a different rand.
draw() {
  awk -v shape="$1" -v size="$2" -v usual="$3" 'BEGIN {
    seed = size + usual
    for (at = 0; at < size; at++) {
      seed = seed * 16807 % 2147483647
      if (shape == "random") print seed % (2 * usual + 1)
      if (shape == "level") print usual + (seed % 50 == 0)
      if (shape == "repeats") print usual + at * 3 % 7
      if (shape == "shifts") print (at % int(size / 5) < size / 15 ? 3 * usual : 0)
      if (shape == "burst") print (at == int(size / 3) ? 100 * usual : 1 + seed % 3)
    }
  }' | paste -sd, -
}
