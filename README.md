# smallfilter

This command tells you how small a Bloom filter can be, and exactly how often it will be wrong.

A messenger has to drop the messages that it has already seen, but it may not want to keep a list of
them. A *Bloom filter* does that job with a small array of bits. Each message is hashed to a few
places in the array, and the bits there are set. Those are its *marks*. A message whose bits are all
set already is taken for a duplicate. Now and then, other messages happen to have set all of a new
message's bits, and it's dropped by mistake. That's a *false match*.

False matches get likelier as a filter fills, so a messenger keeps several filters, and clears the
oldest at regular times. That's a *rotation*. Each filter is a *generation*, and the time between
two rotations is a *period*.

The usual formula for the odds of a false match is an approximation, and for a small filter it can
be several times too low. This program works out the exact odds, and finds the smallest filters that
keep them within your target.

## Size a rotation
First run `stet build` in this folder, which builds the program as tmp/main. Its main command is
`design`. Suppose that you keep 3 filters in at most 256 bits, that 2 messages arrive in each
period, and that you can accept one false match in a million:

    $ tmp/main design --target 1e-6 --max-bits 256 --messages 2 --generations 3
    Recommended: 3 plain filters of 67 bits, with 17 marks for each message.

    layout     bits  marks  total bits  exact odds  approximation  exact/approx
    plain        67     17         201  9.78210e-7  4.72869e-7     2.069
    sectioned    75     15         225  6.63222e-7  1.77219e-7     3.742

    These odds assume that every mark is hashed independently. Double hashing can be far worse.

So each filter needs 67 bits, and each message 17 marks. The table has the smallest design in each
of two layouts. Its odds are those of the moment when the filters are fullest, and here they're over
twice what the approximation says.

- In a *plain* filter, each mark may land on any bit. A *sectioned* one gives each mark an equal
  section of its own.
- `--generations` filters are in use at once. A message is marked in the newest and looked up in
  all of them, and each rotation clears the oldest. So with 3, a message is remembered for at least
  2 whole periods, and with 1 it may be forgotten at once.
- `--messages` is the most that arrive between two rotations. For uneven traffic, give a list that
  repeats, such as `20,20,60`. The output then says how the list was read, and names the period
  that ends with the worst odds. Write a count without commas, since `1,500` is two periods.
- `--max-bits` is the memory for all the filters together.
- `--target` is the highest chance of a false match that you accept. It can be written as
  `0.001`, `1e-3`, `0.1%` or `1/1000`.

## Have the rotation chosen
If you know how long a message must be remembered, `plan` also chooses the generations and the
period:

    $ tmp/main plan --target 1e-3 --max-bits 2000 --remember 24
    Recommended: 7 plain filters of 77 bits, with 11 marks for each message.
    Rotate every 4 steps. A message is remembered for at least 24 more steps.

    generations  period  layout  bits  marks  total bits  exact odds   approximation  exact/approx
              2      24  plain    383     11         766  0.000987289  0.000935674    1.055
              3      12  plain    203     11         609  0.000991665  0.000894388    1.109
              4       8  plain    141     12         564  0.000996753  0.000840783    1.186
              5       6  plain    110     11         550  0.000957258  0.000788442    1.214
              7       4  plain     77     11         539  0.000982095  0.000743765    1.320

    These odds assume that every mark is hashed independently. Double hashing can be far worse.

- Time passes in steps, such as hours. A message is remembered through the `--remember` steps after
  its own, and the *period* is the number of steps between rotations.
- `--messages` is the most that arrive in a step, and is 1 unless you give it. So this example
  remembers the last 24 messages. With a repeating list, a plan meets the target whichever step it
  starts on, and the table names the first step whose end can have the worst odds.
- Each generation costs a lookup, so the table has the best plan for each number of them that saves
  bits. `--max-generations` sets a limit.
- When traffic comes in bursts, the best period may be longer than remembering needs.
- If nothing fits, it gives the largest `--remember` that would.

## Round up to whole words
If your filters are arrays of bytes or of 64-bit words, give `design` or `plan` the bits in a word:

    $ tmp/main design --target 1e-6 --max-bits 256 --messages 2 --generations 3 --word-bits 8
    Recommended: 3 plain filters of 72 bits, with 13 marks for each message.
    Each filter is 9 words of 8 bits.

    layout     bits  marks  total bits  exact odds  approximation  exact/approx
    plain        72     13         216  8.51986e-7  5.46650e-7     1.559
    sectioned    80     16         240  2.38760e-7  5.84254e-8     4.087

    These odds assume that every mark is hashed independently. Double hashing can be far worse.

- `--word-bits` is 1 to 100,000,000, and needn't be a power of two.
- Each generation is an array of its own, and has the fewest marks that meet the target at its size.
- A section needn't be whole words, but the sections are equal and fill the array. So a sectioned
  filter may take more words than rounding alone would give it, or many more marks.
- `--max-bits` limits the rounded sizes, and `plan` compares rotations by them. It may then choose
  another rotation than it does without the option.

## Check a filter that you have
The approximation, (1 - e^(-kn/m))^k, says that 63 bits would meet that target of 1e-6. The
`odds` command shows that they don't:

    $ tmp/main odds --bits 63 --marks 21 --messages 2 --generations 3
    layout     bits  marks  total bits  exact odds  approximation  exact/approx
    plain        63     21         189  2.29449e-6  8.08006e-7     2.840
    sectioned    63     21         189  1.30736e-5  8.08006e-7     16.18

    These odds assume that every mark is hashed independently. Double hashing can be far worse.

## See how it fills
A filter's *occupancy* is the number of its bits that are set. This lists the chance of each:

    $ tmp/main occupancy --bits 4 --marks 3 --messages 1 --fractions
    The filter has 3 marks on 4 bits.

    bits set  chance     placements
           1  0.0625000        4/64
           2  0.562500        36/64
           3  0.375000        24/64
       total  1               64/64

Occupancies are exact, however long they take. Before a long count, a line on standard error says
that it "may take minutes". Counting M marks on B bits is long if M x M x min(M, B) is above 100
billion. M and B are the numbers in the output's first line, so a sectioned filter goes by one
section.

## Fractions and exit codes
Chances are printed to six digits, and every command takes `--fractions` to print them exactly.
The exit code is 1 if nothing fits, 2 for a wrong command line, and 3 if an answer was lost.
A pipe that closes early, as with `| head`, ends it quietly with 141.

## What it assumes
Placement is ideal: every mark is uniform and independent of the others, even in other generations.
Deriving a message's marks from two hashes, as many libraries do, isn't ideal, and on a small filter
its odds can be much worse than these. So every table of odds has a line below it that says so.

## How long it takes
With a target such as 1e-6 or 1e-9, a design for a year of hours and a plan that remembers a week
from a day of minutes each take a few seconds or less, with or without `--word-bits`. So do a
million messages a period, a plan that remembers as many, and the odds of most overloaded filters.

But exact numbers get long. These can take from ten seconds to minutes:
- A very strict target is slow, and most of all with only a few messages in each filter. With three,
  `design` takes about a second at 1e-39, up to ten or so at 1e-60, and a minute at 1e-100. With a
  list of messages, or with `plan`, ten seconds can come as early as 1e-40.
- `--fractions` is slow if the filters hold millions of marks in all.
- So is a rotation of 100,000 generations.
- So is a year of hours that each put thousands of messages in a filter of 64 bits.
- So are the occupancies of 7,000 marks on 10,000 bits, or of 70,000 on 256.

Far larger inputs are accepted, and may run out of memory. So may a prime `--word-bits` in the
millions, if the smallest sectioned design then has as many sections.

## What's proved
The rules below are proved of the numbers that the program works out, for every input. Reading the
command line and printing the answer are only tested.

The proofs assume ideal placement, and that no period or step brings more messages than you said.
They take it as given that separate sections, and separate generations, are independent, so that
their chances multiply. They also rely on the claims of Stet's library of big numbers.

Where a rule says "smallest" or "nothing fits", it's among plain filters with no more marks than
bits, and sectioned ones with equal sections. With `--word-bits`, only those of whole words count.

### Odds
- The occupancy counts are those that trying every bit for every mark would give, so two marks on
  the same bit are counted correctly. Their exact chances total one.
- A plain filter's odds are those that trying every placement and every lookup would give. So are
  the odds of each section of a sectioned filter.
- The odds that are shown for a rotation are its worst. No moment is above them, and a rotation with
  all the planned messages reaches them, at the end of the period that's named and of no earlier
  one.
- The exact odds lie between the short floor and ceiling that are used to print them.
- A chance is written as a bare `0` or `1` only if it's exactly that, and the approximation is never
  exactly 1. A chance just short of 1 may still be written as `1.00000`.

### Designs
- A recommended design fits the memory limit. It meets the target at every moment, from empty
  filters on, however long it runs.
- It's the smallest that does: it has the fewest bits, and then the fewest marks, and a tie goes to
  the plain filter. The design that's shown for each layout is the smallest of that layout.
- You're told that nothing fits only when nothing does.

### Plans
- Every plan in the table *qualifies*. It remembers a message for the steps that you asked for,
  wherever in a period it arrived. It keeps the limits on memory and generations, and meets the
  target at every moment, whichever step it starts on.
- The odds that are shown for a plan are its worst over all starts, and some start reaches them.
- The recommended plan is the smallest that qualifies, with a period of any length. It has the
  fewest total bits. Ties go to fewer generations, fewer marks, plain, and then the shorter period.
- The table has the best plan for each number of generations that needs fewer total bits than every
  smaller number does, and no other rows.
- You're told that nothing fits only when no plan qualifies. The `--remember` that's then suggested
  fits, and no larger one does. "Not even 1" is said only if that's so.

### Throughout
- With `--word-bits`, every design and every plan in the table has filters of whole words.
- These rules leave one right answer, and use exact odds alone, so the approximation can't affect
  what's recommended.
- The searches, the exact odds and the occupancy counts finish without a panic, unless memory or the
  stack runs out. Nothing is proved about how long they take.

## What's only tested
Tests check the following on some inputs, and no proof covers them.
- The commands print what was proved. Drawn command lines for all four, on small filters, are read
  back and compared with a model that shares no code with the program. A printed design is checked
  against the target and the memory limit as they were typed, also at their very edges. Large
  filters are tried on a few fixed command lines.
- The six digits are those of the exact odds. They're taken from the floor and ceiling if both print
  the same, and otherwise from the exact fraction.
- The line on what the odds assume is printed, and so is the warning before a long count. The answer
  is the same if that warning can't be written.
- A plan's "fullest at" names the right step, and it remembers for as many steps as it's said to.
  The model plays every start, step by step, and follows a message from each step of a period.
- The line that says how many words each filter is has the right number, and a plain design of whole
  words is the smallest plain design rounded up.
- Multiplying the sections' chances is right, by a trial of every placement in tiny filters.
- A plain filter with more marks than bits is never the smallest. For `design`, the model tries up
  to three more, on filters of up to 32 bits, or 39 with `--word-bits`.
- The target is read exactly, chances are rounded to the nearest, and fractions are reduced. The
  approximation and the exit codes are right, and wrong command lines are refused.
- Large rotations, plans and long fractions take seconds, on some fixed command lines. So do long
  lists, on drawn ones of five shapes.
- Reading, printing and the approximation finish and don't panic. Their ranges and indexes are
  checked at run time.

`stet prove` checks the proofs, and `stet test --scripts` runs the tests. Each command has its tests
in src/commands/, and a script in test/ that times it on large inputs.
