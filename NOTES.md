# Notes

## Open questions about the spec
None.

## Rules that must always hold
These hold however long my list of messages is.

1. The odds that I'm given are exact, even when two marks land on the same bit. They're those of the
   worst moment, and of equally bad moments, the first is named.
2. The chances of all the occupancies total exactly one.
3. A recommended design or plan meets my target at every moment of its rotation, and a plan does so
   whichever step it starts on. Odds that tie with the target meet it.
4. A recommended plan never forgets a message within the steps that I asked for, wherever in a
   period it arrived.
5. What I'm recommended keeps my limits, and nothing smaller would do, even at a tie with the
   target. A tie in total bits goes to fewer generations, then fewer marks, then the plain filter,
   and then the shorter period. I'm only told that nothing fits when nothing does.
6. With `--word-bits`, every filter that I'm shown is a whole number of words. I can build no
   others, so rule 5 is then about those filters alone.
7. The familiar approximation never decides what I'm recommended.

## Other rules
Neither SPEC.md nor README.md gives these.

### The command line
- A target has to be above 0 and below 1. Each number in it has at most 5,000 digits, and its
  exponent is at most that size.
- Bits, marks, messages, generations and `--remember` are each at most 100,000,000, so that their
  products can't overflow. So is `--remember` times the busiest step's messages.
- `--remember` is at least 1, and `--max-generations` is at least 2.
- A period or a step may have no messages. A count that follows a comma can't have a leading zero,
  so `--messages 10,000` is refused.
- An option that takes a value is refused if it's given twice.

### The fullest moment
- It's the one with the highest odds, which isn't always the one with the most messages. It comes
  after a period's last message, and before its rotation.
- Every message counts as marked, even one that was mistaken for a duplicate.
- A plan's "fullest at" may be in the middle of a period, if the rest of it brings no messages.
- The approximation is shown for that same moment, and is the same formula for both layouts.

### What's printed
- Chances are rounded to the nearest, and a tie goes up. So a design's odds can look just above a
  target of more than six digits, though they're within it.
- `exact/approx` always has four digits, or is `-` if there are no messages.
- The line on what the odds assume is the last sentence below a table of odds, and comes before any
  fractions. `occupancy` doesn't print it.
- `plan --fractions` gives the odds of the last row alone, which is the recommendation.
- When nothing fits, there's no line on what the odds assume, on how a list was read or on words.
  The `--remember` that `plan` suggests has no commas, so that it can be typed back in.
- With `--word-bits`, the sectioned row is shown even if a huge prime word makes it slow and of no
  use.
- `occupancy` leaves out the occupancies that can't happen.
- A warning that can't be written changes neither the answer nor the exit code.
