# Notes

## Open questions about the spec
None.

## Rules that must always hold
1. The odds that I'm given are exact, even when two marks land on the same bit.
2. The chances of all the occupancies total exactly one.
3. A recommended design meets my target at every moment of its rotation.
4. A recommended design fits in my memory, and no smaller one meets my target. I'm only told that
   nothing fits when nothing does.
5. The familiar approximation never decides what I'm recommended.
6. A recommended plan never forgets a message within the steps that I asked for, wherever in a
   period it arrived.
7. A recommended plan meets my target at every moment, whichever step it starts on.
8. A recommended plan keeps my limits, and no qualifying plan is smaller. I'm only told that nothing
   fits when nothing does.
9. With `--word-bits`, every filter that I'm shown is a whole number of words. I can build no
   others, so rules 4 and 8 are then about those filters alone.
10. Neither `--word-bits`, when I leave it out, nor a quicker way to an answer changes that answer,
    or slows another down.
11. However long my list, the odds are exact, the moment that's named is the first of the worst, and
    the recommendation is the smallest that meets my target, even at a tie.

## Other rules
- A rotation schedule is a number of equal filters, called generations, and the number of messages
  in each period between rotations. The periods repeat.
- The fullest moment is the one with the highest false-match odds, which isn't always the one with
  the most messages.
- Generations place their marks independently, as filters with a seed each do.
- The smallest design has the fewest bits, with no rounding unless `--word-bits` asks for it. A tie
  goes to fewer marks, and then to the plain filter.
- Sections are equal, with one for each mark. A plain filter has no more marks than bits.
- `design`, `plan` and `odds` answer in about ten seconds or less on lists such as a year of hours
  or a day of minutes, with or without `--word-bits`. Far larger inputs are slow, and never refused.
- A warning that can't be written changes neither the answer nor the exit code.
- The line on what the odds assume is the last sentence below a table of odds, and comes before any
  fractions. It isn't printed by `occupancy`, or when nothing fits.
- Commas separate periods or steps, so `--messages 1,500` is two of them, and the output says so.
- Odds that equal the target meet it. A target has to be above 0 and below 1.
- Bits, marks, messages and generations are each at most 100,000,000, so that their products can't
  overflow. Each number in a target has at most 5,000 digits, and its exponent is at most that size.
- A period may have no messages. A count that follows a comma can't have a leading zero, so
  `--messages 10,000` is refused.
- Every message counts as marked, even one that was mistaken for a duplicate. The fullest moment is
  after a period's last message, and before its rotation.
- Of periods that end with equally bad odds, the first is named. The approximation is shown for
  that same moment, and is the same formula for both layouts.
- Printed chances are rounded to the nearest, and a tie goes up. So a design's odds can look just
  above a target of more than six digits, though they're within it.
- Only an exact 0 or 1 is printed as `0` or `1`. The approximation never reaches 1, so a flooded
  filter's is printed as `1.00000`.
- `exact/approx` always has four digits, or is `-` if there are no messages.
- `occupancy` leaves out the occupancies that can't happen, and shows a sectioned filter by one of
  its sections.
- An option that takes a value is refused if it's given twice.

### Plans
- A plan qualifies if (generations - 1) x period is at least `--remember`, it meets the target
  whichever step its first period starts on, and it keeps `--max-bits` and `--max-generations`.
- The smallest plan has the fewest total bits. Ties go to fewer generations, then fewer marks, then
  plain, then the shorter period. A period may be longer than remembering needs, if that saves bits.
- The table has the best plan for each number of generations, if it needs fewer total bits than
  every row above. `--fractions` gives the odds of the last row alone, which is the recommendation.
- "fullest at" names the first step of the list whose end can have the worst odds. That may be in
  the middle of a period, if the rest of the period brings no messages.
- If nothing qualifies, `plan` exits with 1 and gives the largest `--remember` that would fit, with
  no commas, or says that not even 1 does. As with `design`, it doesn't then say how a list was
  read.
- `--remember` is 1 to 100,000,000, `--max-generations` is 2 to 100,000,000, and `--remember` times
  the busiest step's messages is at most 100,000,000.

### Whole words
- `--word-bits` is 1 to 100,000,000, and only `design` and `plan` take it.
- Each generation is whole words by itself, and has the fewest marks that meet the target at that
  size. Its sections needn't be whole words, but they fill it, with no bits left over.
- If no filter of a layout meets the target at the rounded size, as when it can't be cut into enough
  equal sections, that layout gets the next whole number of words at which one does.
  Its row is shown even if a huge prime word makes it slow and of no use.
- `--max-bits` limits the rounded sizes. They also decide the layout, the rotation, the table's rows
  and the largest `--remember` that fits, so these may differ from those without the option.
- The "Each filter is" line goes with a recommendation, so it isn't printed when nothing fits.
