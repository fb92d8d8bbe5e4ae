# Notes

## Open questions about the spec
- **What is a rotation schedule?** It's taken to be a number of equal filters, called generations,
  and the number of messages in each period between rotations. The periods repeat. Messages are
  marked in the newest filter and looked up in all of them, and a rotation clears the oldest.
- **What is the fullest moment when periods differ?** It's taken to be the moment with the highest
  false-match odds, which isn't always the one with the most messages.
- **Do generations share their hash positions?** They're taken to place marks independently, as
  filters with a seed each do.
- **What is smallest?** The fewest bits, with no rounding to bytes or words. A tie goes to fewer
  marks, and then to the plain filter.
- **May sections differ in size?** They're taken to be equal, with one for each mark. Unequal ones
  can save a few bits: 73 and not 75 in README.md's first example, where the plain filter has 67.
- **How large a filter is small?** Everything is exact, so `occupancy` takes a minute for a filter
  of 10,000 bits, and far longer above that. Rounded chances would be quicker, but wouldn't total
  exactly one.
- **Is `--messages 1,500` one count or two?** It's taken to be two periods, as `100,200` would be,
  and the output says so. Another separator would remove the doubt, but break today's lists.

## Rules that must always hold
1. The odds that I'm given are exact, even when two marks land on the same bit.
2. The chances of all the occupancies total exactly one.
3. A recommended design meets my target at every moment of its rotation.
4. A recommended design fits in my memory, and no smaller one meets my target. I'm only told that
   nothing fits when nothing does.
5. The familiar approximation never decides what I'm recommended.

## Other rules
- Odds that equal the target meet it. A target has to be above 0 and below 1.
- Bits, marks, messages and generations are each at most 100,000,000, so that their products can't
  overflow. Each number in a target has at most 5,000 digits, and its exponent is at most that size.
- A period may have no messages. A count that follows a comma can't have a leading zero, so
  `--messages 10,000` is refused.
- Every message counts as marked, even one that was mistaken for a duplicate. The fullest moment is
  after a period's last message, and before its rotation.
- Of periods that end with equally bad odds, the first is named. The approximation is shown for
  that same moment, and is the same formula for both layouts.
- Printed chances are rounded to the nearest, and a tie goes up. So a design's odds can look just
  above a target of more than six digits, though they're within it.
- Only an exact 0 or 1 is printed as `0` or `1`. The approximation never reaches 1, so a flooded
  filter's is printed as `1.00000`.
- `exact/approx` always has four digits, or is `-` if there are no messages.
- `occupancy` leaves out the occupancies that can't happen, and shows a sectioned filter by one of
  its sections.
- An option that takes a value is refused if it's given twice.
