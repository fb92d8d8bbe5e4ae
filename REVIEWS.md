# Reviews

## 2027-01-09, after `--word-bits`
One bug, of speed. I found no wrong answer and no panic.

### What I tried
- About 46,000 drawn command lines for all four commands, on small filters, against a separate
  brute force in exact fractions. They had empty periods, ties, targets up to 99.9%, tight memory
  and words of 1 to 64 bits. Designs, plans, odds, occupancies, approximations, "fullest at" and the
  largest `--remember` all agreed.
- About 70 odd spellings of targets, counts and word sizes, a repeated option, and output that's
  closed or cut short. Each was read rightly, refused or reported, as README.md and NOTES.md say.
- About 50 large or extreme command lines, for time and memory.
- Plain filters of 2 to 40 bits and 1 to 3 messages, with up to ten more marks than bits. Among
  those with at most 129 marks in all, none beat the filter with as many marks as bits.

### Bug: `plan` takes minutes for a few messages, if the list of steps is long
A day in minutes, with eight quiet hours and then a message a minute, to be remembered for a day:

    day=$( (yes 0 | head -480; yes 1 | head -960) | paste -sd, -)
    smallfilter plan --target 1e-3 --max-bits 100000 --remember 1440 --messages "$day"

- **Right answer:** 11 plain filters of 2,658 bits, with 13 marks and a period of 144, in seconds.
  That's only 960 messages, and `--remember 960` with no list takes 0.1 s. README.md gives two
  seconds for 10,000 messages, and doesn't name long lists among the slow inputs. A short Python
  search of plain filters, in rounded numbers, found the same plan in 0.5 s.
- **What it did:** it gave that answer after 7 min 45 s, and printed nothing until then.
- With `1,4,3,2` written out 360 times as the list, I stopped it after 9 min 30 s. The Python search
  took 0.3 s, and gave 10 filters of 7,672 bits, with 13 marks and a period of 160.

A week in hours is slow too. This one has 200 messages, in office hours, and is kept for 30 days:

    week=$(for d in 1 2 3 4 5 6 7; do for h in $(seq 0 23); do
      echo $((d <= 5 && h >= 9 && h < 17 ? 5 : 0)); done; done | paste -sd, -)
    smallfilter plan --target 1e-6 --max-bits 16384 --remember 720 --messages "$week"

It took 90 s to say that the most that fits is `--remember 264`, which the Python search found in
0.5 s. With `--max-bits 1000000` there's a plan, and it took 28 s, against 0.1 s.

### For the owner to decide
These gaps are all named in README.md or NOTES.md, so I don't count them as bugs.
1. **Should the output warn that it assumes ideal placement?** README.md's first design, 3 filters
   of 67 bits, is shown as 9.8e-7. I simulated it with the marks taken from two hashes, as many
   libraries do, and about 1 lookup in 200 matched falsely. That's 5,000 times the target.
2. **Should a list such as `1,500` be refused, or have another separator?** `design --target 1%
   --max-bits 100000 --messages 1,500` recommends 4,799 bits, whose odds with 1,500 messages are
   44%. The last line says how the list was read, but it's left out when nothing fits, as the last
   ticket agreed. So `plan --target 1% --max-bits 40000 --remember 24 --messages 1,500` says that
   `--remember 8` fits, with no hint of a list. For `1500`, only 1 does.
3. **Should a useless sectioned row hold up the answer?** `design --target 1e-15 --max-bits
   100000000 --messages 1 --word-bits 9999991` takes 22 s and 630 MB. With `--max-bits 9999991`, no
   sectioned design fits, and the same recommendation comes at once. Such words are unlikely.
4. **Should inputs that can't finish soon be refused, or warned of?** I stopped `occupancy --bits
   16384 --marks 7 --messages 1700`, an ordinary 2 KB filter, after 150 s. I stopped `design
   --target 1e-6 --max-bits 100000000 --messages 0 --generations 100000000` after 70 s, at 7 GB.

## 2027-01-09, a second look, at larger inputs
Two more bugs, both of speed. I found no wrong answer and no panic. The code is as it was for the
review above, so its bug and its four questions are still open.

### What I tried
- That review checked answers on small filters. I ran about 11,000 drawn command lines for `odds`,
  `design` and `plan`, with up to 3,000 messages a period, targets down to 1e-12 and words of up to
  512 bits, against a separate model in 150 digits. It checked the odds, the approximation, their
  ratio and "fullest at", and that neither fewer marks nor the next size down would do. It didn't
  check which rotation `plan` chose. One line differed, at odds of 5.7e-140, and exact fractions
  showed that the program was right.
- 150 occupancy tables with up to 110 messages, and 300 long fractions from `odds`, against exact
  arithmetic. All agreed, to the last digit.
- 60 designs for 51 to 130 messages, with their own exact odds as the target, and then a hair less.
  Each was kept at the tie, and replaced below it.
- About 90 command lines for time and memory: overloaded filters, one burst in a quiet schedule,
  long schedules, many generations, and targets from 1e-77 to nearly 1.
- The help of each command, and 18 odd targets and lists, including one that isn't UTF-8.

Both bugs use this list of uneven hours, which is the one in test/speed.sh:

    hours() { seq 0 $(($1 - 1)) | awk -v n=$2 '{ print n + $1 * 371 % (4 * n) }' | paste -sd, -; }

### Bug 1: `odds` takes minutes to say that a filter is overloaded
A week of hours with 2,000 to 10,000 messages each, kept for three days in filters of 2 KB:

    smallfilter odds --bits 16384 --marks 16 --generations 72 --messages "$(hours 168 2000)"

- **Right answer:** odds of 1.00000 for both layouts, at the end of period 108, in seconds. Finding
  that a filter is too small is one of the things that `odds` is for. The same line takes 6 s with
  `--bits 32768`, and 7 s with `--bits 262144`, though their exact numbers are longer. README.md
  doesn't name overloaded filters among the slow inputs. The model gave the same answer in 0.2 s.
- **What it did:** it gave that answer after 3 min 55 s, and printed nothing until then.
- A month of hours with under 1,000 messages each does it too. `--bits 2048 --marks 16
  --generations 168 --messages "$(hours 720 200)"` took 1 min 49 s. With `--bits 32768`, it's 1.3 s.

### Bug 2: `design` takes minutes on a long schedule, even with few messages in each period
This is like the bug in `plan` above, but here the rotation is given, so mending `plan`'s choice of
rotation would leave it. A year of hours with 20 to 99 messages each, kept for 30 days:

    smallfilter design --target 1e-9 --max-bits 100000000 --generations 720 \
      --messages "$(hours 8760 20)"

- **Right answer:** 720 plain filters of 5,036 bits, with 36 marks, in seconds. `odds` checks that
  design on the same list in 1.7 s, and `design` with `--messages 99` takes 1.3 s. A short Python
  search in rounded numbers found the same two rows in 5 s. README.md doesn't name long lists among
  the slow inputs.
- **What it did:** it gave that answer after 2 min 21 s. A year of random counts took 2 min 25 s.

### For the owner to decide
- **More for question 4 above, on inputs that can't finish soon.** A small filter is no protection:
  `occupancy --bits 256 --marks 7 --messages 10000` took 2 min, and I stopped `occupancy --bits 64
  --marks 4 --messages 100000` after 4 min 40 s. NOTES.md allows that, and README.md's only slow
  occupancy has 10,000 bits.

## Since those reviews
Their three bugs are fixed, and test/long_lists.sh times their commands. The owner has answered the
four questions: tables say what they assume, `1,500` stays a list, the sectioned row stays, and
`occupancy` warns before a long count.
