# smallfilter

Exact false-match odds for small Bloom filters, where the usual approximation misleads, and the
smallest rotating filters that meet an error target. `stet build` builds it as tmp/main, which the
examples call `smallfilter`.

## Size a rotation

    $ smallfilter design --target 1e-6 --max-bits 256 --messages 2 --generations 3
    Recommended: 3 plain filters of 67 bits, with 17 marks for each message.

    layout     bits  marks  total bits  exact odds  approximation  exact/approx
    plain        67     17         201  9.78210e-7  4.72869e-7     2.069
    sectioned    75     15         225  6.63222e-7  1.77219e-7     3.742

- `--generations` filters are in use at once. A message is marked in the newest and looked up in
  all of them, and each rotation clears the oldest. So with 3, a message is remembered for at least
  2 whole periods, and with 1 it may be forgotten at once.
- `--messages` is the most that arrive between two rotations. For uneven traffic, give a list that
  repeats, such as `20,20,60`. The output then names the period that ends with the worst odds.
- `--max-bits` is the memory for all the filters together.
- `--target` can be written as `0.001`, `1e-3`, `0.1%` or `1/1000`.
- In a *plain* filter, each mark may land on any bit. A *sectioned* one gives each mark an equal
  section of its own.

## Check a filter that you have
The approximation, (1 - e^(-kn/m))^k, says that 63 bits would meet that target. They don't:

    $ smallfilter odds --bits 63 --marks 21 --messages 2 --generations 3
    layout     bits  marks  total bits  exact odds  approximation  exact/approx
    plain        63     21         189  2.29449e-6  8.08006e-7     2.840
    sectioned    63     21         189  1.30736e-5  8.08006e-7     16.18

## See how it fills

    $ smallfilter occupancy --bits 4 --marks 3 --messages 1 --fractions
    The filter has 3 marks on 4 bits.

    bits set  chance     placements
           1  0.0625000        4/64
           2  0.562500        36/64
           3  0.375000        24/64
       total  1               64/64

Chances are printed to six digits, and every command takes `--fractions` to print them exactly.
The exit code is 1 if no design fits, 2 for a wrong command line, and 3 if output was lost.

## What it assumes
Placement is ideal: every mark is uniform and independent of the others, even in other generations.
Deriving a message's marks from two hashes, as many libraries do, isn't ideal, and on a small filter
its odds can be much worse than these.

Exact numbers get long. A design for 10,000 messages a period at 1e-6 takes about a second, and one
for a week of hourly periods with 24 generations about ten. A target of 1e-100, or the occupancies
of 7,000 marks on 10,000 bits, takes a minute or more. Far larger inputs are accepted, and may run
out of memory.

## What's proved
These hold for every input on which the calculation finishes.
- The occupancy counts follow the rule for adding a mark, which lands on a set bit or a clear one,
  and their chances total exactly one.
- A filter's odds are exactly those that its occupancies give, including when marks coincide.
- A recommended design fits the memory limit, and meets the target at the end of every period. It
  also does when any of its filters hold fewer messages, as they do partway through a period.
- No design of either layout meets the target with fewer bits, or with as many bits and fewer marks.
  None is recommended only if none fits. The design shown for each layout is its smallest. Designs
  with more marks than bits, or with unequal sections, aren't considered.
- Those statements are about exact odds alone, so the approximation can't affect them.

## What's only tested
- That the definitions in the proofs describe real filters. They're compared with a trial of every
  placement in tiny filters, and with rotations that are played out one message at a time.
- Reading the command line and the target, the approximation, the tie between layouts, and all
  printing, which includes rounding and reducing fractions.
- That the program finishes and doesn't panic. Ranges and indexes are checked at run time.
