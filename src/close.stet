// A close floor or ceiling for the chance that one filter doesn't match a new message. It's worked
// out in short numbers, however many messages the filter holds.
import big { Nat }
import ./chance { Chance, nat, power }
import ./filter { Count, Filter, Messages }
import ./occupancy { match_ratio, matches }
import ./ratio { Ratio }
import ./rounding { Digits, Rough, Side, lies, max_digits, power_keeps_side, side_is_kept }

pub fn miss(filter: Filter, messages: Messages, side: Side, digits: Digits) -> Rough {
  spec exact = filter.false_match_ratio(messages)
  claim lies(side, result.ratio(), exact.opposite())

  (odds_side, working) = (side.other(), working_digits(filter, messages, digits))
  match filter.layout {
    :plain => {
      odds = match_chance(filter.bits, messages * filter.marks, filter.marks, odds_side, working)
      rough = Rough.of(odds.opposite(), side, digits)
      proof side_is_kept(side, rough.ratio(), odds.ratio().opposite(), exact.opposite())
      rough
    }
    :sectioned => {
      odds = sections_match(filter.width(), messages, filter.marks, odds_side, working)
      rough = odds.opposite(side, digits)
      proof side_is_kept(side, rough.ratio(), odds.ratio().opposite(), exact.opposite())
      rough
    }
  }
}

// What a caller expects to ask for. Exact odds give both sides for the price of one.
pub type Needed = one_side | both_sides

// Exact odds are as quick as close ones, up to about this many times their length.
const quick_length = 32

// Whether `miss` is likely to be quicker than working out the exact odds. Its numbers come from
// timing both ways, and a wrong answer would cost time, and nothing else.
pub fn is_quicker(filter: Filter, messages: Messages, digits: Digits, needed: Needed) -> Bool {
  // The powers take a step for each mark, and are slower when they're rounded. But a plain filter's
  // differences take one for each pair of marks, so with many marks, the shorter numbers soon win.
  times_longer = if needed is :one_side and filter.layout is :plain {
    min(3 + 256 / filter.marks, quick_length)
  } else {
    quick_length
  }

  filter.exact_length(messages) > times_longer * working_digits(filter, messages, digits)
}

// A flooded filter's odds begin with a run of ones, and the digits of a miss come after those. The
// run has at most two for each mark that a bit can expect.
fn working_digits(filter: Filter, messages: Messages, digits: Digits) -> Digits {
  min(digits + 2 * filter.load(messages) / filter.width(), max_digits)
}

// The chance that every section matches. Each is a plain filter with one probe.
fn sections_match(width: Count, marks: Size, sections: Count, side: Side, digits: Digits) -> Rough {
  spec exact = match_ratio(width, marks, 1)
  claim lies(side, result.ratio(), exact.repeated(sections))

  near = match_chance(width, marks, 1, side, digits)
  section = Rough.of(near, side, digits)
  whole = section.repeated(sections, side, digits)
  proof power_keeps_side(side, section.ratio(), exact, sections, whole.ratio())
  whole
}

// This takes the differences that `occupancy.match_chance` does, but of rounded shares of the
// placements, and not of their counts. Each share is rounded the opposite way to its neighbors, so
// a difference stays on the side of its first term.
fn match_chance(bits: Size, marks: Size, probes: Count, side: Side, digits: Digits) -> Chance {
  require bits >= 1, probes <= bits
  claim lies(side, result.ratio(), match_ratio(bits, marks, probes))

  // Each probe may double the error.
  wide = min(digits + probes, max_digits)
  spec scale = big.power(2, wide)
  var shares = List<Nat>()
  for fewer in 0..probes + 1 { shares.push(share_avoiding(bits, marks, fewer, side, wide)) }

  for done in 0..probes {
    // Every share stays on its side, so the first ends up on that of the exact odds.
    invariant every at, share in shares {
      stands_for(side, share.value(), scale, bits, marks, at, done)
    }

    add_probe(
      edit shares,
      bits,
      proof_only(side),
      proof_only(marks),
      proof_only(done),
      proof_only(wide),
    )
  }

  proof first_share_is_bound(side, shares[0].value(), scale, bits, marks, probes)

  // Rounding may take a ceiling above one, where no real chance is.
  total = nat(1).shl(wide).mul(power(nat(bits), probes))
  Chance.checked(shares[0], total) else Chance.one_in(1)
}

fn side_of(first: Side, fewer: Size) -> Side {
  if (first is :below) == (fewer % 2 == 0) { :below } else { :above }
}

// Whether `share / scale` is on its side of the matches for each placement, in an array that's
// shorter by `fewer`. `first` is the side for the whole array.
spec fn stands_for(
  first: Side,
  share: Int,
  scale: Int,
  bits: Int,
  marks: Int,
  fewer: Int,
  probes: Int,
) -> Bool {
  (rough, exact) = (share * bits.power(marks), matches(bits - fewer, marks, probes) * scale)
  if (first is :below) == (fewer % 2 == 0) { rough <= exact } else { exact <= rough }
}

// The share of the placements that avoid the last few bits, out of `2^digits`.
fn share_avoiding(bits: Size, marks: Size, fewer: Size, first: Side, digits: Digits) -> Nat {
  require bits >= 1, fewer <= bits
  claim stands_for(first, result.value(), big.power(2, digits), bits, marks, fewer, 0)

  side = side_of(first, fewer)
  avoided = Chance(nat(bits - fewer), nat(bits))
  once = Rough.of(avoided, side, digits)
  always = once.repeated(marks, side, digits)
  share = always.parts(side, digits)
  proof power_keeps_side(side, once.ratio(), avoided.ratio(), marks, always.ratio())
  proof occupancy.ways_total(bits - fewer, marks)
  share
}

fn add_probe(
  edit shares: List<Nat>,
  bits: Size,
  side: ProofOnly<Side>,
  marks: ProofOnly<Size>,
  done: ProofOnly<Size>,
  digits: ProofOnly<Digits>,
) {
  require 1 <= shares.size <= bits + 1
  spec scale = big.power(2, digits)
  proved require every at, share in shares {
    stands_for(side, share.value(), scale, bits, marks, at, done)
  }

  claim shares.size == old shares.size - 1
  claim every at, share in shares {
    stands_for(side, share.value(), scale, bits, marks, at, done + 1)
  }

  for fewer in 0..shares.size - 1 {
    invariant every at, share in shares {
      stands_for(
        side,
        share.value(),
        scale,
        bits,
        marks,
        at,
        if at < fewer { done + 1 } else { done },
      )
    }

    proof difference_keeps_side(
      side,
      shares[fewer].value(),
      shares[fewer + 1].value(),
      scale,
      bits,
      marks,
      fewer,
      done,
    )

    // Rounding may take a tiny difference below zero, where no real one is.
    on_one_bit = shares[fewer].checked_sub(shares[fewer + 1]) else Nat.zero()
    shares[fewer] = on_one_bit.mul(nat(bits - fewer))
  }

  _ = shares.pop()
}

proof fn difference_keeps_side(
  side: Side,
  share: Int,
  next: Int,
  scale: Int,
  bits: Int,
  marks: Int,
  fewer: Int,
  probes: Int,
) {
  require 0 <= fewer < bits, marks >= 0, probes >= 0, scale >= 1
  require stands_for(side, share, scale, bits, marks, fewer, probes),
    stands_for(side, next, scale, bits, marks, fewer + 1, probes)
  claim stands_for(
    side,
    max(share - next, 0) * (bits - fewer),
    scale,
    bits,
    marks,
    fewer,
    probes + 1,
  )

  occupancy.one_more_probe(bits - fewer, marks, probes)
  rough = max(share - next, 0) * bits.power(marks)
  exact = (matches(bits - fewer, marks, probes) - matches(bits - fewer - 1, marks, probes)) * scale

  // On both sides, multiplying by the number of bits keeps the order.
  if (side is :below) == (fewer % 2 == 0) {
    ratio.product_grows(rough, bits - fewer, exact, bits - fewer)
  } else {
    ratio.product_grows(exact, bits - fewer, rough, bits - fewer)
  }
}

proof fn first_share_is_bound(
  side: Side,
  share: Int,
  scale: Int,
  bits: Int,
  marks: Int,
  probes: Int,
) {
  require bits >= 1, marks >= 0, probes >= 0, scale >= 1, share >= 0
  require stands_for(side, share, scale, bits, marks, 0, probes)

  spec bound = Ratio { hits: share, total: scale * bits.power(probes) }
  claim lies(side, bound, match_ratio(bits, marks, probes))
  claim if side is :below { bound.is_chance() }

  power_of_sum(bits, marks, probes)
}
