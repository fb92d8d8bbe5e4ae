// A close floor under one filter's exact odds, in short numbers, however many messages it holds.
import big { Nat }
import ./chance { Chance, nat, power }
import ./filter { Filter, Messages }
import ./occupancy { match_ratio, matches }
import ./rounding { Side }

// More binary `places` bring the floor closer.
pub fn under_false_match(filter: Filter, messages: Messages, places: Size) -> Chance {
  claim result.ratio().is_at_most(filter.false_match_ratio(messages))

  match filter.layout {
    :plain => under_match(filter.bits, messages * filter.marks, filter.marks, places)
    :sectioned => {
      section = under_match(filter.bits / filter.marks, messages, 1, places)
      rounding.repeated(section, filter.marks, :below, places)
    }
  }
}

// This takes the differences that `occupancy.match_chance` does, but of rounded shares of the
// placements, and not of their counts. Each share is rounded the opposite way to its neighbors, so
// a difference stays on the side of its first term.
fn under_match(bits: Size, marks: Size, probes: Size, places: Size) -> Chance {
  require bits >= 1, probes <= bits
  claim result.ratio().is_at_most(match_ratio(bits, marks, probes))

  // Each probe may double the error.
  wide = places + probes
  var shares = List<Nat>()
  for fewer in 0..probes + 1 {
    avoided = rounding.repeated(Chance(nat(bits - fewer), nat(bits)), marks, side_of(fewer), wide)
    shares.push(rounding.round(avoided, side_of(fewer), wide).hits)
  }

  for _ in 0..probes { add_probe(edit shares, bits) }

  Chance(shares[0], nat(1).shl(wide).mul(power(nat(bits), probes)))
}

fn side_of(fewer: Size) -> Side {
  if fewer % 2 == 0 { :below } else { :above }
}

fn add_probe(edit shares: List<Nat>, bits: Size) {
  require 1 <= shares.size <= bits + 1

  for fewer in 0..shares.size - 1 {
    // Rounding may take a tiny difference below zero, where no real one is.
    on_one_bit = shares[fewer].checked_sub(shares[fewer + 1]) else Nat.zero()
    shares[fewer] = on_one_bit.mul(nat(bits - fewer))
  }

  _ = shares.pop()
}
