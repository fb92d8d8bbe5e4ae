// The familiar formula for false matches, (1 - e^(-kn/m))^k. It's only ever shown for comparison.
import big { Integer, Nat }
import ./chance { Chance, nat, ratios }
import ./filter { Filter, Messages }
import ./ratio
import ./rotation { Schedule }

// The smallest fill is above 2^-27, so this many binary places keep all 53 bits of any.
const places = 80

// What the formula says of the end of `period`. It's the same for both layouts.
pub fn estimate(filter: Filter, schedule: Schedule, period: Size) -> Chance {
  claim result.ratio().is_uncertain()

  singles = schedule.periods.map(messages => single(filter, messages))
  proof ratio.any_stays_uncertain(schedule.live(ratios(singles), period))
  schedule.chance_at(singles, period)
}

// Only the fill is worked out as a float, since its power could underflow.
fn single(filter: Filter, messages: Messages) -> Chance {
  claim result.ratio().is_uncertain()

  fill = -(-F64(filter.marks * messages) / F64(filter.bits)).expm1()
  scaled = Integer.from_float(fill.ldexp(places)) else panic("a fill is finite")
  chance = short_of_full(scaled.magnitude)
  proof ratio.repeated_stays_uncertain(chance.ratio(), filter.marks)
  chance.repeated(filter.marks)
}

// The formula never fills a filter, but a float rounds the fill of a flooded one up to 1.
fn short_of_full(take scaled_fill: Nat) -> Chance {
  claim result.ratio().is_uncertain()

  full = nat(1).shl(places)
  if scaled_fill.compare(full) < 0 { return Chance(scaled_fill, full) }
  Chance(nat(1), full).opposite()
}
