// The familiar formula for false matches, (1 - e^(-kn/m))^k. It's only ever shown for comparison.
import big { Integer, Nat }
import ./chance { Chance, any_of, nat, ratios }
import ./filter { Filter, Messages }
import ./ratio { any_ratio }
import ./rotation { Schedule }

// The smallest fill is above 2^-27, so this many binary places keep all 53 bits of any.
const places = 80

// What the formula says of the end of the period at `position`. It's the same for both layouts.
pub fn estimate(filter: Filter, schedule: Schedule, position: Size) -> Chance {
  claim result.ratio().is_uncertain()

  by_period = schedule.periods.map(messages => for_one_filter(filter, messages))
  chance_at(schedule, by_period, position)
}

// The chance that any filter matches at the end of the period at `position`, given the chance for a
// filter that holds each period's messages.
fn chance_at(schedule: Schedule, by_period: [Chance], position: Size) -> Chance {
  require by_period.size == schedule.periods.size

  spec each_filter = range_list(0, schedule.generations)
    .map(age => by_period[schedule.source(position, age)].ratio())
  claim result.ratio() == any_ratio(each_filter)
  claim if every chance in by_period { chance.ratio().is_uncertain() } {
    result.ratio().is_uncertain()
  }

  live = List.filled_by(schedule.generations, age => by_period[schedule.source(position, age)])
  prove ratios(live) == each_filter
  proof if every chance in by_period { chance.ratio().is_uncertain() } {
    ratio.any_stays_uncertain(each_filter)
  }

  any_of(live)
}

// Only the fill is worked out as a float, since its power could underflow.
fn for_one_filter(filter: Filter, messages: Messages) -> Chance {
  claim result.ratio().is_uncertain()

  fill = -(-F64(filter.marks * messages) / F64(filter.bits)).expm1()
  scaled = Integer.from_float(fill.ldexp(places)) else panic("a fill is finite")
  chance = short_of_full(scaled.magnitude)
  proof ratio.repeated_stays_uncertain(chance.ratio(), filter.marks)
  chance.repeated(filter.marks)
}

// The formula never fills a filter, but a float rounds the fill of a flooded one up to 1.
fn short_of_full(take scaled_fill: Nat) -> Chance {
  claim result.ratio().is_uncertain()

  full = nat(1).shl(places)
  if scaled_fill.compare(full) < 0 { return Chance(scaled_fill, full) }
  Chance(nat(1), full).opposite()
}
