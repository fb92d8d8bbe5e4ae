// The familiar formula for false matches, (1 - e^(-kn/m))^k. It's only ever shown for comparison.
import big { Integer }
import ./chance { Chance, nat }
import ./filter { Filter, Messages }
import ./rotation { Schedule }

// The smallest fill is above 2^-27, so this many binary places keep all 53 bits of any.
const places = 80

// What the formula says of the end of `period`. It's the same for both layouts.
pub fn estimate(filter: Filter, schedule: Schedule, period: Size) -> Chance {
  schedule.chance_at(schedule.periods.map(messages => single(filter, messages)), period)
}

// Only the fill is worked out as a float, since its power could underflow.
fn single(filter: Filter, messages: Messages) -> Chance {
  fill = -(-F64(filter.marks * messages) / F64(filter.bits)).expm1()
  scaled = Integer.from_float(fill.ldexp(places)) else panic("a fill is finite")
  chance = Chance.checked(scaled.magnitude, nat(1).shl(places)) else panic("a fill is at most 1")
  chance.repeated(filter.marks)
}
