// Guesses at a schedule's fullest moment, before there's a filter to work it out for. A bad guess
// costs time, and nothing else.
import ./chance { Chance }
import ./rotation { Schedule }

// At this many binary places, a filter with 1% fewer messages than the fullest already has under
// 1e-30 of its weight. A stricter target would change little, and add to the error of the power.
const max_zeros = 10_000

pub fn fullest_position(schedule: Schedule, target: Chance) -> Size {
  claim result < schedule.periods.size

  // The best filter is about half full. Its odds then go as a power of its messages, which is the
  // natural logarithm of the odds against a match. That's about 7/10 of their leading zeros.
  power = 1 + min(target.leading_zeros() + schedule.generations.bit_width(), max_zeros) * 7 / 10
  most = schedule.periods.max() else panic("a schedule has a period")
  weights = schedule.periods.map(messages => (F64(messages) / F64(max(most, 1))).powi(power))
  totals = schedule.join_filters(weights, (newer, older) => newer + older)
  totals.find_max_by(total => total) else panic("a schedule has a period")
}
