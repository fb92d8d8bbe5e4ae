// The arithmetic of chances, on unbounded integers, for use in claims. Nothing here is built.

pub spec data Ratio { hits: Int, total: Int }

pub spec fn Ratio.is_chance(self) -> Bool { 0 <= @hits <= @total and @total > 0 }

pub spec fn Ratio.is_uncertain(self) -> Bool { 0 <= @hits < @total }

pub spec fn Ratio.is_at_most(self, other: Ratio) -> Bool {
  @hits * other.total <= other.hits * @total
}

pub spec fn Ratio.opposite(self) -> Ratio {
  claim if @is_chance() { result.is_chance() }

  Ratio { hits: @total - @hits, total: @total }
}

pub spec fn Ratio.both(self, other: Ratio) -> Ratio {
  claim if @is_chance() and other.is_chance() { result.is_chance() }

  Ratio { hits: @hits * other.hits, total: @total * other.total }
}

pub spec fn Ratio.either(self, other: Ratio) -> Ratio {
  claim if @is_chance() and other.is_chance() { result.is_chance() }

  @opposite().both(other.opposite()).opposite()
}

pub spec fn Ratio.repeated(self, trials: Int) -> Ratio {
  claim if @is_chance() { result.is_chance() } by {
    if @is_chance() { power_grows_with_base(@hits, @total, trials) }
  }

  Ratio { hits: @hits.power(trials), total: @total.power(trials) }
}

pub spec fn one_in(outcomes: Int) -> Ratio { Ratio { hits: 1, total: outcomes } }

// The chance that at least one of some independent events happens.
pub spec fn any_ratio(ratios: [Ratio]) -> Ratio {
  claim if every ratio in ratios { ratio.is_chance() } { result.is_chance() }

  last = ratios.last() else return Ratio { hits: 0, total: 1 }
  any_ratio(ratios[..ratios.size - 1]).either(last)
}

pub proof fn any_of_joined(a: [Ratio], b: [Ratio]) {
  decreases b.size
  claim any_ratio(a + b) == any_ratio(a).either(any_ratio(b))

  if b.size > 0 {
    any_of_joined(a, b[..b.size - 1])
    prove (a + b)[..a.size + b.size - 1] == a + b[..b.size - 1]
  }
}

pub proof fn any_of_equals(ratios: [Ratio], chance: Ratio) {
  require every ratio in ratios { ratio == chance }
  decreases ratios.size
  claim any_ratio(ratios) == chance.opposite().repeated(ratios.size).opposite()

  if ratios.size > 0 { any_of_equals(ratios[..ratios.size - 1], chance) }
}

pub proof fn any_ignores_order(a: [Ratio], b: [Ratio]) {
  require is_permutation(a, b)
  decreases a.size
  claim any_ratio(a) == any_ratio(b)

  if a.last() is some(last) {
    if b.find(last) is some(at) {
      any_ignores_order(a[..a.size - 1], b.without(at))
      any_without(b, at)
    }
  }
}

proof fn any_without(ratios: [Ratio], at: Int) {
  require 0 <= at < ratios.size
  claim any_ratio(ratios) == any_ratio(ratios.without(at)).either(ratios[at])

  prove ratios == ratios[..at + 1] + ratios[at + 1..]
  prove ratios.without(at) == ratios[..at] + ratios[at + 1..]

  any_of_joined(ratios[..at + 1], ratios[at + 1..])
  any_of_joined(ratios[..at], ratios[at + 1..])
}

pub proof fn order_is_transitive(a: Ratio, b: Ratio, c: Ratio) {
  require a.is_chance(), b.is_chance(), c.is_chance(), a.is_at_most(b), b.is_at_most(c)
  claim a.is_at_most(c)
}

// Two chances keep their order when they're moved apart.
pub proof fn order_widens(lower: Ratio, low: Ratio, high: Ratio, higher: Ratio) {
  require lower.is_chance(), low.is_chance(), high.is_chance(), higher.is_chance()
  require lower.is_at_most(low), high.is_at_most(higher)
  claim if low.is_at_most(high) { lower.is_at_most(higher) }
}

pub proof fn both_grows(a: Ratio, b: Ratio, high_a: Ratio, high_b: Ratio) {
  require a.is_chance(), b.is_chance(), high_a.is_chance(), high_b.is_chance()
  require a.is_at_most(high_a), b.is_at_most(high_b)
  claim a.both(b).is_at_most(high_a.both(high_b))
}

pub proof fn product_grows(a: Int, b: Int, high_a: Int, high_b: Int) {
  require 0 <= a <= high_a, 0 <= b <= high_b
  claim a * b <= high_a * high_b
}

pub proof fn opposite_shrinks(low: Ratio, high: Ratio) {
  require low.is_at_most(high)
  claim high.opposite().is_at_most(low.opposite())
}

pub proof fn either_grows(a: Ratio, b: Ratio, high_a: Ratio, high_b: Ratio) {
  require a.is_chance(), b.is_chance(), high_a.is_chance(), high_b.is_chance()
  require a.is_at_most(high_a), b.is_at_most(high_b)
  claim a.either(b).is_at_most(high_a.either(high_b))

  opposite_shrinks(a, high_a)
  both_grows(high_a.opposite(), high_b.opposite(), a.opposite(), b.opposite())
}

pub proof fn any_grows(low: [Ratio], high: [Ratio]) {
  require low.size == high.size
  require every i in 0..low.size {
    low[i].is_chance() and high[i].is_chance() and low[i].is_at_most(high[i])
  }

  decreases low.size
  claim any_ratio(low).is_at_most(any_ratio(high))

  if low.size > 0 {
    last = low.size - 1
    any_grows(low[..last], high[..last])
    either_grows(any_ratio(low[..last]), low[last], any_ratio(high[..last]), high[last])
  }
}

pub proof fn more_events_are_likelier(ratios: [Ratio], fewer: Int) {
  require 0 <= fewer <= ratios.size, every ratio in ratios { ratio.is_chance() }
  claim any_ratio(ratios[..fewer]).is_at_most(any_ratio(ratios))

  any_of_joined(ratios[..fewer], ratios[fewer..])
  some_of = any_ratio(ratios[..fewer])
  either_grows(some_of, Ratio { hits: 0, total: 1 }, some_of, any_ratio(ratios[fewer..]))
}

pub proof fn repeated_grows(low: Ratio, high: Ratio, trials: Int) {
  require low.is_chance(), high.is_chance(), low.is_at_most(high)
  claim low.repeated(trials).is_at_most(high.repeated(trials))

  power_grows_with_base(low.hits * high.total, high.hits * low.total, trials)
  power_of_product(low.hits, high.total, trials)
}

pub proof fn trials_add(chance: Ratio, first: Int, second: Int) {
  require first >= 0, second >= 0
  claim chance.repeated(first + second) == chance.repeated(first).both(chance.repeated(second))

  power_of_sum(chance.hits, first, second)
  power_of_sum(chance.total, first, second)
}

// A less likely event, which has to happen more often, is less likely still.
pub proof fn trials_lower_odds(low: Ratio, more: Int, high: Ratio, fewer: Int) {
  require low.is_chance(), high.is_chance(), low.is_at_most(high), 0 <= fewer <= more
  claim low.repeated(more).is_at_most(high.repeated(fewer))

  trials_add(low, fewer, more - fewer)
  repeated_grows(low, high, fewer)
}

pub proof fn repeated_stays_uncertain(chance: Ratio, trials: Int) {
  require chance.is_uncertain(), trials >= 1
  claim chance.repeated(trials).is_uncertain()
}

pub proof fn any_stays_uncertain(ratios: [Ratio]) {
  require every ratio in ratios { ratio.is_uncertain() }
  decreases ratios.size
  claim any_ratio(ratios).is_uncertain()

  if ratios.size > 0 { any_stays_uncertain(ratios[..ratios.size - 1]) }
}
