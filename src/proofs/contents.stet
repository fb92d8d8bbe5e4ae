part of contents

proof fn last_group_adds(groups: [Group], filter: Filter) {
  require groups.size >= 1

  spec last = groups.size - 1
  claim odds_of(groups, filter) == odds_of(groups[..last], filter).either(groups[last].odds(filter))
}

// Whether `after` is `before` with some more filters, in one of its groups or in a new last one.
pub spec fn adds_filters(before: [Group], extra: Group, at: Int, after: [Group]) -> Bool {
  0 <= at <= before.size
    and after.size == max(before.size, at + 1)
    and after[at].messages == extra.messages
    and (at == before.size or before[at].messages == extra.messages)
    and after[at].filters == extra.filters + (if at < before.size { before[at].filters } else { 0 })
    and every other, group in before { other == at or after[other] == group }
}

pub proof fn filters_add(before: [Group], extra: Group, at: Int, after: [Group], filter: Filter) {
  require adds_filters(before, extra, at, after)
  decreases after.size
  claim odds_of(after, filter) == odds_of(before, filter).either(extra.odds(filter))

  last = after.size - 1
  last_group_adds(after, filter)
  if at == before.size { return }
  if at == last {
    prove after[..last] == before[..last]
    last_group_adds(before, filter)
    miss = filter.false_match_ratio(extra.messages).opposite()
    ratio.trials_add(miss, before[at].filters, extra.filters)
  } else {
    last_group_adds(before, filter)
    filters_add(before[..last], extra, at, after[..last], filter)
  }
}

proof fn order_is_ignored(a: [Group], b: [Group], filter: Filter) {
  require is_permutation(a, b)
  claim odds_of(a, filter) == odds_of(b, filter)

  ratio.any_ignores_order(a.map(group => group.odds(filter)), b.map(group => group.odds(filter)))
}

// Whether `miss` is on one side of the chance that no filter in the groups before `end` matches.
spec fn Contents.misses_up_to(self, end: Int, filter: Filter, side: Side, miss: Rough) -> Bool {
  0 <= end <= @groups.size and lies(side, miss.ratio(), odds_of(@groups[..end], filter).opposite())
}

proof fn group_keeps_side(
  held: Contents,
  at: Int,
  filter: Filter,
  side: Side,
  before: Rough,
  single: Rough,
  whole: Rough,
  after: Rough,
) {
  require 0 <= at < held.groups.size

  spec group = held.groups[at]
  spec exact = filter.false_match_ratio(group.messages).opposite()

  require held.misses_up_to(at, filter, side, before), lies(side, single.ratio(), exact)
  require lies(side, whole.ratio(), single.ratio().repeated(group.filters))
  require lies(side, after.ratio(), before.ratio().both(whole.ratio()))

  claim held.misses_up_to(at + 1, filter, side, after)

  rounding.power_keeps_side(side, single.ratio(), exact, group.filters, whole.ratio())
  rounding.both_keep_side(
    side,
    before.ratio(),
    whole.ratio(),
    odds_of(held.groups[..at], filter).opposite(),
    exact.repeated(group.filters),
    after.ratio(),
  )
}

// If the groups before `end` already miss too seldom for the target, then so do they all.
proof fn some_groups_decide(
  held: Contents,
  end: Int,
  filter: Filter,
  ceiling: Rough,
  least: Rough,
  target: Chance,
) {
  require held.misses_up_to(end, filter, :above, ceiling)
  require least.ratio().is_at_most(target.ratio().opposite())
  require not least.ratio().is_at_most(ceiling.ratio())
  claim not held.odds(filter).is_at_most(target.ratio())

  some_odds = odds_of(held.groups[..end], filter)
  each_group = held.groups.map(group => group.odds(filter))
  prove each_group[..end] == held.groups[..end].map(group => group.odds(filter))
  ratio.more_events_are_likelier(each_group, end)
  ratio.order_widens(
    least.ratio(),
    target.ratio().opposite(),
    some_odds.opposite(),
    ceiling.ratio(),
  )
}

spec fn messages_in(groups: [Group]) -> Int {
  claim result >= 0

  last = groups.last() else return 0
  messages_in(groups[..groups.size - 1]) + last.messages * last.filters
}

// Whether it's the chance that a given bit stays clear through this many marks.
spec fn is_clear_after(chance: Ratio, bits: Int, marks: Int) -> Bool {
  chance.hits * bits.power(marks) == chance.total * (bits - 1).power(marks)
}

proof fn one_mark_misses(filter: Filter, group: Group) {
  require filter.marks == 1
  claim is_clear_after(group.odds(filter).opposite(), filter.bits, group.messages * group.filters)

  (bits, messages, filters) = (filter.bits, group.messages, group.filters)
  occupancy.one_more_probe(bits, messages, 0)
  occupancy.ways_total(bits, messages)
  prove filter.false_match_ratio(messages) == occupancy.match_ratio(bits, messages, 1)

  // The lookup may land on any bit, and misses if every message avoided that one.
  prove filter.false_match_ratio(messages).opposite()
    == Ratio { hits: bits * (bits - 1).power(messages), total: bits * bits.power(messages) }
  power_of_product(bits, (bits - 1).power(messages), filters)
  power_of_product(bits, bits.power(messages), filters)
  power_of_power(bits - 1, messages, filters)
}

proof fn clear_through_both(a: Ratio, b: Ratio, bits: Int, first: Int, second: Int) {
  require first >= 0, second >= 0, is_clear_after(a, bits, first), is_clear_after(b, bits, second)
  claim is_clear_after(a.both(b), bits, first + second)

  power_of_sum(bits, first, second)
  power_of_sum(bits - 1, first, second)
}

proof fn one_mark_counts_messages(groups: [Group], filter: Filter) {
  require filter.marks == 1
  decreases groups.size
  claim is_clear_after(odds_of(groups, filter).opposite(), filter.bits, messages_in(groups))

  if groups.last() is some(last) {
    earlier = groups[..groups.size - 1]
    one_mark_counts_messages(earlier, filter)
    one_mark_misses(filter, last)
    clear_through_both(
      odds_of(earlier, filter).opposite(),
      last.odds(filter).opposite(),
      filter.bits,
      messages_in(earlier),
      last.messages * last.filters,
    )
  }
}

proof fn one_mark_ties(a: [Group], b: [Group], filter: Filter) {
  require filter.marks == 1, messages_in(a) == messages_in(b)
  claim odds_of(a, filter).is_at_most(odds_of(b, filter))

  // Both miss just as often as one bit stays clear through all the messages.
  one_mark_counts_messages(a, filter)
  one_mark_counts_messages(b, filter)
  clear = ratio.one_in(filter.bits).opposite().repeated(messages_in(a))
  ratio.order_is_transitive(odds_of(b, filter).opposite(), clear, odds_of(a, filter).opposite())
}
