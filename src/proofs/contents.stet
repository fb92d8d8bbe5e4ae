part of contents

proof fn last_group_adds(groups: [Group], filter: Filter) {
  require groups.size >= 1

  spec last = groups.size - 1
  claim odds_of(groups, filter) == odds_of(groups[..last], filter).either(groups[last].odds(filter))
}

// Whether `after` is `before` with some more filters, in one of its groups or in a new last one.
pub spec fn adds_filters(before: [Group], extra: Group, at: Int, after: [Group]) -> Bool {
  0 <= at <= before.size
    and after.size == max(before.size, at + 1)
    and after[at].messages == extra.messages
    and (at == before.size or before[at].messages == extra.messages)
    and after[at].filters == extra.filters + (if at < before.size { before[at].filters } else { 0 })
    and every other, group in before { other == at or after[other] == group }
}

pub proof fn filters_add(before: [Group], extra: Group, at: Int, after: [Group], filter: Filter) {
  require adds_filters(before, extra, at, after)
  decreases after.size
  claim odds_of(after, filter) == odds_of(before, filter).either(extra.odds(filter))

  last = after.size - 1
  last_group_adds(after, filter)
  if at == before.size { return }
  if at == last {
    prove after[..last] == before[..last]
    last_group_adds(before, filter)
    miss = filter.false_match_ratio(extra.messages).opposite()
    ratio.trials_add(miss, before[at].filters, extra.filters)
  } else {
    last_group_adds(before, filter)
    filters_add(before[..last], extra, at, after[..last], filter)
  }
}

proof fn order_is_ignored(a: [Group], b: [Group], filter: Filter) {
  require is_permutation(a, b)
  claim odds_of(a, filter) == odds_of(b, filter)

  ratio.any_ignores_order(a.map(group => group.odds(filter)), b.map(group => group.odds(filter)))
}

// One more group joins a bound on the chance that no filter matches.
proof fn group_keeps_side(
  groups: [Group],
  at: Int,
  filter: Filter,
  side: Side,
  before: Ratio,
  single: Ratio,
  whole: Ratio,
  after: Ratio,
) {
  require 0 <= at < groups.size
  require before.is_chance(), single.is_chance(), whole.is_chance(), after.is_chance()
  require lies(side, before, odds_of(groups[..at], filter).opposite())
  require lies(side, single, filter.false_match_ratio(groups[at].messages).opposite())
  require lies(side, whole, single.repeated(groups[at].filters))
  require lies(side, after, before.both(whole))
  claim lies(side, after, odds_of(groups[..at + 1], filter).opposite())

  exact = filter.false_match_ratio(groups[at].messages).opposite()
  rounding.power_keeps_side(side, single, exact, groups[at].filters, whole)
  rounding.both_keep_side(
    side,
    before,
    whole,
    odds_of(groups[..at], filter).opposite(),
    exact.repeated(groups[at].filters),
    after,
  )
}

proof fn more_groups_miss_less(groups: [Group], fewer: Int, filter: Filter, ceiling: Ratio) {
  require 0 <= fewer <= groups.size, ceiling.is_chance()
  require odds_of(groups[..fewer], filter).opposite().is_at_most(ceiling)
  claim odds_of(groups, filter).opposite().is_at_most(ceiling)

  each_group = groups.map(group => group.odds(filter))
  prove each_group[..fewer] == groups[..fewer].map(group => group.odds(filter))
  ratio.more_events_are_likelier(each_group, fewer)
  ratio.opposite_shrinks(odds_of(groups[..fewer], filter), odds_of(groups, filter))
}

spec fn messages_in(groups: [Group]) -> Int {
  claim result >= 0

  last = groups.last() else return 0
  messages_in(groups[..groups.size - 1]) + last.messages * last.filters
}

// Whether it's the chance that a given bit stays clear through this many marks.
spec fn is_clear_after(chance: Ratio, bits: Int, marks: Int) -> Bool {
  chance.hits * bits.power(marks) == chance.total * (bits - 1).power(marks)
}

proof fn one_mark_misses(filter: Filter, group: Group) {
  require filter.marks == 1
  claim is_clear_after(group.odds(filter).opposite(), filter.bits, group.messages * group.filters)

  (bits, messages, filters) = (filter.bits, group.messages, group.filters)
  occupancy.one_more_probe(bits, messages, 0)
  occupancy.ways_total(bits, messages)
  occupancy.ways_total(bits - 1, messages)
  prove filter.false_match_ratio(messages) == occupancy.match_ratio(bits, messages, 1)

  // The lookup may land on any bit, and misses if every message avoided that one.
  prove filter.false_match_ratio(messages).opposite()
    == Ratio { hits: bits * (bits - 1).power(messages), total: bits * bits.power(messages) }
  power_of_product(bits, (bits - 1).power(messages), filters)
  power_of_product(bits, bits.power(messages), filters)
  power_of_power(bits - 1, messages, filters)
}

proof fn clear_through_both(a: Ratio, b: Ratio, bits: Int, first: Int, second: Int) {
  require first >= 0, second >= 0, is_clear_after(a, bits, first), is_clear_after(b, bits, second)
  claim is_clear_after(a.both(b), bits, first + second)

  power_of_sum(bits, first, second)
  power_of_sum(bits - 1, first, second)
}

proof fn one_mark_counts_messages(groups: [Group], filter: Filter) {
  require filter.marks == 1
  decreases groups.size
  claim is_clear_after(odds_of(groups, filter).opposite(), filter.bits, messages_in(groups))

  if groups.last() is some(last) {
    earlier = groups[..groups.size - 1]
    one_mark_counts_messages(earlier, filter)
    one_mark_misses(filter, last)
    clear_through_both(
      odds_of(earlier, filter).opposite(),
      last.odds(filter).opposite(),
      filter.bits,
      messages_in(earlier),
      last.messages * last.filters,
    )
  }
}

proof fn one_mark_ties(a: [Group], b: [Group], filter: Filter) {
  require filter.marks == 1, messages_in(a) == messages_in(b)
  claim odds_of(a, filter).is_at_most(odds_of(b, filter))

  one_mark_counts_messages(a, filter)
  one_mark_counts_messages(b, filter)
  clear = ratio.one_in(filter.bits).opposite().repeated(messages_in(a))
  ratio.order_is_transitive(odds_of(b, filter).opposite(), clear, odds_of(a, filter).opposite())
}
