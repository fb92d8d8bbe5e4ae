// What the filters of a rotation hold at one moment, and the odds that this gives. It doesn't
// matter which filter holds which count, so equal counts are worked out together.
part proofs/contents

import big { Nat }
import ./chance { Chance, any_of, nat, ratios }
import ./family { Family }
import ./filter { Filter, Messages, max_count }
import ./occupancy
import ./ratio { Ratio, any_ratio }
import ./rounding { Digits, Rough, Side, lies, max_digits }
import ./cache { OddsCache }

// Some filters that each hold this many messages.
pub data Group { messages: Messages, filters: Size }

// The chance that one of the group's filters matches a new message.
pub spec fn Group.odds(self, filter: Filter) -> Ratio {
  claim result.is_chance()

  filter.false_match_ratio(@messages).opposite().repeated(@filters).opposite()
}

pub spec fn odds_of(groups: [Group], filter: Filter) -> Ratio {
  claim result.is_chance()

  any_ratio(groups.map(group => group.odds(filter)))
}

// There's one group for each number of messages, and the fullest comes first. `filters` counts
// those of all the groups.
pub type Contents { pub readonly groups: List<Group>, filters: Size }
  claim @groups.size >= 1

pub Contents is Equal

pub spec fn Contents.odds(self, filter: Filter) -> Ratio {
  claim result.is_chance()

  odds_of(@groups, filter)
}

pub fn Contents.new(groups: [Group]) -> Contents {
  require 1 <= groups.size <= max_count
  proved require every group in groups { group.filters <= max_count }
  claim every filter: Filter { result.odds(filter) == odds_of(groups, filter) }

  sorted = groups.sorted_by(group => -group.messages)
  var merged = List<Group>()
  for at, group in sorted {
    invariant every filter: Filter { odds_of(merged, filter) == odds_of(sorted[..at], filter) }
    invariant every made in merged { made.filters <= at * max_count }

    spec before = merged
    if edit merged.last() is some(last) and last.messages == group.messages {
      last.filters += group.filters
    } else {
      merged.push(group)
    }

    prove every filter: Filter { odds_of(merged, filter) == odds_of(sorted[..at + 1], filter) } by {
      filters_add(before, group, merged.size - 1, merged, filter)
      last_group_adds(sorted[..at + 1], filter)
    }
  }

  prove every filter: Filter { odds_of(sorted, filter) == odds_of(groups, filter) } by {
    order_is_ignored(sorted, groups, filter)
  }

  Contents { groups: merged, filters: groups.sum(group => group.filters) }
}

// The exact chance that a new message looks like a duplicate.
pub fn Contents.exact_odds(self, cache: OddsCache) -> Chance {
  claim result.ratio() == @odds(cache.filter)

  each_group =
    @groups.map(group => cache.exact(group.messages).opposite().repeated(group.filters).opposite())
  prove ratios(each_group) == @groups.map(group => group.odds(cache.filter))
  any_of(each_group)
}

// The chance that no filter matches, on one side of the exact one.
fn Contents.miss(self, edit cache: OddsCache, side: Side, digits: Digits) -> Rough {
  claim cache.filter == old cache.filter
  claim lies(side, result.ratio(), @odds(cache.filter).opposite())

  var miss = Rough.certain()
  for at, group in @groups {
    // Rounding always the same way keeps the product on its side.
    invariant @misses_up_to(at, cache.filter, side, miss)

    single = cache.miss(group.messages, side, digits)
    miss = @with_group(at, miss, single, side, digits)
  }

  miss
}

// Adds a group to a bound on the misses of those before it, given a bound for one of its filters.
fn Contents.with_group(
  self,
  at: Size,
  before: Rough,
  single: Rough,
  side: Side,
  digits: Digits,
) -> Rough {
  require at < @groups.size
  claim every filter: Filter {
    if @misses_up_to(at, filter, side, before)
        and lies(side, single.ratio(), filter.false_match_ratio(@groups[at].messages).opposite()) {
      @misses_up_to(at + 1, filter, side, result)
    }
  }

  whole = single.repeated(@groups[at].filters, side, digits)
  after = before.both(whole, side, digits)
  prove every filter: Filter {
    if @misses_up_to(at, filter, side, before)
        and lies(side, single.ratio(), filter.false_match_ratio(@groups[at].messages).opposite()) {
      @misses_up_to(at + 1, filter, side, after)
    }
  } by {
    group_keeps_side(self, at, filter, side, before, single, whole, after)
  }

  after
}

// Whether the exact odds meet the target. It seldom has to work them out.
pub fn Contents.meets(self, filter: Filter, target: Chance) -> Bool {
  claim result == @odds(filter).is_at_most(target.ratio())

  // Rounding has to stay far below the target. Too few digits would cost time, and nothing else.
  digits = target.total.bit_length() + rounding.spare_digits

  // Most filters that a search tries are turned away by the first bound.
  var cache = OddsCache(filter, :one_side)
  needed = target.opposite()
  spec exact = @odds(filter).opposite()

  (least, ceiling) = (Rough.of(needed, :below, digits), @miss(edit cache, :above, digits))
  proof ratio.order_widens(least.ratio(), needed.ratio(), exact, ceiling.ratio())
  if not least.is_at_most(ceiling) { return false }

  (enough, floor) = (Rough.of(needed, :above, digits), @miss(edit cache, :below, digits))
  proof ratio.order_widens(needed.ratio(), enough.ratio(), floor.ratio(), exact)
  if enough.is_at_most(floor) { return true }

  @exact_odds(cache).is_at_most(target)
}

// Whether a floor under the odds of the whole family is above the target.
pub fn Contents.rules_out(self, family: Family, target: Chance) -> Bool {
  claim if result {
    every filter: Filter {
      if family.has(filter) { not @odds(filter).is_at_most(target.ratio()) }
    }
  }

  // A floor only has to come close, so it needn't be as long as the target.
  needed = target.opposite()
  digits = max(target.leading_zeros(), needed.leading_zeros()) + rounding.spare_digits
  least = Rough.of(needed, :below, digits)
  var miss = Rough.certain()
  for at, group in @groups {
    invariant every filter: Filter {
      if family.has(filter) { @misses_up_to(at, filter, :above, miss) }
    }

    single = family.most_miss(group.messages, digits)
    miss = @with_group(at, miss, single, :above, digits)

    // The other filters can only add to the odds.
    if not least.is_at_most(miss) {
      prove every filter: Filter {
        if family.has(filter) { not @odds(filter).is_at_most(target.ratio()) }
      } by {
        some_groups_decide(self, at + 1, filter, miss, least, target)
      }

      return true
    }

    // Most floors are so low that it wouldn't help if every filter were as full as the first.
    if at == 0 and least.is_at_most(single.repeated(@filters, :above, digits)) { return false }
  }

  false
}

// Whether the exact odds are at most those of `other`. It seldom has to work them out.
pub fn Contents.is_no_worse(self, other: Contents, edit cache: OddsCache) -> Bool {
  claim cache.filter == old cache.filter
  claim result == @odds(cache.filter).is_at_most(other.odds(cache.filter))

  // Bounds can't tell equal odds apart. With one mark, it doesn't matter where a message is held.
  filter = cache.filter
  if self == other { return true }
  if filter.marks == 1 and @messages() == other.messages() {
    proof one_mark_ties(@groups, other.groups, filter)
    return true
  }

  most = max(@groups[0].messages, other.groups[0].messages)
  var digits = digits_for(filter, most)
  loop {
    decreases max_digits - digits

    spec (exact, other_exact) = (@odds(filter).opposite(), other.odds(filter).opposite())
    (floor, other_ceiling) =
      (@miss(edit cache, :below, digits), other.miss(edit cache, :above, digits))
    proof ratio.order_widens(other_exact, other_ceiling.ratio(), floor.ratio(), exact)
    if other_ceiling.is_at_most(floor) { return true }

    (ceiling, other_floor) =
      (@miss(edit cache, :above, digits), other.miss(edit cache, :below, digits))
    proof ratio.order_widens(other_floor.ratio(), other_exact, exact, ceiling.ratio())
    if not other_floor.is_at_most(ceiling) { return false }

    if digits >= min(filter.exact_length(most), max_digits / 4) { break }
    digits *= 4
  }

  @exact_odds(cache).is_at_most(other.exact_odds(cache))
}

// The number of messages in all the filters.
fn Contents.messages(self) -> Nat {
  claim result.value() == messages_in(@groups)

  var total = Nat.zero()
  for group in @groups {
    total = total.add(nat(group.messages).mul(nat(group.filters)))
  }

  total
}

// Enough digits for a miss to reach well past the first digit of the odds, if the fullest filter
// has this many messages. Too few would cost time, and nothing else.
pub fn digits_for(filter: Filter, messages: Messages) -> Digits {
  claim result >= 1

  filter.leading_zeros(messages) + rounding.spare_digits
}
