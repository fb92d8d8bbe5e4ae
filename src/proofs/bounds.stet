part of bounds

// Whether each is on one side of the chance that no filter matches at the end of its period.
spec fn are_misses(schedule: Schedule, misses: [Rough], side: Side, filter: Filter) -> Bool {
  misses.size == schedule.periods.size and every position, miss in misses {
    lies(side, miss.ratio(), schedule.odds_at(filter, position).opposite())
  }
}

spec fn exact_miss(schedule: Schedule, filter: Filter, filters: Count, position: Size) -> Ratio {
  claim result.is_chance()

  schedule.keeping(filters).odds_at(filter, position).opposite()
}

// Whether `miss` is on its side of the chance that none of the newest `filters` matches.
fn is_miss(
  schedule: Schedule,
  filter: Filter,
  side: Side,
  miss: Rough,
  filters: Count,
  position: Size,
) -> ProofOnly<Bool> {
  proof_only(lies(side, miss.ratio(), exact_miss(schedule, filter, filters, position)))
}

proof fn misses_join(
  schedule: Schedule,
  filter: Filter,
  side: Side,
  newer: Rough,
  split: Count,
  older: Rough,
  rest: Count,
  joined: Rough,
  position: Size,
) {
  spec newer_exact = exact_miss(schedule, filter, split, position)
  spec older_exact = exact_miss(schedule, filter, rest, schedule.source(position, split))

  require split + rest <= max_count
  require lies(side, newer.ratio(), newer_exact), lies(side, older.ratio(), older_exact)
  require lies(side, joined.ratio(), newer.ratio().both(older.ratio()))

  claim lies(side, joined.ratio(), exact_miss(schedule, filter, split + rest, position))

  generations_split(schedule.keeping(split + rest), filter, position, split)
  rounding.both_keep_side(
    side,
    newer.ratio(),
    older.ratio(),
    newer_exact,
    older_exact,
    joined.ratio(),
  )
}

// This is what `join_filters` asks of its caller.
proof fn every_join_keeps_side(schedule: Schedule, filter: Filter, side: Side, digits: Digits) {
  claim every newer: Rough, older: Rough, split: Count, rest: Count, position: Size {
    if newer.both(older, side, digits) returns joined {
      if split + rest <= max_count
          and is_miss(schedule, filter, side, newer, split, position)
          and is_miss(schedule, filter, side, older, rest, schedule.source(position, split)) {
        is_miss(schedule, filter, side, joined, split + rest, position)
      }
    }
  } by {
    misses_join(
      schedule,
      filter,
      side,
      newer,
      split,
      older,
      rest,
      newer.both(older, side, digits),
      position,
    )
  }
}
