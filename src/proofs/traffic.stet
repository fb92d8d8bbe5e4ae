part of traffic

pub proof fn windows_join(traffic: Traffic, later: Int, earlier: Int, last: Int) {
  require later >= 0, earlier >= 0
  decreases earlier
  claim traffic.window(later + earlier, last)
    == traffic.window(later, last) + traffic.window(earlier, last - later)

  if earlier > 0 { windows_join(traffic, later, earlier - 1, last) }
}

pub proof fn windows_repeat(traffic: Traffic, length: Int, last: Int, rounds: Int) {
  decreases length
  claim traffic.window(length, last + rounds * traffic.steps.size) == traffic.window(length, last)

  if length > 0 { windows_repeat(traffic, length - 1, last, rounds) }
}

pub proof fn windows_wrap(traffic: Traffic, length: Int, last: Int, back: Int) {
  spec size = traffic.steps.size
  claim traffic.window(length, last.floor_mod(size) - back) == traffic.window(length, last - back)

  windows_repeat(traffic, length, last.floor_mod(size) - back, last.floor_div(size))
}

proof fn rounds_add_up(traffic: Traffic, rounds: Int, rest: Int, last: Int) {
  require rounds >= 0, rest >= 0
  decreases rounds

  spec size = traffic.steps.size
  claim traffic.window(rounds * size + rest, last)
    == rounds * traffic.window(size, last) + traffic.window(rest, last)

  if rounds > 0 {
    rounds_add_up(traffic, rounds - 1, rest, last)
    windows_repeat(traffic, (rounds - 1) * size + rest, last, -1)
  }
}

proof fn windows_fit(traffic: Traffic, length: Count, last: Int) {
  require can_count(traffic.steps, length)
  claim traffic.window(length, last) <= max_count

  window_is_at_most(traffic, length, last, max_count / length)
}

proof fn window_is_at_most(traffic: Traffic, length: Int, last: Int, most: Int) {
  require length >= 0, every messages in traffic.steps { messages <= most }
  decreases length
  claim traffic.window(length, last) <= length * most

  if length > 0 { window_is_at_most(traffic, length - 1, last, most) }
}

proof fn window_slides(traffic: Traffic, length: Int, last: Int) {
  require length >= 0
  claim traffic.window(length, last)
    == traffic.window(length, last - 1) + traffic.at(last) - traffic.at(last - length)
}

proof fn window_is_inside(traffic: Traffic, length: Int, back: Int, whole: Int, last: Int) {
  require length >= 0, back >= 0, back + length <= whole
  claim traffic.window(length, last - back) <= traffic.window(whole, last)
}
