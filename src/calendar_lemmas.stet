// Facts about counting, for the proof that a calendar adds up its openings correctly.
part of calendar

// `ms` counts from that day's midnight.
spec fn Opening.covers(self, day: Weekday, ms: Int) -> Bool {
  @day == day and @opens.minutes * ms_per_minute <= ms < @closes.minutes * ms_per_minute
}

spec fn is_within(openings: [Opening], day: Weekday, ms: Int) -> Bool {
  openings.any(opening => opening.covers(day, ms))
}

// An opening that overlaps no earlier one adds all of itself that's between `start` and `end`.
proof fn one_more_opening(
  earlier: [Opening],
  opening: Opening,
  day: Weekday,
  midnight: Int,
  start: Int,
  end: Int,
) {
  require every other in earlier { not other.overlaps(opening) }

  spec opens = midnight + opening.opens.minutes * ms_per_minute
  spec closes = midnight + opening.closes.minutes * ms_per_minute
  claim range_list(start, end).count(local => is_within(earlier + [opening], day, local - midnight))
    == range_list(start, end).count(local => is_within(earlier, day, local - midnight))
      + if opening.day == day { max(min(end, closes) - max(start, opens), 0) } else { 0 }

  count_either(
    start,
    end,
    local => is_within(earlier + [opening], day, local - midnight),
    local => is_within(earlier, day, local - midnight),
    local => opening.day == day and opens <= local < closes,
  )
  count_between(start, end, opens, closes)
}

proof fn count_between(start: Int, end: Int, low: Int, high: Int) {
  decreases end - start
  claim range_list(start, end).count(n => low <= n < high)
    == max(min(end, high) - max(start, low), 0)

  if start < end { count_between(start, end - 1, low, high) }
}

proof fn count_either(
  start: Int,
  end: Int,
  either: fn(Int) -> Bool,
  one: fn(Int) -> Bool,
  other: fn(Int) -> Bool,
) {
  decreases end - start
  require every n in start..end {
    either(n) == (one(n) or other(n)) and not (one(n) and other(n))
  }

  claim range_list(start, end).count(either)
    == range_list(start, end).count(one) + range_list(start, end).count(other)

  if start < end { count_either(start, end - 1, either, one, other) }
}

proof fn count_shifted(
  start: Int,
  end: Int,
  shift: Int,
  test: fn(Int) -> Bool,
  shifted: fn(Int) -> Bool,
) {
  decreases end - start
  require every n in start..end { test(n) == shifted(n + shift) }
  claim range_list(start, end).count(test) == range_list(start + shift, end + shift).count(shifted)

  if start < end { count_shifted(start, end - 1, shift, test, shifted) }
}
