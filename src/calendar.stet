// Business hours, and how much of a stretch of time falls within them.
part calendar_lemmas

import json { Json }
import time
import tzdata
import zone { Zone }

pub const ms_per_minute = 60_000
const minutes_per_day = 24 * 60
const ms_per_day = minutes_per_day * ms_per_minute

pub type Weekday = monday | tuesday | wednesday | thursday | friday | saturday | sunday

// A time of day, from "00:00" to "24:00".
pub data WallTime { minutes: Int } where 0 <= minutes <= minutes_per_day

pub WallTime is Shown {
  fn text(self) -> Text {
    "{(@minutes / 60).zero_pad(2)}:{(@minutes % 60).zero_pad(2)}"
  }
}

pub WallTime is FromText {
  misfit = "must be a time from 00:00 to 24:00"

  fn read(text: Str) -> WallTime? {
    if text == "24:00" { return WallTime { minutes: minutes_per_day } }
    if text.size != "HH:MM".size { return none }
    parsed = try time.TimeOfDay.parse(text)
    WallTime { minutes: parsed.hour * 60 + parsed.minute }
  }
}

// The desk is open from `opens`, up to but not including `closes`. A night shift takes two of
// these.
pub data Opening { day: Weekday, opens: WallTime, closes: WallTime }
  where opens.minutes < closes.minutes, "must open before it closes"

// An overlap would be counted twice, and with no hours at all no ticket could ever be late.
pub type Week = List<Opening>
  where 1 <= it.size <= 70 and not has_overlap(it),
    "must have 1 to 70 openings, which don't overlap"

fn has_overlap(week: [Opening]) -> Bool {
  any i in 0..week.size { week[..i].any(earlier => earlier.overlaps(week[i])) }
}

fn Opening.overlaps(self, other: Opening) -> Bool {
  @day == other.day
    and @opens.minutes < other.closes.minutes
    and other.opens.minutes < @closes.minutes
}

pub type ZoneName = Text where tzdata.load(it) is not none, "must be a name such as Europe/Paris"
pub type Holidays = List<time.Date> where it.size <= 1_000

pub data Calendar is Json { time_zone: ZoneName, hours: Week, holidays: Holidays = [] }

// Monday to Friday, from 09:00 to 17:00 in UTC.
pub fn Calendar.standard() -> Calendar {
  (opens, closes) = (WallTime { minutes: 9 * 60 }, WallTime { minutes: 17 * 60 })
  Calendar { time_zone: "UTC", hours: Weekday.all[..5].map(day => Opening { day, opens, closes }) }
}

// Whether the desk is open when the wall clock shows `local`, in milliseconds since 1970 began
// there. This and the next are written apart from the code, and ask about one instant at a time.
spec fn Calendar.is_open_at_local(self, local: Int) -> Bool {
  date = time.date_of_epoch_day(local.floor_div(86_400_000))
  minute = local.floor_mod(86_400_000) / 60_000
  not @holidays.has(date) and @hours.any(opening => {
    Int(opening.day) + 1 == time.weekday_of(date)
      and opening.opens.minutes <= minute < opening.closes.minutes
  })
}

// `ms` counts from 1970 in UTC. A zone's claims would let its offset change in the middle of a
// millisecond, so this takes the one at its end.
spec fn Calendar.is_open_at(self, zone: Zone, ms: Int) -> Bool {
  micros = ms * 1_000 + 999
  Int.min_value() <= micros <= Int.max_value()
    and Moment.checked_from_micros(micros) is some(instant)
    and @is_open_at_local(ms + zone.offset_at(instant).seconds * 1_000)
}

// The number of milliseconds from `start` to `end` in which the desk is open.
pub spec fn Calendar.count_open(self, start: Moment, end: Moment) -> Int {
  zone = tzdata.load(@time_zone) else return 0
  range_list(start.ms(), end.ms()).count(ms => @is_open_at(zone, ms))
}

// Returns the business time from `start` to `end`, in milliseconds. An instant counts if a clock in
// the time zone shows a business hour then, so an hour that it shows twice counts twice.
pub fn Calendar.business_ms(self, start: Moment, end: Moment) -> Int {
  claim result >= 0
  claim if end <= start { result == 0 }
  claim if start <= end { result <= end.ms() - start.ms() }
  claim result == @count_open(start, end)

  zone = tzdata.load(@time_zone) else panic("a ZoneName names a zone")
  var total = 0, at = start

  // Each turn covers a stretch in which the zone's offset stays the same.
  while at < end {
    invariant start <= at <= max(start, end)
    invariant total == range_list(start.ms(), at.ms()).count(ms => @is_open_at(zone, ms))

    until = min(zone.next_change(at) else end, end)
    offset = zone.offset_at(at).seconds * 1_000

    // So the open instants of this stretch are those of the same stretch on the wall clock.
    proof count_shifted(
      at.ms(),
      until.ms(),
      offset,
      ms => @is_open_at(zone, ms),
      local => @is_open_at_local(local),
    )
    total += @open_ms(at.ms() + offset, until.ms() + offset)
    at = until
  }

  total
}

// `start` and `end` are local times, in milliseconds since 1970 began there.
fn Calendar.open_ms(self, start: Int, end: Int) -> Int {
  claim result >= 0
  claim result == range_list(start, end).count(local => @is_open_at_local(local))

  var total = 0
  for day_number in start.floor_div(ms_per_day)..end.floor_div(ms_per_day) + 1 {
    invariant total == range_list(start, end)
      .count(local => @is_open_at_local(local) and local.floor_div(ms_per_day) < day_number)

    total += @open_ms_on(day_number, start, end)
  }

  total
}

// The part of `open_ms` that falls on one day.
fn Calendar.open_ms_on(self, day_number: Int, start: Int, end: Int) -> Int {
  claim result >= 0
  claim result == range_list(start, end)
    .count(local => @is_open_at_local(local) and local.floor_div(ms_per_day) == day_number)

  date = time.Date.from_day_number(day_number)
  if @holidays.has(date) { return 0 }

  (weekday, midnight) = (Weekday.all[date.weekday() - 1], day_number * ms_per_day)
  var total = 0
  for done, opening in @hours {
    invariant total
      == range_list(start, end).count(local => is_within(@hours[..done], weekday, local - midnight))

    prove @hours[..done + 1] == @hours[..done] + [opening]
    proof one_more_opening(@hours[..done], opening, weekday, midnight, start, end)
    if opening.day != weekday { continue }
    from = max(start, midnight + opening.opens.minutes * ms_per_minute)
    until = min(end, midnight + opening.closes.minutes * ms_per_minute)
    if from < until { total += until - from }
  }

  prove every local in start..end {
    is_within(@hours, weekday, local - midnight)
      == (@is_open_at_local(local) and local.floor_div(ms_per_day) == day_number)
  }

  total
}

// A reading of the desk's clock, in milliseconds. The limit is further off than any Moment.
pub type BusinessTime = Int where 0 <= it <= 1 << 55

// One clock for the whole desk, which only runs in business hours. Tickets are timed against it, so
// they keep their order as time passes, and a new calendar doesn't change what's been counted.
pub data DeskClock { reading: BusinessTime = 0, read_at: Moment? = none }

// If the machine's clock was set back, this keeps its reading and counts on from the new time.
pub fn DeskClock.advanced(self, calendar: Calendar, now: Moment) -> DeskClock {
  claim result.reading >= @reading and result.read_at == some(now)
  claim result.reading == @reading + calendar.count_open(@read_at else now, now)

  DeskClock { reading: @reading + calendar.business_ms(@read_at else now, now), read_at: now }
}

// Every write counts up to its own time, and however many there are, no time is lost or gained.
pub proof fn parts_add_up(calendar: Calendar, start: Moment, middle: Moment, end: Moment) {
  require start <= middle <= end
  claim calendar.count_open(start, middle) + calendar.count_open(middle, end)
    == calendar.count_open(start, end)
}
