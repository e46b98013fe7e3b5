fn at(text: Str) -> Moment { time.parse("{text}:00Z") else panic("that's a time") }

fn minutes_between(calendar: Calendar, start: Str, end: Str) -> Int {
  calendar.business_ms(at(start), at(end)) / ms_per_minute
}

fn sundays_in(time_zone: Str, opens: Str, closes: Str) -> Calendar {
  hours = `[{"day":"sunday","opens":"A","closes":"B"}]`.replace("A", opens).replace("B", closes)
  json.decode<Calendar>("\{\"time_zone\":\"{time_zone}\",\"hours\":{hours}}")
}

test "nights, weekends and holidays don't count" {
  var calendar = Calendar.standard()
  expect minutes_between(calendar, "2027-03-01T08:00", "2027-03-01T09:00") == 0
  expect minutes_between(calendar, "2027-03-01T16:30", "2027-03-02T09:10") == 40
  expect minutes_between(calendar, "2027-03-05T16:00", "2027-03-09T10:00") == 60 + 480 + 60

  calendar.holidays = [time.date(at("2027-03-08T00:00"))]
  expect minutes_between(calendar, "2027-03-05T16:00", "2027-03-09T10:00") == 60 + 60
}

test "400 years have 20,871 working weeks" {
  expect minutes_between(Calendar.standard(), "2027-03-01T12:00", "2427-03-01T12:00")
    == 20_871 * 40 * 60
}

test "an hour that's skipped doesn't count, and one that's repeated counts twice" {
  night = sundays_in("Europe/Paris", "01:00", "04:00")
  expect minutes_between(night, "2027-03-27T00:00", "2027-03-29T00:00") == 120
  expect minutes_between(night, "2027-10-30T00:00", "2027-11-01T00:00") == 240
}

test "a calendar that makes no sense is refused" {
  expect sundays_in("UTC", "00:00", "24:00").hours[0].closes.minutes == 1_440
  expect sundays_in("Mars/Olympus", "09:00", "17:00") fails json.Error { .. }
  expect sundays_in(
    "UTC",
    "09:00",
    each("09:00", "08:00", "24:01", "17:00:30", "5pm"),
  ) fails json.Error { .. }
  expect json.decode<Calendar>(`{"time_zone":"UTC","hours":[]}`) fails json.Error { .. }
}

test "openings may touch, but not overlap" {
  morning = sundays_in("UTC", "09:00", "12:00").hours
  expect not has_overlap(sundays_in("UTC", "12:00", "17:00").hours + morning)
  expect has_overlap(sundays_in("UTC", "11:59", "17:00").hours + morning)
  expect has_overlap(morning + morning)
}

// A slow model, which looks at the wall clock once in each minute.
fn count_open_minutes(calendar: Calendar, start: Moment, minutes: Int) -> Int {
  zone = tzdata.load(calendar.time_zone) else panic("that's a zone")
  var count = 0
  for i in 0..minutes {
    wall = zone.to_local(start + 1m * i)
    minute = wall.time.hour * 60 + wall.time.minute
    is_open = calendar.hours.any(opening => {
      Int(opening.day) + 1 == wall.date.weekday()
        and opening.opens.minutes <= minute < opening.closes.minutes
    })

    if is_open and not calendar.holidays.has(wall.date) { count += 1 }
  }

  count
}

// Each of these starts shortly before its zone's clocks change.
table Place | time_zone: Str        | start: Str {
  paris     | "Europe/Paris"        | "2027-03-26T00:00"
  new_york  | "America/New_York"    | "2027-11-05T00:00"
  havana    | "America/Havana"      | "2027-03-12T00:00"  // at midnight
  lord_howe | "Australia/Lord_Howe" | "2027-04-02T00:00"  // by half an hour
  samoa     | "Pacific/Apia"        | "2011-12-28T00:00"  // by a whole day
}

type FewDays = Int where 0 <= it <= 4 * minutes_per_day

test "business time agrees with watching the wall clock" (
  place: Place,
  openings: List<(Weekday, WallTime, WallTime)>,
  holiday: FewDays,
  delay: FewDays,
  length: FewDays,
  split_ms: u32,
) {
  var hours: List<Opening> = sundays_in("UTC", "00:00", "02:30").hours
  for (day, opens, closes) in openings.first_items(60) {
    if opens.minutes >= closes.minutes { continue }
    opening = Opening { day, opens, closes }
    if not has_overlap(hours + [opening]) { hours.push(opening) }
  }

  holidays: Holidays = [time.date(at(place.start) + 1m * holiday)]
  calendar = Calendar { time_zone: place.time_zone, hours, holidays }
  start = at(place.start) + 1m * delay
  end = start + 1m * length
  expected = count_open_minutes(calendar, start, length) * ms_per_minute
  expect calendar.business_ms(start, end) == expected

  // Counting in two parts loses nothing, even if they meet in the middle of a minute.
  middle = min(start + Duration.from_ms(split_ms), end)
  expect calendar.business_ms(start, middle) + calendar.business_ms(middle, end) == expected
}

test "the desk's clock neither goes back nor freezes when the machine's clock is put right" {
  calendar = Calendar.standard()
  started = DeskClock {}.advanced(calendar, at("2027-03-01T09:00"))
  too_fast = started.advanced(calendar, at("2027-03-01T15:00"))
  put_right = too_fast.advanced(calendar, at("2027-03-01T10:00"))
  expect started.reading == 0 and put_right.reading == 360 * ms_per_minute
  expect put_right.advanced(calendar, at("2027-03-01T10:05")).reading == 365 * ms_per_minute
}
