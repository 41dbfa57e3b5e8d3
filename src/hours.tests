import tzdata
import ./weeks { ClockTime, MinuteOfDay, Period, Weekdays }
import ./helpers { at, city_from, fall_back, minute_of }

// Reads a zone's hours as the command does.
fn hours_of(periods: Str, holidays: Str = "", time_zone: Str = "America/Chicago") -> Hours {
  source = """
    \{
      "time_zone": "{time_zone}",
      "holidays": [{holidays}],
      "zones": \{"A": \{"hours": [{periods}]}},
      "offenses": \{}
    }
    """
  city = city_from(source)
  city.zones["A"].hours
}

const thursdays = `{"days": ["thu"], "from": "08:00", "to": "18:00"}`
const early_sundays = `{"days": ["sun"], "from": "00:00", "to": "01:30"}`

test "a period has its first minute and not its end, on just its days" {
  hours = hours_of(thursdays)
  expect hours.charges(at("08:00")) and hours.charges(at("17:59"))
  expect not hours.charges(at("07:59")) and not hours.charges(at("18:00"))
  for days in -7..=7 {
    expect hours.charges(at("12:00") + days * 1440) == (days % 7 == 0)
  }
}

test "a holiday runs from midnight to midnight on the city's clocks" {
  hours = hours_of(
    `{"days": ["wed", "thu", "fri"], "from": "00:00", "to": "24:00"}`,
    holidays: `"2027-12-25", "2027-01-07", "2026-01-01", "2027-01-07"`,
  )
  expect hours.charges(at("00:00") - 1) and hours.charges(at("23:59") + 1)
  expect not hours.charges(at("00:00")) and not hours.charges(at("23:59"))
}

test "a time that the clocks repeat is charged both times" {
  hours = hours_of(early_sundays)
  expect hours.charges(fall_back + each(-60, -31, 0, 29))
  expect not hours.charges(fall_back + each(-30, -1, 30))
}

test "a date before 1970 has its weekday, and an offset may have seconds" {
  // Chicago's clocks were 5:50:36 behind, so they showed 8:00:24 at this minute.
  opening = minute_of("1880-01-01T13:51:00Z")
  expect hours_of(thursdays).charges(opening) and not hours_of(thursdays).charges(opening - 1)
}

test "the count leaves out its last minute, and pauses in free time" {
  hours = hours_of(thursdays)
  expect hours.count(at("06:30"), at("08:00")) == 0
  expect hours.count(at("06:30"), at("08:01")) == 1
  expect hours.count(at("17:00"), at("09:10") + 7 * 1440) == 130
  expect each(hours, Hours.always).count(at("10:00"), at(each("10:00", "09:00"))) == 0
}

test "overlapping periods and repeated holidays count once" {
  lunch = `{"days": ["thu", "thu"], "from": "12:00", "to": "13:00"}`
  hours = hours_of("{thursdays}, {lunch}, {thursdays}", holidays: `"2027-01-14", "2027-01-14"`)
  expect hours.count(at("00:00"), at("00:00") + 364 * 1440) == 51 * 600
}

test "an hour that the clocks repeat counts twice, and one that they skip never" {
  expect hours_of(early_sundays).count(fall_back - 1440, fall_back + 1440) == 120

  spring_forward = minute_of("2027-03-14T08:00:00Z")
  hours = hours_of(`{"days": ["sun"], "from": "02:30", "to": "04:00"}`)
  expect hours.count(spring_forward - 1440, spring_forward + 1440) == 60
}

test "ten thousand years are counted" {
  (first, last) = (minute_of("0000-01-01T00:00:00Z"), minute_of("9999-12-31T23:59:00Z"))
  expect hours_of(thursdays).count(first - 1440, last + 1440) == 521_775 * 600
}

// Besides the usual two: midnight is skipped, the date goes back, the change is half an hour, a
// whole day is skipped or repeated, and the change isn't on a whole minute.
table ClockChange | time_zone: Str        | when: Str {
  spring          | "America/Chicago"     | "2027-03-14T08:00:00Z"
  fall            | "America/Chicago"     | "2027-11-07T07:00:00Z"
  havana          | "America/Havana"      | "2024-03-10T05:00:00Z"
  st_johns        | "America/St_Johns"    | "2010-11-07T02:31:00Z"
  lord_howe       | "Australia/Lord_Howe" | "2024-04-06T15:00:00Z"
  samoa           | "Pacific/Apia"        | "2011-12-30T10:00:00Z"
  alaska          | "America/Juneau"      | "1867-10-19T00:31:00Z"
  liberia         | "Africa/Monrovia"     | "1972-01-07T00:44:00Z"
}

// README.md's rule, by what the clocks show.
fn is_charged(shown: zone.LocalTime, periods: [Period], holidays: [Date]) -> Bool {
  day = ["mon", "tue", "wed", "thu", "fri", "sat", "sun"][shown.date.weekday() - 1]
  minute = 60 * shown.time.hour + shown.time.minute
  not holidays.has(shown.date) and periods.any(period => {
    period.days.any(it => it.name == day) and period.from.minute <= minute < period.to.minute
  })
}

test "around a change of the clocks, each minute is charged and counted as the clocks show it" (
  change: ClockChange,
  drawn: List<Period>,
  whole_days: Weekdays?,
  is_holiday: [Bool; 5],
) {
  time_zone = tzdata.load(change.time_zone) else panic("that's a time zone")
  start = minute_of(change.when) - 2 * 1440
  end = start + 4 * 1440
  var periods = copy drawn, holidays = List<Date>()
  if whole_days is some(days) {
    periods.push(Period { days, from: ClockTime { minute: 0 }, to: ClockTime { minute: 1440 } })
  }

  for day in reverse 0..5 {
    date = time_zone.to_local(Moment.from_seconds(60 * (start + day * 1440))).date
    if is_holiday[day] { holidays.push(date) }
  }

  hours = Hours.weekly(Week(periods), Frozen.of(Calendar(time_zone, holidays)))
  whole = hours.count(start, end)
  var so_far = 0
  for minute in start..end {
    expect (hours.count(start, minute), hours.count(minute, end)) == (so_far, whole - so_far)
    expected = is_charged(time_zone.to_local(Moment.from_seconds(60 * minute)), periods, holidays)
    expect hours.charges(minute) == expected
    if expected { so_far += 1 }
  }
}

fn span(start: Minute, end: Minute) -> Span { Span { start, end } }

test "overlapping spans count a minute once" {
  expect Hours.always.count_within([span(0, 60), span(30, 90), span(0, 60)]) == 90
  expect Hours.always.count_within([span(0, 60), span(70, 80)]) == 70
}

type Small = Int where 0 <= it <= 30

test "the count is that of a set of minutes" (drawn: List<(Small, Small)>) {
  spans = drawn.map(((start, extra)) => span(start, start + 1 + extra))
  var minutes = Set<Int>()
  for one in spans {
    for minute in one.start..one.end { minutes.add(minute) }
  }

  expect Hours.always.count_within(spans) == minutes.size
}
