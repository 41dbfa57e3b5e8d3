// Says which minutes a zone charges for. The others are free.
import time { Date, DayNumber }
import zone
import ./clocks
import ./coverage { Minute, Span, all_minutes, are_apart, covers, minute_limit }
import ./records { Time }
import ./weeks { Week, minutes_per_day }

// What all of a city's zones share.
pub type Calendar { time_zone: zone.Zone, holidays: List<DayNumber> }
  claim @holidays.is_sorted()

pub fn Calendar.new(take time_zone: zone.Zone, holidays: [Date]) -> Calendar {
  claim every reading: Int {
    result.is_on_holiday(reading)
      == any date in holidays { date.day_number() == reading.floor_div(minutes_per_day) }
  }

  Calendar { time_zone, holidays: holidays.map(date => date.day_number()).sorted() }
}

fn Calendar.reading_at(self, minute: Time) -> Minute { clocks.reading_at(@time_zone, minute) }

// Returns the first holiday on or after this day.
fn Calendar.next_holiday(self, day: Int) -> DayNumber? {
  claim if result is some(next) { day <= next and @holidays.has(next) }
  claim every holiday in @holidays { holiday < day or (result is some(next) and next <= holiday) }

  @holidays.get(@holidays.partition_point(holiday => holiday < day))
}

fn Calendar.is_holiday(self, reading: Minute) -> Bool {
  claim result == @is_on_holiday(reading)

  day = reading.floor_div(minutes_per_day)
  @next_holiday(day) is some(holiday) and holiday == day
}

spec fn Calendar.is_on_holiday(self, reading: Int) -> Bool {
  any day in @holidays { day == reading.floor_div(minutes_per_day) }
}

spec fn Calendar.is_steady(self, from: Time, to: Time) -> Bool {
  every minute: Time {
    if from <= minute < to {
      @reading_at(minute) == @reading_at(from) + minute - from
        and @is_on_holiday(@reading_at(minute)) == @is_on_holiday(@reading_at(from))
    }
  }
}

// Returns a later minute, before which the clocks don't change, and no holiday begins or ends.
fn Calendar.steady_until(self, minute: Time, limit: Time) -> Time {
  proved require minute < limit
  claim minute < result <= limit
  claim @is_steady(minute, result)

  var end: Int = limit
  if @time_zone.next_change(Moment.from_seconds(minute * 60)) is some(change) {
    end = min(end, change.micros().ceil_div(1m.micros()))
  }

  reading = @reading_at(minute)
  today = reading.floor_div(minutes_per_day)
  if @next_holiday(today) is some(holiday) {
    midnight = max(holiday, today + 1) * minutes_per_day
    end = min(end, minute + midnight - reading)
  }

  end
}

pub type Hours = always | weekly(Week, Frozen<Calendar>)

pub spec fn Hours.is_charged(self, minute: Int) -> Bool {
  opaque
  :weekly(week, calendar) = self else return true
  time = Time.of(minute) else return false
  reading = calendar.reading_at(time)
  week.includes(reading) and not calendar.is_on_holiday(reading)
}

pub spec fn Hours.charged_between(self, from: Int, to: Int) -> Int {
  opaque

  claim 0 <= result <= max(to - from, 0)
  claim if self is :always { result == max(to - from, 0) }

  range_list(from, to).count(minute => @is_charged(minute))
}

pub fn Hours.charges(self, minute: Time) -> Bool {
  claim result == @is_charged(minute)

  :weekly(week, calendar) = self else return true
  reading = calendar.reading_at(minute)
  week.has(reading) and not calendar.is_holiday(reading)
}

// Counts the charged minutes from `from` up to but not including `to`. It takes a step or two for
// each holiday and change of the clocks, and none for each day, since a session may last for years.
pub fn Hours.count(self, from: Time, to: Time) -> Int {
  claim never panics
  claim terminates
  claim result == @charged_between(from, to)

  :weekly(week, calendar) = self else return max(to - from, 0)
  var minute = from, total = 0
  while minute < to {
    invariant from <= minute <= max(from, to) and total == @charged_between(from, minute)
    decreases to - minute

    end = calendar.steady_until(minute, limit: to)
    reading = calendar.reading_at(minute)
    proof steady_minutes_are_readings(self, week, calendar, minute, end)
    if not calendar.is_holiday(reading) { total += week.count(reading, reading + end - minute) }
    minute = end
  }

  total
}

// Counts the charged minutes that at least one of the spans covers.
pub fn Hours.count_within(self, spans: [Span]) -> Int {
  proved require every span in spans {
    Time.of(span.start) is not none and Time.of(span.end) is not none
  }

  // No minute counts twice, and none is left out.
  claim result == all_minutes().count(minute => covers(spans, minute) and @is_charged(minute))

  joined = coverage.join(spans)
  prove every span in joined { covers(joined, span.start) and covers(joined, span.end - 1) }
  var total = 0
  for at, span in joined {
    invariant total == @charged_within(joined[..at], -minute_limit, minute_limit)

    proof next_span_adds_its_own(self, joined, at, -minute_limit, minute_limit)
    total += @count(span.start, span.end)
  }

  total
}

// Each minute that a stay begins earlier adds one charged minute, or none.
pub proof fn earlier_is_longer(hours: Hours, earlier: Int, later: Int, to: Int) {
  about hours.charged_between(earlier, to), hours.charged_between(later, to)
  claim if earlier <= later {
    0 <= hours.charged_between(earlier, to) - hours.charged_between(later, to) <= later - earlier
  }
}

proof fn steady_minutes_are_readings(
  hours: Hours,
  week: Week,
  calendar: Frozen<Calendar>,
  from: Time,
  to: Time,
) {
  require identical(hours, Hours.weekly(week, calendar)), from <= to, calendar.is_steady(from, to)

  spec first = calendar.reading_at(from)
  claim hours.charged_between(from, to)
    == if calendar.is_on_holiday(first) {
      0
    } else {
      range_list(first, first + to - from).count(reading => week.includes(reading))
    }

  decreases to - from

  if from < to {
    steady_minutes_are_readings(hours, week, calendar, from, to - 1)
  }
}

spec fn Hours.charged_within(self, spans: [Span], from: Int, to: Int) -> Int {
  range_list(from, to).count(minute => covers(spans, minute) and @is_charged(minute))
}

proof fn next_span_adds_its_own(hours: Hours, spans: [Span], at: Int, from: Int, to: Int) {
  require 0 <= at < spans.size, are_apart(spans), from <= to, from <= spans[at].start
  claim hours.charged_within(spans[..at + 1], from, to)
    == hours.charged_within(spans[..at], from, to)
      + hours.charged_between(spans[at].start, min(spans[at].end, to))
  decreases to - from

  if from < to { next_span_adds_its_own(hours, spans, at, from, to - 1) }
}
