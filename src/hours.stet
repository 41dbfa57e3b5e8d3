// Says which minutes a zone charges for. The others are free.
import time { Date, DayNumber }
import zone
import ./coverage { Minute, Span, all_minutes, covers }
import ./records { Time }
import ./weeks { Week, minutes_per_day }

// What all of a city's zones share.
pub type Calendar { time_zone: zone.Zone, holidays: List<DayNumber> }
  claim @holidays.is_sorted()

pub fn Calendar.new(take time_zone: zone.Zone, holidays: [Date]) -> Calendar {
  Calendar { time_zone, holidays: holidays.map(date => date.day_number()).sorted() }
}

// Returns what the clocks show at this minute. weeks.stet describes readings.
fn Calendar.reading_at(self, minute: Time) -> Minute {
  minute + @time_zone.offset_at(Moment.from_seconds(minute * 60)).seconds.floor_div(60)
}

// Returns the first holiday on or after this day.
fn Calendar.next_holiday(self, day: Int) -> DayNumber? {
  @holidays.get(@holidays.partition_point(holiday => holiday < day))
}

fn Calendar.is_holiday(self, reading: Minute) -> Bool {
  day = reading.floor_div(minutes_per_day)
  @next_holiday(day) is some(holiday) and holiday == day
}

// Returns a later minute, before which the clocks don't change, and no holiday begins or ends.
fn Calendar.steady_until(self, minute: Time, limit: Time) -> Time {
  var end: Int = limit
  if @time_zone.next_change(Moment.from_seconds(minute * 60)) is some(change) {
    end = min(end, change.micros().ceil_div(1m.micros()))
  }

  reading = @reading_at(minute)
  today = reading.floor_div(minutes_per_day)
  if @next_holiday(today) is some(holiday) {
    midnight = max(holiday, today + 1) * minutes_per_day
    end = min(end, minute + midnight - reading)
  }

  end
}

pub type Hours = always | weekly(Week, Frozen<Calendar>)

pub spec fn Hours.is_charged(self, minute: Int) -> Bool {
  opaque
  :weekly(week, calendar) = self else return true
  time = Time.of(minute) else return false
  reading = calendar.reading_at(time)
  week.has(reading)
    and not any day in calendar.holidays { day == reading.floor_div(minutes_per_day) }
}

pub spec fn Hours.charged_between(self, from: Int, to: Int) -> Int {
  opaque
  range_list(from, to).count(minute => @is_charged(minute))
}

pub fn Hours.charges(self, minute: Time) -> Bool {
  :weekly(week, calendar) = self else return true
  reading = calendar.reading_at(minute)
  week.has(reading) and not calendar.is_holiday(reading)
}

// Counts the charged minutes from `from` up to but not including `to`. It takes a step or two for
// each holiday and change of the clocks, and none for each day, since a session may last for years.
pub fn Hours.count(self, from: Time, to: Time) -> Int {
  :weekly(week, calendar) = self else return max(to - from, 0)
  var minute = from, total = 0
  while minute < to {
    end = calendar.steady_until(minute, limit: to)
    reading = calendar.reading_at(minute)
    if not calendar.is_holiday(reading) { total += week.count(reading, reading + end - minute) }
    minute = end
  }

  total
}

// Counts the charged minutes that at least one of the spans covers.
pub fn Hours.count_within(self, spans: [Span]) -> Int {
  proved require every span in spans {
    Time.of(span.start) is not none and Time.of(span.end) is not none
  }

  // No minute counts twice, and none is left out.
  claim result == all_minutes().count(minute => covers(spans, minute) and @is_charged(minute))

  coverage.join(spans).sum(span => @count(span.start, span.end))
}
