// A zone's weekly hours, as its signs give them.
//
// A *reading* is what the city's clocks show, in minutes since they showed the start of 1970. Every
// day has 1,440 readings, even if the clocks skip or repeat some of them.
import ./coverage { Minute, Span, covers }

pub const minutes_per_day = 24 * 60
const minutes_per_week = 7 * minutes_per_day

// January 5, 1970.
const first_monday = 4 * minutes_per_day

pub type Weekday = mon | tue | wed | thu | fri | sat | sun
pub type Weekdays = List<Weekday> where it.size > 0, "can't be empty"

pub type MinuteOfDay = Int where 0 <= it <= minutes_per_day
pub data ClockTime { minute: MinuteOfDay }

pub ClockTime is Shown {
  fn text(self) -> Text { "{(@minute / 60).zero_pad(2)}:{(@minute % 60).zero_pad(2)}" }
}

pub ClockTime is FromText {
  misfit = "must be a time from 00:00 to 24:00, written as HH:MM"

  fn read(text: Str) -> ClockTime? {
    (hour_digits, some(minute_digits)) = text.cut(':') else return none
    if hour_digits.size != 2 or minute_digits.size != 2 { return none }
    (hour, minute) = (try hour_digits.parse_digits(10), try minute_digits.parse_digits(10))
    if minute >= 60 { return none }
    ClockTime { minute: try MinuteOfDay.of(60 * hour + minute) }
  }
}

// One entry in a zone's `hours`.
pub data Period { days: Weekdays, from: ClockTime, to: ClockTime }
  where from.minute < to.minute,
    "\"from\" must be before \"to\", so hours past midnight take two entries"

// The spans are in minutes since the start of Monday.
pub type Week { spans: List<Span> }

pub fn Week.new(periods: [Period]) -> Week {
  Week { spans: coverage.join(periods.flat_map(period => period.days.map(day => period.on(day)))) }
}

fn Period.on(self, day: Weekday) -> Span {
  midnight = Int(day) * minutes_per_day
  Span { start: midnight + @from.minute, end: midnight + @to.minute }
}

pub fn Week.has(self, reading: Minute) -> Bool {
  @spans.any(span => span.has((reading - first_monday).floor_mod(minutes_per_week)))
}

// Counts the readings that it has, from `from` up to but not including `to`.
pub fn Week.count(self, from: Minute, to: Minute) -> Int {
  @spans.sum(span => running_total(span, to) - running_total(span, from))
}

// Counts the span's minutes in every week from `first_monday` to this reading. It's negative for an
// earlier one.
fn running_total(span: Span, reading: Minute) -> Int {
  elapsed = reading - first_monday
  in_last_week = elapsed.floor_mod(minutes_per_week).clamp(span.start, span.end) - span.start
  elapsed.floor_div(minutes_per_week) * (span.end - span.start) + in_last_week
}
