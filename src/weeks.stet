// A zone's weekly hours, as its signs give them.
//
// A *reading* is what the city's clocks show, in minutes since they showed the start of 1970. Every
// day has 1,440 readings, even if the clocks skip or repeat some of them.
import ./coverage { Minute, Span, are_apart, covers }

pub const minutes_per_day = 24 * 60
const minutes_per_week = 7 * minutes_per_day

// January 5, 1970.
const first_monday = 4 * minutes_per_day

pub type Weekday = mon | tue | wed | thu | fri | sat | sun
pub type Weekdays = List<Weekday> where it.size > 0, "can't be empty"

pub type MinuteOfDay = Int where 0 <= it <= minutes_per_day
pub data ClockTime { minute: MinuteOfDay }

pub ClockTime is Shown {
  fn text(self) -> Text { "{(@minute / 60).zero_pad(2)}:{(@minute % 60).zero_pad(2)}" }
}

pub ClockTime is FromText {
  misfit = "must be a time from 00:00 to 24:00, written as HH:MM"

  fn read(text: Str) -> ClockTime? {
    (hour_digits, some(minute_digits)) = text.cut(':') else return none
    if hour_digits.size != 2 or minute_digits.size != 2 { return none }
    (hour, minute) = (try hour_digits.parse_digits(10), try minute_digits.parse_digits(10))
    if minute >= 60 { return none }
    ClockTime { minute: try MinuteOfDay.of(60 * hour + minute) }
  }
}

// One entry in a zone's `hours`.
pub data Period { days: Weekdays, from: ClockTime, to: ClockTime }
  where from.minute < to.minute,
    "\"from\" must be before \"to\", so hours past midnight take two entries"

// Says whether the clocks show one of its days, at or after `from` and before `to`.
pub spec fn Period.includes(self, reading: Int) -> Bool {
  weekday = (reading - first_monday).floor_div(minutes_per_day).floor_mod(7)
  (any day in @days { Int(day) == weekday })
    and @from.minute <= reading.floor_mod(minutes_per_day) < @to.minute
}

fn Period.on(self, day: Weekday) -> Span {
  midnight = Int(day) * minutes_per_day
  Span { start: midnight + @from.minute, end: midnight + @to.minute }
}

// The spans are in minutes since the start of Monday.
pub type Week { spans: List<Span> }
  claim are_apart(@spans)
  claim every span in @spans { is_in_week(span) }

spec fn is_in_week(span: Span) -> Bool { 0 <= span.start and span.end <= minutes_per_week }

spec fn minute_of_week(reading: Int) -> Int { (reading - first_monday).floor_mod(minutes_per_week) }

pub spec fn Week.includes(self, reading: Int) -> Bool {
  opaque
  covers(@spans, minute_of_week(reading))
}

pub fn Week.new(periods: [Period]) -> Week {
  claim every reading: Int {
    result.includes(reading) == any period in periods { period.includes(reading) }
  }

  spans = periods.flat_map(period => period.days.map(day => period.on(day)))
  prove every span in spans { is_in_week(span) }
  prove every reading: Int {
    covers(spans, minute_of_week(reading)) == any period in periods { period.includes(reading) }
  }

  joined = coverage.join(spans)
  prove every span in joined { covers(joined, span.start) and covers(joined, span.end - 1) }
  Week { spans: joined }
}

pub fn Week.has(self, reading: Minute) -> Bool {
  claim result == @includes(reading)

  @spans.any(span => span.has((reading - first_monday).floor_mod(minutes_per_week)))
}

// Counts the readings that it has, from `from` up to but not including `to`.
pub fn Week.count(self, from: Minute, to: Minute) -> Int {
  proved require from <= to
  claim never panics
  claim result == range_list(from, to).count(reading => @includes(reading))

  var total = 0
  for at, span in @spans {
    invariant total == readings_in(@spans[..at], from, to)

    proof next_span_adds_its_own(@spans, at, from, to)
    total += running_total(span, to) - running_total(span, from)
  }

  total
}

// Counts the span's minutes in every week from `first_monday` to this reading. It's negative for an
// earlier one.
fn running_total(span: Span, reading: Minute) -> Int {
  proved require is_in_week(span)

  elapsed = reading - first_monday
  in_last_week = elapsed.floor_mod(minutes_per_week).clamp(span.start, span.end) - span.start
  elapsed.floor_div(minutes_per_week) * (span.end - span.start) + in_last_week
}

spec fn readings_in(spans: [Span], from: Int, to: Int) -> Int {
  range_list(from, to).count(reading => covers(spans, minute_of_week(reading)))
}

proof fn total_grows_in_span(span: Span, reading: Minute, next: Minute) {
  require is_in_week(span), next == reading + 1
  claim running_total(span, next)
    == running_total(span, reading) + Int(span.start <= minute_of_week(reading) < span.end)
}

proof fn next_span_adds_its_own(spans: [Span], at: Int, from: Minute, to: Minute) {
  require 0 <= at < spans.size, are_apart(spans), is_in_week(spans[at]), from <= to
  claim readings_in(spans[..at + 1], from, to)
    == readings_in(spans[..at], from, to)
      + running_total(spans[at], to)
      - running_total(spans[at], from)
  decreases to - from

  if from < to {
    next_span_adds_its_own(spans, at, from, to - 1)
    total_grows_in_span(spans[at], to - 1, to)
  }
}
