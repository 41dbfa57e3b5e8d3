// What a city's clocks show at each minute.
import time
import zone
import ./coverage { Minute }
import ./records { Time }

pub fn offset_at(time_zone: zone.Zone, minute: Time) -> zone.Offset {
  time_zone.offset_at(Moment.from_seconds(minute * 60))
}

// Counts from when the clocks showed the start of 1970. On early dates, an offset has seconds too.
fn seconds_shown(time_zone: zone.Zone, minute: Time) -> Int {
  minute * 60 + offset_at(time_zone, minute).seconds
}

// weeks.stet describes readings.
pub fn reading_at(time_zone: zone.Zone, minute: Time) -> Minute {
  seconds_shown(time_zone, minute).floor_div(60)
}

// Zone.to_local and Zone.format won't do, since they stop at the end of 9999 in UTC, which may be
// hours before it ends in the city.
pub fn local_time(time_zone: zone.Zone, minute: Time) -> zone.LocalTime {
  shown = Moment.from_seconds(seconds_shown(time_zone, minute))
  zone.LocalTime { date: time.date(shown), time: time.time_of_day(shown) }
}
