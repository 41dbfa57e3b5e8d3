import ./helpers { at, fall_back, minute_of }
import ./city { City }

// Reads a zone's hours as the command does.
fn hours_of(periods: Str, holidays: Str = "", time_zone: Str = "America/Chicago") -> Hours {
  source = """
    \{
      "time_zone": "{time_zone}",
      "holidays": [{holidays}],
      "zones": \{"A": \{"hours": [{periods}]}},
      "offenses": \{}
    }
    """
  city = City.parse(source) catch e { panic("{e.message}") }
  city.zones["A"].hours
}

const thursdays = `{"days": ["thu"], "from": "08:00", "to": "18:00"}`
const early_sundays = `{"days": ["sun"], "from": "00:00", "to": "01:30"}`

test "a period has its first minute and not its end, on just its days" {
  hours = hours_of(thursdays)
  expect hours.charges(at("08:00")) and hours.charges(at("17:59"))
  expect not hours.charges(at("07:59")) and not hours.charges(at("18:00"))
  for days in -7..=7 {
    expect hours.charges(at("12:00") + days * 1440) == (days % 7 == 0)
  }
}

test "a holiday runs from midnight to midnight on the city's clocks" {
  hours = hours_of(
    `{"days": ["wed", "thu", "fri"], "from": "00:00", "to": "24:00"}`,
    holidays: `"2027-12-25", "2027-01-07", "2026-01-01", "2027-01-07"`,
  )
  expect hours.charges(at("00:00") - 1) and hours.charges(at("23:59") + 1)
  expect not hours.charges(at("00:00")) and not hours.charges(at("23:59"))
}

test "a time that the clocks repeat is charged both times" {
  hours = hours_of(early_sundays)
  expect hours.charges(fall_back + each(-60, -31, 0, 29))
  expect not hours.charges(fall_back + each(-30, -1, 30))
}

test "a date before 1970 has its weekday, and an offset may have seconds" {
  // Chicago's clocks were 5:50:36 behind, so they showed 8:00:24 at this minute.
  opening = minute_of("1880-01-01T13:51:00Z")
  expect hours_of(thursdays).charges(opening) and not hours_of(thursdays).charges(opening - 1)
}
