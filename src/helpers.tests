// Short ways for tests to write records.
import time
import ./city { City }
import ./plates { Plate }
import ./records { Citation, Payment, Sighting, Time }

pub const example_rules: [u8] = embed "../example/rules.json"

pub fn city_from(rules: [u8]) -> City {
  City.parse(rules) catch e { panic("{e.message}") }
}

// Its grace periods are 5 minutes before and 10 after. Zones 101 and 102 allow 2 hours, 103 allows
// 10, and 900 has no limit. Zone 102 is next to both 101 and 103.
pub fn example_city() -> City { city_from(example_rules) }

// Adds a setting to these rules, with a value that's written in JSON.
pub fn with_setting(rules: [u8], name: Str, value: Str) -> List<u8> {
  rules.replace(`"zones"`, "\"{name}\": {value}, \"zones\"")
}

pub fn with_forgiveness(rules: [u8]) -> List<u8> {
  with_setting(rules, "forgive_several_mistakes", "true")
}

pub fn forgiving_city() -> City { city_from(with_forgiveness(example_rules)) }

// The example's rules, with these entries in the hours of zones 101 and 102. Monday, January 18,
// 2027 is a holiday.
pub fn rules_with_hours(in_101: Str, in_102: Str) -> List<u8> {
  with_setting(example_rules, "holidays", `["2027-01-18"]`)
    .replace(`"101": {`, `"101": {"hours": [` + in_101 + "], ")
    .replace(`"102": {`, `"102": {"hours": [` + in_102 + "], ")
}

pub fn posted_rules() -> List<u8> {
  daytime = `{"days": ["mon", "tue", "wed", "thu", "fri", "sat"], "from": "08:00", "to": "18:00"}`
  free_at_lunch = """
    \{"days": ["mon", "tue", "wed", "thu", "fri"], "from": "08:00", "to": "12:00"},
    \{"days": ["mon", "tue", "wed", "thu", "fri"], "from": "13:00", "to": "20:00"},
    \{"days": ["thu"], "from": "11:00", "to": "11:30"}
    """
  rules_with_hours(daytime, free_at_lunch)
}

pub fn posted_city() -> City { city_from(posted_rules()) }

// Reads a time of day, such as 09:30, on January 7, 2027 in the example city.
pub fn at(clock: Str) -> Time {
  moment = time.parse("2027-01-07T{clock}:00-06:00") else panic("that isn't HH:MM")
  moment.seconds() / 60
}

pub fn minute_of(timestamp: Str) -> Time {
  (time.parse(timestamp) else panic("that isn't RFC 3339")).seconds() / 60
}

// The example city's clocks went back from 2:00 to 1:00 at this minute.
pub const fall_back = (time.parse("2026-11-01T07:00:00Z") else panic("bad time")).seconds() / 60

pub fn cited(plate: Str, zone: Str, clock: Str, offense: Str = "NOPAY") -> Citation {
  Citation { id: "C1", plate: Plate(plate), shown_plate: plate, zone, issued: at(clock), offense }
}

pub fn paid(id: Str, plate: Str, zone: Str, start: Str, end: Str) -> Payment {
  Payment { id, source: :phone, plate: Plate(plate), zone, start: at(start), end: at(end) }
}

pub fn seen(plate: Str, zone: Str, clock: Str) -> Sighting {
  Sighting { plate: Plate(plate), zone, seen: at(clock) }
}
