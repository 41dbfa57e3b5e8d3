import ./helpers { example_rules, posted_rules }
import ./plates { Plate }

// Reads a rules file with these settings after its time zone.
fn rules(settings: Str) -> City { City.parse(`{"time_zone": "UTC", ` + settings + "}") }

fn refusal(settings: Str) -> Text {
  _ = rules(settings) catch e { return e.message }
  "accepted"
}

test "grace periods and maximum stays are optional" {
  city = rules(`"zones": {"a1": {}, "B": {"max_stay_minutes": 90}}, "offenses": {}`)
  expect (city.grace_before, city.grace_after) == (0, 0)
  expect city.zones["A1"] is ZoneRules { max_stay_minutes: none, hours: :always }
  expect city.zones["B"] is ZoneRules { max_stay_minutes: some(90), hours: :always }
}

// Lists each pair of characters that the city takes for one another.
fn lookalike_pairs(city: City) -> Text {
  plates = "0123456789ABCDEFGHIJKLMNOPQRSTUVWXYZ".char_list().map(char => Plate("{char}"))
  var pairs = List<Text>()
  for at, a in plates {
    for b in plates[at + 1..] {
      if city.lookalikes.compare(a, b) is not none { pairs.push(a.text + b.text) }
    }
  }

  pairs.join(" ")
}

test "the lookalikes are the README's, unless the city lists its own" {
  empty = `"zones": {}, "offenses": {}`
  expect lookalike_pairs(rules(empty)) == "0O 0Q 1I 1L 2Z 5S 6G 8B IL OQ"
  expect lookalike_pairs(rules(empty + `, "lookalikes": ["uv", "", "38B"]`)) == "38 3B 8B UV"
  expect lookalike_pairs(rules(empty + `, "lookalikes": []`)) == ""
}

// Lists the words that are still plates, under these further settings.
fn still_plates(settings: Str) -> Text {
  city = rules(`"zones": {}, "offenses": {}` + settings)
  words = ["none", "No Plate", "NO-TAG", "ＴＥＭＰ", "UNKNOWN", "N0NE", "TEMP1", "PAPER-TAG"]
  words
    .map(word => city.read_plate(word))
    .filter(it => not it.is_missing())
    .map(it => it.text)
    .join(" ")
}

test "the placeholders are the README's, unless the city lists its own" {
  expect still_plates("") == "N0NE TEMP1 PAPERTAG"
  expect still_plates(`, "placeholders": ["paper tag", "PAPERTAG", "no plate"]`)
    == "NONE NOTAG TEMP UNKNOWN N0NE TEMP1"
  expect still_plates(`, "placeholders": []`)
    == "NONE NOPLATE NOTAG TEMP UNKNOWN N0NE TEMP1 PAPERTAG"
}

test "several mistakes are forgiven only if the city says true" {
  empty = `"zones": {}, "offenses": {}`
  setting = empty + `, "forgive_several_mistakes": `
  expect rules(setting + "true").forgives_several_mistakes
  expect not rules(each(empty, setting + "false")).forgives_several_mistakes
  expect refusal(setting + "null") == "forgive_several_mistakes: is null"
  for value in [`"yes"`, `"true"`, "1", "0", "[]"] {
    expect refusal(setting + value) == "forgive_several_mistakes: must be true or false"
  }
}

test "neighbors work both ways, and don't chain" {
  city = rules(
    `"zones": {"A": {}, "B": {}, "C": {}}, "neighbors": [["a", "B"], ["B", "C"]], "offenses": {}`
  )
  expect city.are_close("A", "B") and city.are_close("B", "A")
  expect not city.are_close("A", "C")
}

test "a mistake in the rules is refused, and named" {
  empty = `"zones": {}, "offenses": {}, `
  expect refusal(empty + `"grace_minutes": 5`).contains("grace_minutes")
  expect refusal(empty + `"grace_after_minutes": -1`).contains("grace_after_minutes")
  expect refusal(empty + `"neighbors": [["A", "B"]]`) == `neighbors: "A" isn't in zones`
  expect refusal(empty + `"lookalikes": ["0O", "OQ"]`) == "lookalikes: O is listed twice"
  expect refusal(empty + `"lookalikes": ["0-"]`).contains("only A to Z and 0 to 9")
  expect refusal(empty + `"placeholders": [""]`) == `placeholders: "" has no letter or digit`
  expect refusal(empty + `"placeholders": "NONE"`).contains("placeholders")
  expect refusal(`"zones": {"a": {}, "A": {}}, "offenses": {}`) == "zones: A is listed twice"
  expect refusal(`"zones": {" ": {}}, "offenses": {}`) == "zones: a name can't be blank"
  expect refusal(`"zones": {"A": {"max_stay_minutes": 0}}, "offenses": {}`).contains("no limit")
  expect refusal(`"zones": {}, "offenses": {"H": {"description": "x"}}`).contains("kind")
  expect City.parse(`{"time_zone": "Mars", "zones": {}, "offenses": {}}`) fails BadRules {
    message: `time_zone: "Mars" isn't a name such as America/Chicago`,
  }
}

fn hours_refusal(hours: Str) -> Text {
  refusal(`"offenses": {}, "zones": {"Elm St": {"hours": ` + hours + "}}")
}

fn period_refusal(days: Str, from: Str, to: Str) -> Text {
  hours_refusal("[\{\"days\": [{days}], \"from\": \"{from}\", \"to\": \"{to}\"}]")
}

test "bad hours are refused, with the name of their zone" {
  expect period_refusal(`"sun", "sun"`, each("00:00", "23:59"), "24:00") == "accepted"
  expect hours_refusal("null") == "accepted"
  expect hours_refusal("[]")
    == "zones.Elm St.hours: can't be empty, so leave it out if the zone always charges"
  expect period_refusal("", "08:00", "18:00") == "zones.Elm St.hours[0].days: can't be empty"
  for day in [`"Mon"`, `"monday"`, `""`, "1", "null", `{"mon": []}`] {
    expect period_refusal(day, "08:00", "18:00").starts_with("zones.Elm St.hours[0].days[0]")
  }

  for hours in [`"8 to 6"`, "[null]", `[{"days": ["mon"], "from": "08:00"}]`, `[{"day": 1}]`] {
    expect hours_refusal(hours).starts_with("zones.Elm St.hours")
  }
}

test "a time in hours has to be HH:MM, up to 24:00" {
  time = each("8:00", "08:0", "0800", "08:60", "24:01", "25:00", "08:00:00", "+8:00", " 8:00", "")
  expect period_refusal(`"mon"`, "00:00", time)
    == "zones.Elm St.hours[0].to: must be a time from 00:00 to 24:00, written as HH:MM"
}

test "hours have to begin before they end" {
  (from, to) = each(("18:00", "02:00"), ("08:00", "08:00"), ("24:00", "24:00"), ("18:00", "00:00"))
  expect period_refusal(`"fri"`, from, to)
    == `zones.Elm St.hours[0]: "from" must be before "to", so hours past midnight take two entries`
}

test "a bad holiday is refused, even if no zone has hours" {
  date = each(`"2027-02-29"`, `"2027-1-18"`, `"01/18/2027"`, `"2027-01-18 00:00"`, `""`, "20270118")
  expect refusal(`"zones": {}, "offenses": {}, "holidays": ["2028-02-29", ` + date + "]")
    .starts_with("holidays[1]: ")
}

test "damaged rules are read or refused, and never panic" (position: u16, new_byte: u8?) {
  var bytes = each(copy example_rules, posted_rules())
  index = Int(position) % bytes.size
  if new_byte is some(byte) { bytes[index] = byte } else { bytes.truncate(index) }
  _ = City.parse(bytes) catch e { expect not e.message.is_empty() }
}
