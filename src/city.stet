// The city's rules, as its rules file gives them.
import json { Json }
import time { Date }
import tzdata
import unicode
import zone
import ./clocks
import ./hours { Calendar, Hours }
import ./plates { Lookalikes, Plate }
import ./records { Time }
import ./weeks { Period, Week }

// Payment answers only the first kind. It's evidence in the second, and irrelevant to the third.
pub type OffenseKind = unpaid | overstay | unrelated

// The description completes "issued for …" in a letter.
pub type Description = Text where not it.is_blank(), "can't be blank"
pub data Offense { kind: OffenseKind, description: Description }

pub type MaxStay = u32 where it > 0, "can't be 0, so leave it out if there's no limit"
pub data ZoneRules { max_stay_minutes: MaxStay?, hours: Hours }

type Periods = List<Period>
  where it.size > 0, "can't be empty, so leave it out if the zone always charges"

data ZoneEntry { max_stay_minutes: MaxStay?, hours: Periods? }

data RulesFile {
  time_zone: Text,
  grace_before_minutes: u32 = 0,
  grace_after_minutes: u32 = 0,
  same_visit_minutes: u32 = 240,
  forgive_several_mistakes: Bool = false,
  lookalikes: List<Text> = ["0OQ", "1IL", "2Z", "5S", "6G", "8B"],
  placeholders: List<Text> = ["NONE", "NOPLATE", "NOTAG", "TEMP", "UNKNOWN"],
  holidays: List<Date> = [],
  zones: Map<Text, ZoneEntry>,
  neighbors: List<(Text, Text)> = [],
  offenses: Map<Text, Offense>,
}

RulesFile is Json

pub type City {
  pub readonly time_zone: zone.Zone,
  pub readonly grace_before: u32,
  pub readonly grace_after: u32,
  pub readonly same_visit: u32,
  pub readonly forgives_several_mistakes: Bool,
  pub readonly lookalikes: Lookalikes,
  pub readonly zones: Map<Text, ZoneRules>,
  pub readonly offenses: Map<Text, Offense>,
  neighbors: Set<(Text, Text)>,
  placeholders: Set<Plate>,
}

pub data BadRules { message: Text }

// Zones and offenses are compared in this form, since each vendor spells them in its own way.
pub fn normalize_code(written: Str) -> Text { unicode.upper(unicode.trim(written)) }

pub fn City.parse(source: [u8]) -> City {
  file = json.decode_strict<RulesFile>(source) catch e {
    // The error's own text hides the names that came from the file.
    fail BadRules { message: if e.path.is_empty() { "{e.reason}" } else { "{e.path}: {e.reason}" } }
  }

  time_zone = tzdata.load(file.time_zone) else fail BadRules {
    message: "time_zone: \"{file.time_zone}\" isn't a name such as America/Chicago",
  }

  zones = read_zones(file.zones, Frozen.of(Calendar(time_zone, file.holidays)))
  City {
    time_zone,
    grace_before: file.grace_before_minutes,
    grace_after: file.grace_after_minutes,
    same_visit: file.same_visit_minutes,
    forgives_several_mistakes: file.forgive_several_mistakes,
    lookalikes: read_lookalikes(file.lookalikes),
    placeholders: read_placeholders(file.placeholders),
    neighbors: read_neighbors(file.neighbors, zones),
    zones,
    offenses: by_code("offenses", file.offenses),
  }
}

// The same rules, with forgive_several_mistakes set to false.
pub spec fn City.without_forgiveness(self) -> City {
  City { ..self, forgives_several_mistakes: false }
}

// A placeholder such as NONE is read as a blank, so that nothing later can take it for a plate.
pub fn City.read_plate(self, written: Str) -> Plate {
  plate = Plate(written)
  if @placeholders.has(plate) { Plate("") } else { plate }
}

// Says whether two zones are the same, or neighbors. A neighbor's neighbor isn't close.
pub fn City.are_close(self, a: Text, b: Text) -> Bool {
  claim result == (a == b or any pair in @neighbors { pair == (a, b) or pair == (b, a) })

  a == b or @neighbors.has((a, b)) or @neighbors.has((b, a))
}

// A code that the rules don't list, such as 0101 or a blank, could stand for any zone.
pub fn City.may_be_close(self, a: Text, b: Text) -> Bool {
  @are_close(a, b) or not @zones.has(a) or not @zones.has(b)
}

pub fn City.date_of(self, time: Time) -> Date { clocks.local_time(@time_zone, time).date }

// Writes a time as the city's clocks showed it, by a strftime pattern that has no time zone.
pub fn City.format(self, pattern: Str, time: Time) -> Text {
  local = clocks.local_time(@time_zone, time)
  zone.format(pattern, local.date.at(local.time))
}

// The same, followed by a name such as CDT if the clocks showed that time twice.
pub fn City.format_clock(self, pattern: Str, time: Time) -> Text {
  shown = @format(pattern, time)
  if @time_zone.to_moment(clocks.local_time(@time_zone, time)) is :ambiguous(_, _) {
    "{shown} {clocks.offset_at(@time_zone, time).name}"
  } else {
    shown
  }
}

fn by_code<T: Copy + Owned>(setting: Str, written: Map<Text, T>) -> Map<Text, T> {
  var entries = Map<Text, T>()
  for name, value in written {
    code = normalize_code(name)
    if code.is_empty() {
      fail BadRules { message: "{setting}: a name can't be blank" }
    }

    if entries.has(code) {
      fail BadRules { message: "{setting}: {code} is listed twice" }
    }

    entries[code] = value
  }

  entries
}

fn read_zones(entries: Map<Text, ZoneEntry>, calendar: Frozen<Calendar>) -> Map<Text, ZoneRules> {
  var zones = Map<Text, ZoneRules>()
  for code, entry in by_code("zones", entries) {
    zones[code] = ZoneRules {
      max_stay_minutes: entry.max_stay_minutes,
      hours: if entry.hours is some(periods) { :weekly(Week(periods), calendar) } else { :always },
    }
  }

  zones
}

fn read_lookalikes(groups: [Text]) -> Lookalikes {
  Lookalikes(groups) catch problem {
    fail BadRules {
      message: match problem {
        :not_letter_or_digit => "lookalikes: a group may have only A to Z and 0 to 9"
        :repeated(char) => "lookalikes: {char} is listed twice"
      },
    }
  }
}

fn read_placeholders(words: [Text]) -> Set<Plate> {
  if words.first_where(word => Plate(word).is_missing()) is some(empty) {
    fail BadRules { message: "placeholders: \"{empty}\" has no letter or digit" }
  }

  Set.of(words.map(word => Plate(word)))
}

fn read_neighbors(pairs: [(Text, Text)], zones: Map<Text, ZoneRules>) -> Set<(Text, Text)> {
  Set.of(pairs.map(((a, b)) => (listed_zone(a, zones), listed_zone(b, zones))))
}

fn listed_zone(name: Str, zones: Map<Text, ZoneRules>) -> Text {
  code = normalize_code(name)
  if not zones.has(code) {
    fail BadRules { message: "neighbors: \"{name}\" isn't in zones" }
  }

  code
}
