// Reads records from CSV. A file with a bad row is refused whole, since a payment that was skipped
// could leave a mistaken ticket standing.
import csv
import unicode
import zone
import ./city { City, normalize_code }
import ./plates { Plate }
import ./records { Citation, Payment, Sighting, Source, Time }

// Lists all that's wrong with a file, so that it can be mended in one pass.
pub data BadFile { problems: List<Text> }

data BadRow { message: Text }

pub fn read_citations(text: Str, city: City) -> List<Citation> {
  var citations = List<Citation>(), line_of = Map<Text, Int>()
  each_row(text, ["id", "plate", "zone", "issued", "offense"], row => {
    id = read_id(row)
    if line_of.get(id) is some(line) {
      fail BadRow { message: "citation {id} is already on line {line}" }
    }

    line_of[id] = row.line
    citations.push(Citation {
      id,
      plate: Plate(cell(row, "plate")),
      zone: normalize_code(cell(row, "zone")),
      issued: read_time(row, "issued", city),
      offense: normalize_code(cell(row, "offense")),
    })
  })

  citations
}

pub fn read_payments(text: Str, city: City) -> List<Payment> {
  var payments = List<Payment>()
  each_row(text, ["id", "source", "plate", "zone", "start", "end"], row => {
    id = read_id(row)
    source = Source.from_name(cell(row, "source").lower_ascii())
      else fail bad_cell(row, "source", "isn't meter or phone")
    (start, end) = (read_time(row, "start", city), read_time(row, "end", city))
    if end < start { fail bad_cell(row, "end", "is before the start") }

    // A session of no minutes bought nothing, so it mustn't earn a grace period.
    if end == start { return }
    payments.push(Payment {
      id,
      source,
      plate: Plate(cell(row, "plate")),
      zone: normalize_code(cell(row, "zone")),
      start,
      end,
    })
  })

  payments
}

pub fn read_sightings(text: Str, city: City) -> List<Sighting> {
  var sightings = List<Sighting>()
  each_row(text, ["plate", "zone", "seen"], row => {
    sightings.push(Sighting {
      plate: Plate(cell(row, "plate")),
      zone: normalize_code(cell(row, "zone")),
      seen: read_time(row, "seen", city),
    })
  })

  sightings
}

fn each_row(text: Str, columns: [Str], handle: fn(csv.Reader) fails BadRow) {
  var problems = List<Text>()
  {
    var reader = csv.named_reader(text, ',')
    reader.rename_columns(name => name.trim().lower_ascii())
    for column in columns {
      if not reader.names.has(column) { problems.push("there's no column named {column}") }
    }

    if problems.is_empty() {
      while reader.next() {
        // Spreadsheets leave rows of empty cells below the data.
        if reader.row.all(value => value.is_blank()) { continue }
        handle(reader) catch e { problems.push("line {reader.line}: {e.message}") }
      }
    }
  } catch e {
    problems.push("{e}")
  }

  if not problems.is_empty() { fail BadFile { problems } }
}

fn cell(row: csv.Reader, column: Str) -> Text {
  unicode.trim(row.get(column) else panic("each_row has checked the header"))
}

fn bad_cell(row: csv.Reader, column: Str, why: Str) -> BadRow {
  BadRow { message: "{column} \"{cell(row, column)}\" {why}" }
}

fn read_id(row: csv.Reader) -> Text {
  id = cell(row, "id")
  if id.is_empty() { fail BadRow { message: "id is blank" } }
  id
}

// Seconds are dropped, so that a decision rests on the same times that its letter shows.
fn read_time(row: csv.Reader, column: Str, city: City) -> Time {
  written = cell(row, column)

  // The parser would take a date with no time of day for midnight.
  parsed = (if written.has(':') { zone.parse_iso8601(written) } else { none })
    else fail bad_cell(row, column, "isn't a date and time such as 2027-01-07 14:30")
  moment = match parsed.moment_in(city.time_zone) {
    :unique(moment) => moment
    :ambiguous(_, _) =>
      fail bad_cell(row, column, "came twice as the clocks went back, so add its UTC offset")
    :skipped(_, _) =>
      fail bad_cell(row, column, "was skipped as the clocks went forward, so add its UTC offset")
  }

  Time.of(moment.seconds().floor_div(60)) else panic("a year has four digits")
}
