// Reads records from CSV. A file with a bad row is refused whole, since a payment that was skipped
// could leave a mistaken ticket standing.
import csv
import system
import unicode
import zone
import ./city { City, normalize_code }
import ./plates { Plate }
import ./records { Citation, Payment, Sighting, Source, Time }

// Lists all that's wrong with a file, so that it can be mended in one pass.
pub data BadFile { problems: List<Text> }

data Row { line: Int, names: [Text], cells: [Text] }
data BadRow { message: Text }

pub fn read_citations(text: Str, city: City) -> List<Citation> {
  var citations = List<Citation>(), line_of = Map<Text, Int>()
  each_row(text, ["id", "plate", "zone", "issued", "offense"], row => {
    id = read_id(row)
    if line_of.get(id) is some(line) {
      fail BadRow { message: "citation {id} is already on line {line}" }
    }

    line_of[id] = row.line
    citations.push(Citation {
      id,
      plate: Plate(cell(row, "plate")),
      zone: normalize_code(cell(row, "zone")),
      issued: read_time(row, "issued", city),
      offense: normalize_code(cell(row, "offense")),
    })
  })

  citations
}

pub fn read_payments(text: Str, city: City) -> List<Payment> {
  var payments = List<Payment>()
  each_row(text, ["id", "source", "plate", "zone", "start", "end"], row => {
    id = read_id(row)
    source = Source.from_name(cell(row, "source").lower_ascii())
      else fail bad_cell(row, "source", "isn't meter or phone")
    (start, end) = (read_time(row, "start", city), read_time(row, "end", city))
    if end < start { fail bad_cell(row, "end", "is before the start") }

    // A session of no minutes bought nothing, so it mustn't earn a grace period.
    if end == start { return }
    payments.push(Payment {
      id,
      source,
      plate: Plate(cell(row, "plate")),
      zone: normalize_code(cell(row, "zone")),
      start,
      end,
    })
  })

  payments
}

pub fn read_sightings(text: Str, city: City) -> List<Sighting> {
  var sightings = List<Sighting>()
  each_row(text, ["plate", "zone", "seen"], row => {
    sightings.push(Sighting {
      plate: Plate(cell(row, "plate")),
      zone: normalize_code(cell(row, "zone")),
      seen: read_time(row, "seen", city),
    })
  })

  sightings
}

fn each_row(text: Str, columns: [Str], handle: fn(Row) fails BadRow) {
  names = read_header(text, columns)
  var reader = csv.named_line_reader(','), offset = 0, problems = List<Text>()

  // Without these, a stray quote would take the rows below it into its cell.
  (reader.reread_after_error, reader.max_row_bytes) = (true, system.no_limit)
  while read_line(edit reader, text, edit offset) is some(step) {
    match step {
      :need_input => {}
      :invalid(kind) => problems.push("{csv.ParseError { line: reader.error_line(), kind }}")
      :row => {
        // Spreadsheets leave rows of empty cells below the data.
        if reader.row.all(value => value.is_blank()) { continue }
        row = Row { line: reader.line, names, cells: reader.row }
        handle(row) catch e { problems.push("line {row.line}: {e.message}") }
      }
    }
  }

  if not problems.is_empty() { fail BadFile { problems } }
}

// Returns the names of the file's columns, which have to include these.
fn read_header(text: Str, columns: [Str]) -> List<Text> {
  names = {
    var reader = csv.named_reader(text, ',')
    reader.rename_columns(name => name.trim().lower_ascii())
    copy reader.names
  } catch e {
    fail BadFile { problems: ["{e}"] }
  }

  missing = columns.filter(column => not names.has(column))
  if not missing.is_empty() {
    fail BadFile { problems: missing.map(column => "there's no column named {column}") }
  }

  names
}

// Gives the reader its next line, or returns none if no lines are left.
fn read_line(edit reader: csv.LineReader, text: [u8], edit offset: Int) -> csv.LineResult? {
  if reader.reread_next() is some(step) { return step }
  rest = text[offset..]
  if rest.is_empty() {
    return if reader.is_mid_row() { reader.end() } else { none }
  }

  line = rest.first_items(rest.find_or_end('\n') + 1)
  offset += line.size
  reader.add_line(line)
}

fn cell(row: Row, column: Str) -> Text {
  written = row.cells[row.names.find(column) else panic("read_header has checked the names")]

  // Stray quotes in two rows are valid CSV, for one cell that holds all between them.
  if written.has('\n') and written.has(',') {
    fail BadRow { message: "{column} runs into the next row, so look for a stray quote" }
  }

  unicode.trim(written)
}

fn bad_cell(row: Row, column: Str, why: Str) -> BadRow {
  BadRow { message: "{column} \"{cell(row, column)}\" {why}" }
}

fn read_id(row: Row) -> Text {
  id = cell(row, "id")
  if id.is_empty() { fail BadRow { message: "id is blank" } }
  id
}

// Seconds are dropped, so that a decision rests on the same times that its letter shows.
fn read_time(row: Row, column: Str, city: City) -> Time {
  written = cell(row, column)

  // The parser would take a date with no time of day for midnight.
  parsed = (if written.has(':') { zone.parse_iso8601(written) } else { none })
    else fail bad_cell(row, column, "isn't a date and time such as 2027-01-07 14:30")
  moment = match parsed.moment_in(city.time_zone) {
    :unique(moment) => moment
    :ambiguous(_, _) =>
      fail bad_cell(row, column, "came twice as the clocks went back, so add its UTC offset")
    :skipped(_, _) =>
      fail bad_cell(row, column, "was skipped as the clocks went forward, so add its UTC offset")
  }

  Time.of(moment.seconds().floor_div(60)) else panic("a year has four digits")
}
