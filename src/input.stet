// Reads records from CSV. A file with a bad row is refused whole, since a payment that was skipped
// could leave a mistaken ticket standing.
import csv
import system
import unicode
import zone
import ./city { City, normalize_code }
import ./plates { Plate }
import ./records { Citation, PaymentRow, Sighting, Source, Time }

// Lists all that's wrong with a file, so that it can be mended in one pass.
pub data BadFile { problems: List<Text> }

data Row { line: Int, names: [Text], cells: [Text] }
data BadRow { message: Text }

const line_breaks = ascii_set("\r\n")

pub fn read_citations(text: Str, city: City) -> List<Citation> {
  var citations = List<Citation>(), line_of = Map<Text, Int>()
  each_row(text, ["id", "plate", "zone", "issued", "offense"], row => {
    id = read_id(row)
    if line_of.get(id) is some(line) {
      fail BadRow { message: "citation {id} is already on line {line}" }
    }

    line_of[id] = row.line
    citations.push(Citation {
      id,
      plate: city.read_plate(cell(row, "plate")),
      shown_plate: Plate(cell(row, "plate")).text,
      zone: normalize_code(cell(row, "zone")),
      issued: read_time(row, "issued", city),
      offense: normalize_code(cell(row, "offense")),
    })
  })

  citations
}

pub fn read_payment_rows(text: Str, city: City) -> List<PaymentRow> {
  var rows = List<PaymentRow>()
  each_row(text, ["id", "source", "plate", "zone", "start", "end"], row => {
    id = read_id(row)
    source = Source.from_name(cell(row, "source").lower_ascii())
      else fail bad_cell(row, "source", "isn't meter or phone")
    (start, end) = (read_time(row, "start", city), read_time(row, "end", city))
    if end < start { fail bad_cell(row, "end", "is before the start") }
    rows.push(PaymentRow {
      id,
      source,
      plate: city.read_plate(cell(row, "plate")),
      zone: normalize_code(cell(row, "zone")),
      start,
      end,
    })
  })

  rows
}

pub fn read_sightings(text: Str, city: City) -> List<Sighting> {
  var sightings = List<Sighting>()
  each_row(text, ["plate", "zone", "seen"], row => {
    sightings.push(Sighting {
      plate: city.read_plate(cell(row, "plate")),
      zone: normalize_code(cell(row, "zone")),
      seen: read_time(row, "seen", city),
    })
  })

  sightings
}

fn each_row(text: Str, columns: [Str], handle: fn(Row) fails BadRow) {
  names = read_header(text, columns)
  var reader = csv.named_line_reader(','), offset = 0, problems = List<Text>()

  // Without these, a stray quote would take the rows below it into its cell.
  (reader.reread_after_error, reader.max_row_bytes) = (true, system.no_limit)
  while read_line(edit reader, text, edit offset) is some(step) {
    match step {
      :need_input => {}
      :invalid(kind) => problems.push(describe_invalid(reader, kind))
      :row => {
        // Spreadsheets leave rows of empty cells below the data.
        if reader.row.all(value => value.is_blank()) { continue }
        row = Row { line: reader.line, names, cells: reader.row }
        if row.cells.find_where(value => may_hold_rows(value)) is some(at) {
          column = if names[at].is_empty() { "column {at + 1}" } else { names[at] }
          problems.push(stray_quote_problem(row.line, column))
          continue
        }

        handle(row) catch e { problems.push("line {row.line}: {e.message}") }
      }
    }
  }

  if not problems.is_empty() { fail BadFile { problems } }
}

// Returns the names of the file's columns, which have to include these.
fn read_header(text: Str, columns: [Str]) -> List<Text> {
  names = {
    check_header_quotes(text)
    var reader = csv.named_reader(text, ',')
    reader.rename_columns(name => name.trim().lower_ascii())
    copy reader.names
  } catch csv.ParseError(e) {
    fail BadFile { problems: ["{e}"] }
  }

  missing = columns.filter(column => not names.has(column))
  if not missing.is_empty() {
    fail BadFile { problems: missing.map(column => "there's no column named {column}") }
  }

  names
}

// Looks at the header as it was written, since trimming a name could remove its line break.
fn check_header_quotes(text: Str) {
  var reader = csv.reader(text, ',')
  if not reader.next() { return }
  if reader.row.any(name => may_hold_rows(name)) or is_joined_to_record(reader.row) {
    fail BadFile { problems: [stray_quote_problem(reader.line, "the header")] }
  }
}

// Stray quotes in two rows are valid CSV, for one cell that holds all between them.
fn may_hold_rows(written: Str) -> Bool { written.has(',') and has_line_break(written) }

// Quotes from a row's last cell to the next row's first hold no comma. They make any other row too
// long, but a header may be any length. The record's time gives it away.
fn is_joined_to_record(names: [Text]) -> Bool {
  joint = names.find_where(name => has_line_break(name)) else return false
  names[joint..].any(name => {
    name.split_in(line_breaks).any(part => parse_time(unicode.trim(part)) is not none)
  })
}

fn has_line_break(written: Str) -> Bool { written.find_in(line_breaks) is not none }

fn stray_quote_problem(line: Int, subject: Str) -> Text {
  "line {line}: {subject} runs into the next row, so look for a stray quote"
}

// Stray quotes in two different columns make a row of the wrong length. The reader doesn't give
// such a row's cells, so they're read again. A row that's broken in another way too has none.
fn describe_invalid(reader: csv.LineReader, kind: csv.ErrorKind) -> Text {
  problem = "{csv.ParseError { line: reader.error_line(), kind }}"
  if kind is not :wrong_cell_count { return problem }
  rows = csv.rows(reader.raw_lines().utf8_lossy(), ',') catch _ { return problem }
  if rows.any(cells => cells.any(value => may_hold_rows(value))) {
    return stray_quote_problem(reader.line, "a cell")
  }

  problem
}

// Gives the reader its next line, or returns none if no lines are left.
fn read_line(edit reader: csv.LineReader, text: [u8], edit offset: Int) -> csv.LineResult? {
  if reader.reread_next() is some(step) { return step }
  rest = text[offset..]
  if rest.is_empty() {
    return if reader.is_mid_row() { reader.end() } else { none }
  }

  line = rest.first_items(rest.find_or_end('\n') + 1)
  offset += line.size
  reader.add_line(line)
}

fn cell(row: Row, column: Str) -> Text {
  unicode.trim(row.cells[row.names.find(column) else panic("read_header has checked the names")])
}

fn bad_cell(row: Row, column: Str, why: Str) -> BadRow {
  BadRow { message: "{column} \"{cell(row, column)}\" {why}" }
}

fn read_id(row: Row) -> Text {
  id = cell(row, "id")
  if id.is_empty() { fail BadRow { message: "id is blank" } }
  id
}

// Seconds are dropped, so that a decision rests on the same times that its letter shows.
fn read_time(row: Row, column: Str, city: City) -> Time {
  parsed = parse_time(cell(row, column))
    else fail bad_cell(row, column, "isn't a date and time such as 2027-01-07 14:30")
  moment = match parsed.moment_in(city.time_zone) {
    :unique(moment) => moment
    :ambiguous(_, _) =>
      fail bad_cell(row, column, "came twice as the clocks went back, so add its UTC offset")
    :skipped(_, _) =>
      fail bad_cell(row, column, "was skipped as the clocks went forward, so add its UTC offset")
  }

  // On early dates, a time zone's offset has seconds too. Rounding up keeps the local minute.
  minute_began = moment.seconds() - parsed.local_time().time.second
  Time.of(minute_began.ceil_div(60)) else panic("a year has four digits")
}

fn parse_time(written: Str) -> zone.ParsedTime? {
  // The parser would take a date with no time of day for midnight.
  if written.has(':') { zone.parse_iso8601(written) } else { none }
}
