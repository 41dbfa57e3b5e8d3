import time
import ./corrections
import ./helpers { at, cited, city_from, example_city, example_rules, paid, seen }
import ./records { Payment }

fn citations(rows: Str) -> List<Citation> {
  read_citations("id,plate,zone,issued,offense\n{rows}", example_city())
}

fn payments(rows: Str) -> List<Payment> {
  corrections.apply(
    read_payment_rows("id,source,plate,zone,start,end\n{rows}", example_city())
  ).payments
}

fn issued(written: Str) -> Time { citations("C1,A,101,{written},NOPAY")[0].issued }

test "columns are found by name, and cells are tidied" {
  text = "\u{feff}Offense, Officer, ID,issued,zone,plate\r\n"
    + "nopay,Lee, C1 ,2027-01-07 09:30,a1,ab-1\r\n,,,,,\r\n"
  expect read_citations(text, example_city()) == [cited("AB1", "A1", "09:30")]
  expect payments("P1,Phone,ab 1,101,2027-01-07 09:00,2027-01-07 10:00")
    == [paid("P1", "AB1", "101", "09:00", "10:00")]
}

test "a zone is spelled in the same way in every file" {
  expect payments("P1,phone,A, a1 ,2027-01-07 09:00,2027-01-07 10:00")
    == [paid("P1", "A", "A1", "09:00", "10:00")]
  expect read_sightings("plate,zone,seen\nab-1, a1 ,2027-01-07 09:30", example_city())
    == [seen("AB1", "A1", "09:30")]
}

test "an extension may have the id of the session that it extends" {
  rows = "P1,phone,A,101,2027-01-07 09:00,2027-01-07 10:00\n"
    + "P1,phone,A,101,2027-01-07 10:00,2027-01-07 10:01"
  expect payments(rows)
    == [paid("P1", "A", "101", "09:00", "10:00"), paid("P1", "A", "101", "10:00", "10:01")]
}

test "a time is local unless it has an offset, and loses its seconds" {
  written = each("2027-01-07 09:30", "2027-01-07T09:30:59.9", "2027-01-07T15:30:00Z")
  expect issued("2027-01-07 09:29:60") == at("09:30")
  expect issued(written) == at("09:30")
  expect issued("1969-12-31T23:59:59.5Z") == -1
  expect issued("0000-01-01 00:00") < issued("9999-12-31 23:59")
}

// These are far to each side of UTC, and have odd offsets or summer time in December.
const time_zones: List<Text> = [
  "UTC", "America/Chicago", "America/St_Johns", "America/Santiago", "Etc/GMT+12", "Asia/Tokyo",
  "Australia/Lord_Howe", "Pacific/Kiritimati", "Africa/Monrovia",
]

test "a local time is shown as it was given, on any date and in any time zone" (
  drawn: time.Date,
  clock: time.TimeOfDay,
) {
  for name in time_zones {
    city = city_from(example_rules.replace("America/Chicago", name))
    for date in ["9999-12-31", "0000-01-01", "0001-01-01", "2026-11-01", "{drawn}"] {
      given = "{date} {clock.hour.zero_pad(2)}:{clock.minute.zero_pad(2)}"
      text = "plate,zone,seen\nA,101,{given}:{clock.second.zero_pad(2)}"
      sightings = read_sightings(text, city) catch e {
        expect e.problems[0].ends_with("so add its UTC offset")
        continue
      }

      expect (name, city.format_clock("%F %R", sightings[0].seen)) == (name, given)
      expect "{city.date_of(sightings[0].seen)}" == date
    }
  }
}

test "a time that could mean two things is refused" {
  written = each("2026-11-01 01:30", "2027-03-14 02:30", "2027-01-07", "01/07/2027 09:30", "")
  expect issued(written) fails BadFile { .. }
  expect issued("2026-11-01 01:30-06:00") - issued("2026-11-01 01:30-05:00") == 60
}

test "a session of no minutes is left out" {
  expect payments("P1,meter,A,101,2027-01-07 09:00,2027-01-07 09:00") == []
}

test "every bad row is reported, with its line" {
  rows = """
    P1,cash,A,101,2027-01-07 09:00,2027-01-07 10:00
    P2,meter,A,101,2027-01-07 09:00,2027-01-07 10:00
    P3,meter,A,101,2027-01-07 09:00,2027-01-07 08:00
    ,meter,A,101,2027-01-07 09:00,2027-01-07 10:00
    """
  _ = payments(rows) catch e {
    expect e.problems == [
      `line 2: source "cash" isn't meter or phone`,
      `line 4: end "2027-01-07 08:00" is before the start`,
      "line 5: id is blank",
    ]
    return
  }

  panic("the file was accepted")
}

fn problems_in(rows: Str) -> List<Text> {
  _ = citations(rows) catch e { return e.problems }
  []
}

test "a row that isn't valid CSV doesn't hide the bad rows after it" {
  expect problems_in("x,A\ny,A,101,bad,NOPAY") == [
    "a row has a different number of cells than the header, on line 2",
    `line 3: issued "bad" isn't a date and time such as 2027-01-07 14:30`,
  ]
}

// The cells of a citation after its id.
table Written      | cells: Str                            | is_bad: Bool {
  plain            | "A,101,2027-01-07 09:30,NOPAY"        | false
  quoted           | "\"A\",101,2027-01-07 09:30,NOPAY"    | false
  on_two_lines     | "\"A\nB\",101,2027-01-07 09:30,NOPAY" | false
  bad_time         | "A,101,bad,NOPAY"                     | true
  too_short        | "A"                                   | true
  too_long         | "A,101,2027-01-07 09:30,NOPAY,more"   | true
  stray_quote      | "A\"B,101,2027-01-07 09:30,NOPAY"     | true
  text_after_quote | "\"A\"B,101,2027-01-07 09:30,NOPAY"   | true
  unclosed_quote   | "\"A,101,2027-01-07 09:30,NOPAY"      | true
  stray_cr         | "A\rB,101,2027-01-07 09:30,NOPAY"     | true
}

// A problem begins "line 2: " or has ", on line 2".
fn line_named(problem: Str) -> Int? {
  (try (try problem.cut_text("line ").1).words().first()).trim_suffix(":").to_int()
}

test "just the bad rows are reported, whatever is above them" {
  ending = each("\n", "\r\n")
  var rows = "", bad_lines = List<Int?>()
  for id, row in [each(Written.all), each(Written.all), each(Written.all)] {
    if id > 0 { rows.add(ending) }
    if row.is_bad { bad_lines.push(rows.count("\n") + 2) }
    rows.add("C{id},{row.cells}")
  }

  expect problems_in(rows).map(problem => line_named(problem)) == bad_lines
  if bad_lines.is_empty() {
    expect citations(rows).map(it => it.id) == ["C0", "C1", "C2"]
  }
}

test "a quoted cell keeps its line breaks, and may be of any length" {
  id = each("C\r\n\n1", "C".repeat(1 << 21))
  expect citations("\n\"{id}\",A,101,2027-01-07 09:30,NOPAY\n\n").map(it => it.id) == [id]
}

test "a header may follow blank lines or a byte-order mark, but can't repeat a name" {
  text = "\"plate\",zone,seen\nA,101,2027-01-07 09:30"
  expect read_sightings(each("\u{feff}", "\n\r\n", "\u{feff}\n") + text, example_city())
    == [seen("A", "101", "09:30")]
  expect read_sightings("plate,zone,seen, Zone\nA", example_city()) fails BadFile {
    problems: ["two columns have the same name, on line 1"],
  }
}

test "a citation can't be listed twice" {
  expect citations(
    "C1,A,101,2027-01-07 09:30,NOPAY\nC1,B,101,2027-01-07 09:31,NOPAY"
  ) fails BadFile { problems: ["line 3: citation C1 is already on line 2"] }
}

test "a missing column, an empty file or broken CSV is refused" {
  expect read_citations("id,plate,zone,offense\n", example_city()) fails BadFile {
    problems: ["there's no column named issued"],
  }

  expect read_payment_rows("", example_city()) fails BadFile { .. }
  expect citations(each("C1,A", "\"C1,A,101,2027-01-07 09:30,NOPAY")) fails BadFile { .. }
}

test "a damaged file is read or refused, and never panics" (position: u16, new_byte: u8?) {
  var bytes = copy "id,source,plate,zone,start,end\n\"P1\",meter,A1,101,2027-01-07 09:00,2027-01-07T16:00:30Z\n".bytes
  index = Int(position) % bytes.size
  if new_byte is some(byte) { bytes[index] = byte } else { bytes.truncate(index) }
  _ = read_payment_rows(bytes.utf8_lossy(), example_city()) catch e {
    expect not e.problems.is_empty()
  }
}

// The library's plain reader, which stops at the first invalid row, with README.md's rule on cells.
fn plain_rows(text: Str) -> List<List<Text>>? {
  var reader = csv.named_reader(text, ',') catch _ { return none }
  rows = reader.read_all() catch _ { return none }
  for row in rows {
    if row.any(it => it.contains(",") and (it.contains("\n") or it.contains("\r"))) { return none }
  }

  rows.filter(row => row.any(value => not value.is_blank()))
}

fn handled_rows(text: Str) -> List<List<Text>>? {
  var rows = List<List<Text>>()
  each_row(text, ["a"], row => rows.push(copy row.cells)) catch _ { return none }
  rows
}

test "reading on past invalid rows never accepts a broken file, or loses a row of a good one" {
  var texts: List<Text> = ["a,b\n"]
  for _ in 0..6 {
    texts =
      texts.flat_map(text => ["x", ",", "\"", "\n", "\r", "\u{feff}"].map(more => text + more))
    for text in texts {
      expect (text, handled_rows(text)) == (text, plain_rows(text))
    }
  }
}

// The header is read twice, and the cells are looked up by the first reading's names.
test "whatever is above the header, a row's cells are its own" {
  odd = ["", ",", "\"", "\n", "\r", " ", "\u{feff}"]
  text = "{each(odd)}{each(odd)}{each(odd)}plate,zone,seen\nA,101,2027-01-07 09:30"
  sightings = read_sightings(text, example_city()) catch _ { return }
  expect sightings == [seen("A", "101", "09:30")]
}

test "two ditto marks don't make one citation of two" {
  rows = """
    C1,A,101,2027-01-07 09:30,NOPAY
    C2,B,",2027-01-07 09:31,NOPAY
    C3,C,",2027-01-07 09:32,NOPAY
    """
  expect problems_in(rows) == ["line 3: zone runs into the next row, so look for a stray quote"]
}

fn stray_quote_in(where_and_what: Str) -> List<Text> {
  ["{where_and_what} runs into the next row, so look for a stray quote"]
}

fn problems_in_sightings(text: Str) -> List<Text> {
  _ = read_sightings(text, example_city()) catch e { return e.problems }
  []
}

test "any cell with a line break and a comma is refused, on the line where its row begins" {
  quoted = "\"{each("a,b\nc", ",\n", "\r\n,", "a\r,")}\""
  (header, row) = ("plate,zone,seen", "A,101,2027-01-07 09:30")
  (text, where_and_what) = each(
    ("{header},a,Notes\n{row},\"x\ny\",{quoted}", "line 2: notes"),
    ("{header},\n{row},\n,,,{quoted}", "line 3: column 4"),
    ("{header}\n\"x\ny\",{quoted}\n{row}", "line 2: a cell"),
    ("{header}\n{row},x,{quoted}\n{row}", "line 2: a cell"),
    ("\u{feff}\n{header},{quoted}\n{row},x", "line 2: the header"),
    ("plate,plate,{quoted}", "line 1: the header"),
  )
  expect problems_in_sightings(text) == stray_quote_in(where_and_what)
}

test "a header that takes in a record is refused, even with no comma between the quotes" {
  time = "2027-01-07 09:30"
  text = each(
    "plate,zone,seen,\"notes\nA\",101,{time},x\n",
    "seen,plate,zone,\"notes\r\n {time}\",A,101,x\r\n",
    "plate,zone,\"seen\n\",101,{time}\n",
    "plate,zone,seen,\"notes\nA\",101,{time},x\nB,101,{time},\"x\nC\",101,{time},x\n",
  )
  expect problems_in_sightings(text) == stray_quote_in("line 1: the header")
}

test "a column's name may have a line break or a comma" {
  header = "plate,zone,seen,\"rate\n8:00 to 18:00\",\"a, b\",c,d\n"
  expect read_sightings(header, example_city()) == []
  expect read_sightings(header + "A,101,2027-01-07 09:30,\"x\ny\",,,", example_city())
    == [seen("A", "101", "09:30")]
}

// A row's first cell is its number, and `row` has the rest.
fn check_stray_quotes(header: Str, row: Str, count_records: fn(Str) -> Int fails BadFile) {
  (names, before, after) =
    each(("{header}", "", ""), ("memo,{header}", ",", ""), ("{header},notes", "", ",x"))
  rows = each(1, 3)
  file = "{names}\n" + List.filled_by(rows, index => "{before}{index + 1},{row}{after}\n").join("")
  expect count_records(file) == rows
  for second in 0..=file.size {
    for first in 0..=second {
      text = "{file[..first]}\"{file[first..second]}\"{file[second..]}"
      count = count_records(text) catch _ { continue }
      expect (text, count) == (text, rows)
    }
  }
}

type FileKind = citations | payments | sightings

test "wherever two stray quotes fall, a file keeps all of its records or is refused" {
  (city, start, end) = (example_city(), "2027-01-07 09:00", "2027-01-07 10:00")
  match each(FileKind.all) {
    :citations => check_stray_quotes(
      "id,plate,zone,issued,offense",
      "A,101,{start},NOPAY",
      text => read_citations(text, city).size,
    )
    :payments => check_stray_quotes(
      "id,source,plate,zone,start,end",
      "meter,A,101,{start},{end}",
      text => read_payment_rows(text, city).size,
    )
    :sightings =>
      check_stray_quotes("plate,zone,seen", "101,{start}", text => read_sightings(text, city).size)
  }
}
