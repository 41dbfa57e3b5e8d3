import ./helpers { at, cited, example_city, paid }

fn citations(rows: Str) -> List<Citation> {
  read_citations("id,plate,zone,issued,offense\n{rows}", example_city())
}

fn payments(rows: Str) -> List<Payment> {
  read_payments("id,source,plate,zone,start,end\n{rows}", example_city())
}

fn issued(written: Str) -> Time { citations("C1,A,101,{written},NOPAY")[0].issued }

test "columns are found by name, and cells are tidied" {
  text = "\u{feff}Offense, Officer, ID,issued,zone,plate\r\n"
    + "nopay,Lee, C1 ,2027-01-07 09:30,a1,ab-1\r\n,,,,,\r\n"
  expect read_citations(text, example_city()) == [cited("AB1", "A1", "09:30")]
  expect payments("P1,Phone,ab 1,101,2027-01-07 09:00,2027-01-07 10:00")
    == [paid("P1", "AB1", "101", "09:00", "10:00")]
}

test "a time is local unless it has an offset, and loses its seconds" {
  written = each("2027-01-07 09:30", "2027-01-07T09:30:59.9", "2027-01-07T15:30:00Z")
  expect issued(written) == at("09:30")
  expect issued("1969-12-31T23:59:59.5Z") == -1
  expect issued("0000-01-01 00:00") < issued("9999-12-31 23:59")
}

test "a time that could mean two things is refused" {
  written = each("2026-11-01 01:30", "2027-03-14 02:30", "2027-01-07", "01/07/2027 09:30", "")
  expect issued(written) fails BadFile { .. }
  expect issued("2026-11-01 01:30-06:00") - issued("2026-11-01 01:30-05:00") == 60
}

test "a session of no minutes is left out" {
  expect payments("P1,meter,A,101,2027-01-07 09:00,2027-01-07 09:00") == []
}

test "every bad row is reported, with its line" {
  rows = """
    P1,cash,A,101,2027-01-07 09:00,2027-01-07 10:00
    P2,meter,A,101,2027-01-07 09:00,2027-01-07 10:00
    P3,meter,A,101,2027-01-07 09:00,2027-01-07 08:00
    ,meter,A,101,2027-01-07 09:00,2027-01-07 10:00
    """
  _ = payments(rows) catch e {
    expect e.problems == [
      `line 2: source "cash" isn't meter or phone`,
      `line 4: end "2027-01-07 08:00" is before the start`,
      "line 5: id is blank",
    ]
    return
  }

  panic("the file was accepted")
}

test "a citation can't be listed twice" {
  expect citations(
    "C1,A,101,2027-01-07 09:30,NOPAY\nC1,B,101,2027-01-07 09:31,NOPAY"
  ) fails BadFile { problems: ["line 3: citation C1 is already on line 2"] }
}

test "a missing column, an empty file or broken CSV is refused" {
  expect read_citations("id,plate,zone,offense\n", example_city()) fails BadFile {
    problems: ["there's no column named issued"],
  }

  expect read_payments("", example_city()) fails BadFile { .. }
  expect citations(each("C1,A", "\"C1,A,101,2027-01-07 09:30,NOPAY")) fails BadFile { .. }
}

test "a damaged file is read or refused, and never panics" (position: u16, new_byte: u8?) {
  var bytes = copy "id,source,plate,zone,start,end\n\"P1\",meter,A1,101,2027-01-07 09:00,2027-01-07T16:00:30Z\n".bytes
  index = Int(position) % bytes.size
  if new_byte is some(byte) { bytes[index] = byte } else { bytes.truncate(index) }
  _ = read_payments(bytes.utf8_lossy(), example_city()) catch e { expect not e.problems.is_empty() }
}
