// These tests run the real main on a simulated machine.
import csv
import server/scenarios { CommandResult, run_command, start_command, write_file }
import ./command/cases { Case, citations_header, payments_header, refused, sightings_header }
import ./helpers { example_rules, posted_rules, rules_with_hours, with_forgiveness, with_setting }
import ./records { Source }

const citations = """
  id,plate,zone,issued,offense
  C2,ABC123,101,2027-01-07 10:30,NOPAY
  C1,ABC123,101,2027-01-07 10:30,HYDRANT
  """

// Installs the command, with the example's rules and one car's records.
pub fn with_command(scene: fn()) {
  scenarios.run(main, autostart: false, () => {
    write_file("rules.json", example_rules)
    write_file("citations.csv", citations)
    write_file(
      "meters.csv",
      payments_header + "M1,meter,ABC123,101,2027-01-07 09:00,2027-01-07 10:00\n",
    )
    write_file(
      "phones.csv",
      payments_header + "P1,phone,abc-123,101,2027-01-07T16:00Z,2027-01-07T17:00Z\n",
    )
    scene()
  })
}

test "a meter session is extended by phone, in another file" with scenarios {
  expected = """
    C2: cancel (paid)
      Citation C2, issued on January 7, 2027 at 10:30 AM for parking without payment, is canceled because you paid for zone 101 from 9:00 AM to 11:00 AM (2 hours of paid time in 2 sessions).
      - meter M1: ABC123 in zone 101, 2027-01-07 09:00 to 2027-01-07 10:00
      - phone P1: ABC123 in zone 101, 2027-01-07 10:00 to 2027-01-07 11:00

    C1: uphold (unrelated_offense)
      Citation C1, issued on January 7, 2027 at 10:30 AM for blocking a fire hydrant, is upheld because paying for parking does not excuse this offense.
      - meter M1: ABC123 in zone 101, 2027-01-07 09:00 to 2027-01-07 10:00
      - phone P1: ABC123 in zone 101, 2027-01-07 10:00 to 2027-01-07 11:00

    2 citations: 1 to cancel, 0 to review, 1 to uphold

    """
  with_command(() => {
    expect run_command("--rules rules.json citations.csv meters.csv phones.csv")
      == CommandResult { stdout: expected }
  })
}

test "bad data gives exit code 1, and no rulings" with scenarios {
  with_command(() => {
    write_file("phones.csv", payments_header + "P1,card,A,101,2027-01-07 09:00,2027-01-07 10:00\n")
    expect run_command("--rules rules.json citations.csv meters.csv phones.csv")
      == refused("phones.csv: line 2: source \"card\" isn't meter or phone")

    write_file("rules.json", "[]")
    expect run_command("--rules rules.json citations.csv meters.csv")
      == refused("rules.json: must be an object")
  })
}

test "a missing file or argument gives exit code 2" with scenarios {
  with_command(() => {
    expect run_command("--rules rules.json citations.csv x")
      == CommandResult { exit_code: 2, stderr: "paid-parking: \"x\": no such file or folder\n" }
    expect run_command("--rules rules.json citations.csv").exit_code == 2
    expect run_command("citations.csv meters.csv").exit_code == 2
  })
}

test "a record can't add a line to the report, or control the terminal" with scenarios {
  with_command(() => {
    write_file("citations.csv", citations.replace("C2", "\"C\n\u{1b}2\""))
    report = run_command("--rules rules.json citations.csv meters.csv").stdout
    expect report.starts_with("C\u{fffd}\u{fffd}2: uphold") and not report.contains("\u{1b}")
  })
}

test "a sighting or another citation keeps a near match from being borrowed" with scenarios {
  with_command(() => {
    near = citations_header + "C1,ABC132,101,2027-01-07 09:30,NOPAY\n"
    write_file("near.csv", near)
    write_file("both.csv", near + "C2,ABC123,101,2027-01-07 09:40,HYDRANT\n")
    write_file("seen.csv", sightings_header + "abc 123,101,2027-01-07 09:40\n")
    expect run_command("--rules rules.json near.csv meters.csv").stdout
      .starts_with("C1: cancel (mistyped_plate)")
    for files in ["both.csv", "--sightings seen.csv near.csv"] {
      expect run_command("--rules rules.json {files} meters.csv").stdout
        .starts_with("C1: uphold (other_cars_payment)")
    }
  })
}

test "CSV has a row for each citation, and no formulas" with scenarios {
  expected = """
    citation,plate,outcome,reason,payments,sentence
    C2,ABC123,uphold,expired,"meter M1: ABC123 in zone 101, 2027-01-07 09:00 to 2027-01-07 10:00","Citation C2, issued on January 7, 2027 at 10:30 AM for parking without payment, is upheld because the paid time had ended 30 minutes earlier, at 10:00 AM."
    C1,ABC123,uphold,unrelated_offense,,"Citation C1, issued on January 7, 2027 at 10:30 AM for blocking a fire hydrant, is upheld because paying for parking does not excuse this offense."

    """
  command = "--rules rules.json --format csv citations.csv meters.csv"
  with_command(() => {
    expect run_command(command) == CommandResult { stdout: expected }
    expect run_command("{command} phones.csv").stdout.contains("2027-01-07 10:00; phone P1: ABC123")
    write_file("citations.csv", citations.replace("C2", "=1+1"))
    expect run_command(command).stdout.contains("'=1+1")
  })
}

test "every file of sightings counts" with scenarios {
  with_command(() => {
    write_file("near.csv", citations_header + "C1,ABC132,101,2027-01-07 09:30,NOPAY\n")
    write_file("seen.csv", sightings_header + "ABC123,101,2027-01-07 09:40\n")
    write_file("other.csv", sightings_header + "XYZ789,101,2027-01-07 09:40\n")
    for files in ["seen.csv --sightings other.csv", "other.csv --sightings seen.csv"] {
      expect run_command("--rules rules.json --sightings {files} near.csv meters.csv").stdout
        .starts_with("C1: uphold (other_cars_payment)")
    }
  })
}

test "whatever its id, a citation has one entry in each format" with scenarios {
  plain = ["a,b", "a\"b", "a\n\nb", "a\rb"]
  formulas = ["=A1", "+A1", "-A1", "@A1"]
  var file = csv.Writer.for_programs(',')
  file.write_row(["id", "plate", "zone", "issued", "offense"])
  for id in plain[..] + formulas[..] {
    file.write_row([id, "ABC123", "101", "2027-01-07 09:30", "NOPAY"])
  }

  text = file.take_text()
  with_command(() => {
    write_file("citations.csv", text)
    sheet = run_command("--rules rules.json --format csv citations.csv meters.csv").stdout
    rows = (csv.rows(sheet, ',') catch e { panic("{e}") })[1..]
    expect rows.map(row => row[0]) == plain.map(id => "{id}") + formulas.map(id => "'{id}")
    expect rows.all(row => row.size == 6 and row[2] == "cancel")

    report = run_command("--rules rules.json citations.csv meters.csv").stdout
    expect report.count("\n\n") == 8 and report.count(": cancel (paid)\n") == 8
  })
}

test "the first and last dates are decided, with the longest settings" with scenarios {
  rules = """
    \{
      "time_zone": "Pacific/Kiritimati",
      "grace_before_minutes": 4294967295,
      "grace_after_minutes": 4294967295,
      "same_visit_minutes": 4294967295,
      "zones": \{"101": \{"max_stay_minutes": 1}},
      "offenses": \{"NOPAY": \{"kind": "unpaid", "description": "not paying"}}
    }
    """
  (first, last) = ("0000-01-01 00:00+23:59", "9999-12-31 23:59-23:59")
  cited = "C1,A,101,{first},NOPAY\nC2,A,101,{last},NOPAY\n"
  report = Case {
    rules: copy rules.bytes,
    cited,
    sessions: "M1,meter,A,101,{first},{last}\n",
  }.run().stdout

  expect report.lines().filter(line => line.starts_with("C"))
    == ["C1: cancel (paid)", "C2: uphold (over_max_stay)"]
}

test "lost output gives exit code 3" with scenarios {
  with_command(() => {
    process = start_command("--rules rules.json citations.csv meters.csv")
    process.close_output()
    expect process.wait_for_exit(5s) == 3
  })
}

fn check_stray_quote(file: Str, text: Str, where_and_what: Str) {
  with_command(() => {
    write_file(file, text)
    expect run_command("--rules rules.json citations.csv phones.csv")
      == refused("{file}: {where_and_what} runs into the next row, so look for a stray quote")
  })
}

test "ditto marks in an ignored column don't lose a citation or a payment" with scenarios {
  with_notes = """
    id,plate,zone,issued,offense,notes
    C1,AAA111,101,2027-01-07 09:30,NOPAY,by the bank
    C2,CCC333,101,2027-01-07 09:32,NOPAY,"
    C3,DDD444,101,2027-01-07 09:34,NOPAY,"

    """
  with_memos = """
    memo,id,source,plate,zone,start,end
    ",P1,phone,DDD444,101,2027-01-07 09:00,2027-01-07 10:00
    ",P2,phone,CCC333,101,2027-01-07 09:10,2027-01-07 10:10

    """
  (file, text, problem) =
    each(("citations.csv", with_notes, "line 3: notes"), ("phones.csv", with_memos, "line 2: memo"))
  check_stray_quote(file, text, problem)
}

test "a stray quote in the header doesn't lose the first row" with scenarios {
  text = """
    id,plate,zone,issued,offense,"notes
    C2,CCC333,101,2027-01-07 09:32,NOPAY,off the curb by 18"
    C3,DDD444,101,2027-01-07 09:34,NOPAY,

    """
  check_stray_quote("citations.csv", text, "line 1: the header")
}

test "a note may have a line break or a comma" with scenarios {
  with_notes = """
    id,plate,zone,issued,offense,notes
    C2,CCC333,101,2027-01-07 09:32,NOPAY,"red van
    by the bank"
    C3,DDD444,101,2027-01-07 09:34,NOPAY,"blue, two doors"

    """
  expected = """
    C2: uphold (no_payment)
      Citation C2, issued on January 7, 2027 at 9:32 AM for parking without payment, is upheld because we found no payment for plate CCC333 in zone 101 at that time.

    C3: cancel (paid)
      Citation C3, issued on January 7, 2027 at 9:34 AM for parking without payment, is canceled because you paid for zone 101 from 9:00 AM to 10:00 AM.
      - phone P1: DDD444 in zone 101, 2027-01-07 09:00 to 2027-01-07 10:00

    2 citations: 1 to cancel, 0 to review, 1 to uphold

    """
  with_command(() => {
    write_file("citations.csv", with_notes)
    write_file(
      "phones.csv",
      payments_header + "P1,phone,DDD444,101,2027-01-07 09:00,2027-01-07 10:00\n",
    )
    expect run_command("--rules rules.json citations.csv phones.csv")
      == CommandResult { stdout: expected }
  })
}

test "one payment under a placeholder doesn't excuse the cars cited under it" with scenarios {
  cited = """
    C1,NONE,101,2027-01-07 09:30,NOPAY
    C2,none,102,2027-01-07 09:32,NOPAY
    C3,No Plate,101,2027-01-07 09:34,NOPAY
    C4,NONE,101,2027-01-07 09:36,HYDRANT
    C5,N0NE,101,2027-01-07 09:38,NOPAY
    """
  sessions = """
    M1,meter,NONE,101,2027-01-07 09:00,2027-01-07 10:00
    M2,meter,NO-PLATE,101,2027-01-07 09:00,2027-01-07 10:00
    """
  expected = """
    citation,plate,outcome,reason,payments,sentence
    C1,NONE,review,no_plate,,"Citation C1, issued on January 7, 2027 at 9:30 AM for parking without payment, will be reviewed by our staff because it has no license plate that we can compare with our payment records."
    C2,NONE,review,no_plate,,"Citation C2, issued on January 7, 2027 at 9:32 AM for parking without payment, will be reviewed by our staff because it has no license plate that we can compare with our payment records."
    C3,NOPLATE,review,no_plate,,"Citation C3, issued on January 7, 2027 at 9:34 AM for parking without payment, will be reviewed by our staff because it has no license plate that we can compare with our payment records."
    C4,NONE,uphold,unrelated_offense,,"Citation C4, issued on January 7, 2027 at 9:36 AM for blocking a fire hydrant, is upheld because paying for parking does not excuse this offense."
    C5,N0NE,uphold,no_payment,,"Citation C5, issued on January 7, 2027 at 9:38 AM for parking without payment, is upheld because we found no payment for plate N0NE in zone 101 at that time."

    """
  Case { cited, sessions, is_csv: true }.check(expected)
}

test "a city's placeholders replace the usual ones, and can't be empty once tidied" with scenarios {
  cited = """
    C1,NONE,101,2027-01-07 09:30,NOPAY
    C2,PAPER-TAG,101,2027-01-07 09:32,NOPAY
    """
  sessions = """
    M1,meter,NONE,101,2027-01-07 09:00,2027-01-07 10:00
    M2,meter,PAPERTAG,101,2027-01-07 09:00,2027-01-07 10:00
    """
  expected = """
    citation,plate,outcome,reason,payments,sentence
    C1,NONE,cancel,paid,"meter M1: NONE in zone 101, 2027-01-07 09:00 to 2027-01-07 10:00","Citation C1, issued on January 7, 2027 at 9:30 AM for parking without payment, is canceled because you paid for zone 101 from 9:00 AM to 10:00 AM."
    C2,PAPERTAG,review,no_plate,,"Citation C2, issued on January 7, 2027 at 9:32 AM for parking without payment, will be reviewed by our staff because it has no license plate that we can compare with our payment records."

    """
  own_list = with_setting(example_rules, "placeholders", `["paper tag"]`)
  Case { rules: own_list, cited, sessions, is_csv: true }.check(expected)

  bad_list = with_setting(example_rules, "placeholders", `["NONE", "--"]`)
  expect Case { rules: bad_list, cited, sessions, is_csv: true }.run()
    == refused(`rules.json: placeholders: "--" has no letter or digit`)
}

// What's written for a plate. With the default rules, N0NE and N0TA6 are near matches of
// placeholders.
table Entry      | written: Str | is_placeholder: Bool {
  word_none      | "NONE"       | true
  like_word_none | "N0NE"       | false
  no_tag         | "no-tag"     | true
  like_no_tag    | "N0TA6"      | false
  blank          | ""           | false
}

// A ticket, a session or a sighting. There are few zones and hours, so that they often meet.
data Record { entry: Entry, is_next_zone: Bool, is_later: Bool }

fn Record.cells(self) -> Text {
  "{@entry.written},{if @is_next_zone { 102 } else { 101 }},2027-01-07 {if @is_later { 11 } else { 10 }}:00"
}

// Returns the report's entry for each ticket.
fn entries_for(tickets: [Record], offense: Str, sessions: [Record], seen: [Record]) -> List<Text> {
  var cited: Text = citations_header
  for id, ticket in tickets { cited.add("C{id},{ticket.cells()},{offense}\n") }
  write_file("citations.csv", cited)

  // Different sessions get different ids, so that none corrects another.
  rows = sessions.map(it => "\"{it.cells()}\",meter,{it.cells()},2027-01-07 11:30\n")
  write_file("meters.csv", payments_header + rows.join(""))
  write_file("seen.csv", sightings_header + seen.map(it => it.cells()).join("\n"))
  run = run_command("--rules rules.json --sightings seen.csv citations.csv meters.csv")
  expect run.exit_code == 0
  copy run.stdout.split_text("\n\n").map(entry => "{entry}")[..tickets.size]
}

test "a placeholder is decided as a blank plate is, and its payments and sightings change nothing" (
  tickets: List<Record>,
  sessions: List<Record>,
  seen: List<Record>,
) with scenarios {
  blanked =
    tickets.map(it => if it.entry.is_placeholder { Record { ..it, entry: :blank } } else { it })
  real_sessions = sessions.filter(it => not it.entry.is_placeholder)
  really_seen = seen.filter(it => not it.entry.is_placeholder)
  with_command(() => {
    for offense in ["NOPAY", "OVERSTAY", "HYDRANT", "UNLISTED"] {
      entries = entries_for(tickets, offense, sessions, seen)
      expect entries == entries_for(blanked, offense, real_sessions, really_seen)
      for index, ticket in tickets {
        if ticket.entry.is_placeholder { expect not entries[index].contains("cancel") }
      }
    }
  })
}

const example_citations: [u8] = embed "../example/citations.csv"
const example_meters: [u8] = embed "../example/meters.csv"
const example_phones: [u8] = embed "../example/phones.csv"
const example_sightings: [u8] = embed "../example/sightings.csv"

test "yesterday's phone payments give a warning" with scenarios {
  with_command(() => {
    write_file("citations.csv", example_citations)
    write_file("meters.csv", example_meters)
    write_file("phones.csv", example_phones.replace("2027-01-07", "2027-01-06"))
    write_file("seen.csv", example_sightings)
    run = run_command("--rules rules.json --sightings seen.csv citations.csv meters.csv phones.csv")
    expect run.exit_code == 0
    expect run.stdout.ends_with("\n10 citations: 1 to cancel, 0 to review, 9 to uphold\n")
    expect run.stderr
      == "paid-parking: warning: no phone session begins on 2027-01-07, the date of 10 citations\n"
  })
}

test "a session counts for the local date that it begins on, even with no plate" with scenarios {
  expected = """
    C3: uphold (no_payment)
      Citation C3, issued on January 7, 2027 at 9:34 AM for parking without payment, is upheld because we found no payment for plate DDD444 in zone 101 at that time.

    1 citation: 0 to cancel, 0 to review, 1 to uphold

    """
  Case {
    cited: "C3,DDD444,101,2027-01-07 09:34,NOPAY",
    sessions: "M1,meter,,900,2027-01-07 08:00,2027-01-07 09:00",
    later: "P9,phone,AAA111,900,2027-01-07T03:00:00Z,2027-01-07T16:00:00Z",
  }.check(expected, warnings: ["no phone session begins on 2027-01-07, the date of 1 citation"])
}

// January 8 to 11, at noon or in the first or last minute. It's written in UTC, six hours ahead.
type Day = Int where 8 <= it <= 11

table Hour | utc: Str | days_ahead: Int {
  first    | "06:00"  | 0
  noon     | "18:00"  | 0
  last     | "05:59"  | 1
}

data Dated { day: Day, hour: Hour, entry: Entry, is_zone_listed: Bool }
data DatedSession { begins: Dated, source: Source, has_minutes: Bool }

fn Dated.time(self) -> Text {
  "2027-01-{(@day + @hour.days_ahead).zero_pad(2)}T{@hour.utc}Z"
}

fn Dated.cells(self) -> Text {
  "{@entry.written},{if @is_zone_listed { "101" } else { "" }},{@time()}"
}

// README.md's rule, one day and one source at a time.
fn expected_warnings(tickets: [Dated], sessions: [DatedSession]) -> Text {
  counted = sessions.filter(it => it.has_minutes)
  var lines = ""
  for day in 8..=11 {
    count = tickets.count(it => it.day == day)
    for source in [Source.meter, :phone] {
      is_expected = counted.is_empty() or counted.any(it => it.source == source)
      if count > 0
          and is_expected
          and not counted.any(it => it.source == source and it.begins.day == day) {
        lines.add(
          "paid-parking: warning: no {source.name} session begins on 2027-01-{day.zero_pad(2)}, "
        )
        lines.add("the date of {count} citation{if count == 1 { "" } else { "s" }}\n")
      }
    }
  }

  lines
}

test "just the dates that lack a source's sessions are warned of, unless the run is refused" (
  tickets: List<Dated>,
  sessions: List<DatedSession>,
) with scenarios {
  var cited: Text = citations_header, files: [Text; 2] = [payments_header, payments_header]
  for id, ticket in tickets {
    cited.add("C{id},{ticket.cells()},{["HYDRANT", "NOPAY", "UNLISTED", "OVERSTAY"][id % 4]}\n")
  }

  for id, session in sessions {
    end = if session.has_minutes { "2027-01-13 00:00" } else { session.begins.time() }
    files[id % 2].add("P{id},{session.source.name},{session.begins.cells()},{end}\n")
  }

  command = "--rules rules.json citations.csv one.csv other.csv"
  with_command(() => {
    write_file("citations.csv", cited)
    write_file("one.csv", files[0])
    write_file("other.csv", files[1])
    run = run_command(command)
    expect (run.exit_code, run.stderr) == (0, expected_warnings(tickets, sessions))

    // The sightings are the last file to be read.
    write_file("seen.csv", "plate,zone\n")
    expect run_command("--sightings seen.csv {command}")
      == refused("seen.csv: there's no column named seen")
  })
}

test "hours that run past midnight in one entry give exit code 1" with scenarios {
  overnight = `{"days": ["fri"], "from": "18:00", "to": "02:00"}`
  with_command(() => {
    write_file("rules.json", rules_with_hours(overnight, overnight))
    expect run_command("--rules rules.json citations.csv meters.csv") == refused(
      "rules.json: zones.101.hours[0]: \"from\" must be before \"to\", so hours past midnight take two entries"
    )
  })
}

test "a ticket for not paying is canceled outside its zone's hours, with no grace" with scenarios {
  cited = """
    C1,AAA111,101,2027-01-07 07:59,NOPAY
    C2,CCC222,101,2027-01-07 08:00,NOPAY
    C3,EEE333,101,2027-01-07 17:59,NOPAY
    C4,FFF444,101,2027-01-08T00:00:00Z,EXPIRED
    C5,HHH777,102,2027-01-07 18:00,NOPAY
    """
  sessions = "P1,phone,FFF444,101,2027-01-07 14:00,2027-01-07 18:00"
  expected = """
    C1: cancel (free_parking)
      Citation C1, issued on January 7, 2027 at 7:59 AM for parking without payment, is canceled because no payment was required in zone 101 at that time.

    C2: uphold (no_payment)
      Citation C2, issued on January 7, 2027 at 8:00 AM for parking without payment, is upheld because we found no payment for plate CCC222 in zone 101 at that time.

    C3: uphold (no_payment)
      Citation C3, issued on January 7, 2027 at 5:59 PM for parking without payment, is upheld because we found no payment for plate EEE333 in zone 101 at that time.

    C4: cancel (free_parking)
      Citation C4, issued on January 7, 2027 at 6:00 PM for parking at an expired meter, is canceled because no payment was required in zone 101 at that time.

    C5: uphold (no_payment)
      Citation C5, issued on January 7, 2027 at 6:00 PM for parking without payment, is upheld because we found no payment for plate HHH777 in zone 102 at that time.

    5 citations: 2 to cancel, 0 to review, 3 to uphold

    """
  Case { rules: posted_rules(), cited, sessions }.check(expected)
}

test "a Sunday and a holiday are free, and their free tickets give no warning" with scenarios {
  cited = """
    C1,AAA111,101,2027-01-10 11:00,NOPAY
    C2,CCC222,101,2027-01-18 11:00,NOPAY
    C3,EEE333,101,2027-01-18 11:00,OVERSTAY
    C4,FFF444,101,2027-01-18 11:00,HYDRANT
    C5,NONE,101,2027-01-18 11:00,NOPAY
    C6,HHH777,900,2027-01-18 11:00,NOPAY
    C7,JJJ999,555,2027-01-18 11:00,NOPAY
    """
  sessions = "P1,phone,KKK333,101,2027-01-07 09:00,2027-01-07 10:00"
  expected = """
    citation,plate,outcome,reason,payments,sentence
    C1,AAA111,cancel,free_parking,,"Citation C1, issued on January 10, 2027 at 11:00 AM for parking without payment, is canceled because no payment was required in zone 101 at that time."
    C2,CCC222,cancel,free_parking,,"Citation C2, issued on January 18, 2027 at 11:00 AM for parking without payment, is canceled because no payment was required in zone 101 at that time."
    C3,EEE333,review,overstay_in_free_time,,"Citation C3, issued on January 18, 2027 at 11:00 AM for staying past the time limit, will be reviewed by our staff because parking in zone 101 was free at that time, so we need to check whether the time limit applied."
    C4,FFF444,uphold,unrelated_offense,,"Citation C4, issued on January 18, 2027 at 11:00 AM for blocking a fire hydrant, is upheld because paying for parking does not excuse this offense."
    C5,NONE,review,no_plate,,"Citation C5, issued on January 18, 2027 at 11:00 AM for parking without payment, will be reviewed by our staff because it has no license plate that we can compare with our payment records."
    C6,HHH777,uphold,no_payment,,"Citation C6, issued on January 18, 2027 at 11:00 AM for parking without payment, is upheld because we found no payment for plate HHH777 in zone 900 at that time."
    C7,JJJ999,review,unknown_zone,,"Citation C7, issued on January 18, 2027 at 11:00 AM for parking without payment, will be reviewed by our staff because we need to check the parking rules for that location."

    """
  Case { rules: posted_rules(), cited, sessions, is_csv: true }.check(expected, warnings: [
    "no phone session begins on 2027-01-18, the date of 2 citations",
  ])
}

test "free time pauses a stay if it's covered, and ends it otherwise" with scenarios {
  cited = """
    C1,AAA111,101,2027-01-07 09:10,NOPAY
    C2,AAA111,101,2027-01-07 09:11,NOPAY
    C3,CCC222,101,2027-01-07 09:30,NOPAY
    C4,EEE333,101,2027-01-07 08:05,EXPIRED
    """
  sessions = """
    P1,phone,AAA111,101,2027-01-06 17:00,2027-01-07 10:00
    P2,phone,CCC222,101,2027-01-06 16:00,2027-01-06 18:00
    P3,phone,CCC222,101,2027-01-07 08:00,2027-01-07 10:00
    P4,phone,EEE333,101,2027-01-07 06:30,2027-01-07 07:30
    """
  expected = """
    C1: cancel (paid)
      Citation C1, issued on January 7, 2027 at 9:10 AM for parking without payment, is canceled because you paid for zone 101 from 5:00 PM on January 6, 2027 to 10:00 AM.
      - phone P1: AAA111 in zone 101, 2027-01-06 17:00 to 2027-01-07 10:00

    C2: uphold (over_max_stay)
      Citation C2, issued on January 7, 2027 at 9:11 AM for parking without payment, is upheld because zone 101 has a maximum stay of 2 hours, which payment cannot extend, and the paid stay began at 5:00 PM on January 6, 2027.
      - phone P1: AAA111 in zone 101, 2027-01-06 17:00 to 2027-01-07 10:00

    C3: cancel (paid)
      Citation C3, issued on January 7, 2027 at 9:30 AM for parking without payment, is canceled because you paid for zone 101 from 8:00 AM to 10:00 AM.
      - phone P3: CCC222 in zone 101, 2027-01-07 08:00 to 2027-01-07 10:00

    C4: uphold (expired)
      Citation C4, issued on January 7, 2027 at 8:05 AM for parking at an expired meter, is upheld because the paid time had ended 35 minutes earlier, at 7:30 AM.
      - phone P4: EEE333 in zone 101, 2027-01-07 06:30 to 2027-01-07 07:30

    4 citations: 2 to cancel, 0 to review, 2 to uphold

    """
  Case { rules: posted_rules(), cited, sessions }.check(expected)
}

test "only the cited zone's hours count, and a free ticket is still a sighting" with scenarios {
  cited = """
    C1,AAA111,102,2027-01-07 14:10,NOPAY
    C2,CCC222,101,2027-01-07 14:10,NOPAY
    C3,EEE374,101,2027-01-07 07:50,NOPAY
    C4,EEE347,101,2027-01-07 08:30,NOPAY
    """
  sessions = """
    P1,phone,AAA111,101,2027-01-07 11:00,2027-01-07 15:00
    P2,phone,CCC222,102,2027-01-07 11:00,2027-01-07 15:00
    P3,phone,EEE374,101,2027-01-07 07:45,2027-01-07 09:00
    """
  expected = """
    C1: cancel (neighboring_zone)
      Citation C1, issued on January 7, 2027 at 2:10 PM for parking without payment, is canceled because you paid for parking from 11:00 AM to 3:00 PM, although neighboring zone 101 was chosen instead of zone 102.
      - phone P1: AAA111 in zone 101, 2027-01-07 11:00 to 2027-01-07 15:00

    C2: uphold (over_max_stay)
      Citation C2, issued on January 7, 2027 at 2:10 PM for parking without payment, is upheld because zone 101 has a maximum stay of 2 hours, which payment cannot extend, and the paid stay began at 11:00 AM.
      - phone P2: CCC222 in zone 102, 2027-01-07 11:00 to 2027-01-07 15:00

    C3: cancel (free_parking)
      Citation C3, issued on January 7, 2027 at 7:50 AM for parking without payment, is canceled because no payment was required in zone 101 at that time.

    C4: uphold (other_cars_payment)
      Citation C4, issued on January 7, 2027 at 8:30 AM for parking without payment, is upheld because we found no payment for plate EEE347 at that time, and a payment under a similar plate belongs to another vehicle that was seen parked there.
      - phone P3: EEE374 in zone 101, 2027-01-07 07:45 to 2027-01-07 09:00

    4 citations: 2 to cancel, 0 to review, 2 to uphold

    """
  Case { rules: posted_rules(), cited, sessions }.check(expected)
}

fn night_rules() -> List<u8> {
  past_midnight = """
    \{"days": ["sat"], "from": "23:30", "to": "24:00"},
    \{"days": ["sun"], "from": "00:00", "to": "01:30"}
    """
  rules_with_hours(past_midnight, `{"days": ["sun"], "from": "02:30", "to": "08:00"}`)
}

test "a stay counts a repeated hour twice, and a skipped one never" with scenarios {
  cited = """
    C1,AAA111,101,2027-11-07T01:10:00-06:00,NOPAY
    C2,AAA111,101,2027-11-07T01:11:00-06:00,NOPAY
    C3,EEE333,101,2027-11-07T01:45:00-05:00,NOPAY
    C4,CCC222,102,2027-03-14 05:10,NOPAY
    C5,CCC222,102,2027-03-14 05:11,NOPAY
    """
  sessions = """
    P1,phone,AAA111,101,2027-11-06 22:00,2027-11-07 03:00
    P2,phone,CCC222,102,2027-03-14 01:00,2027-03-14 06:00
    """
  expected = """
    C1: cancel (paid)
      Citation C1, issued on November 7, 2027 at 1:10 AM CST for parking without payment, is canceled because you paid for zone 101 from 10:00 PM on November 6, 2027 to 3:00 AM.
      - phone P1: AAA111 in zone 101, 2027-11-06 22:00 to 2027-11-07 03:00

    C2: uphold (over_max_stay)
      Citation C2, issued on November 7, 2027 at 1:11 AM CST for parking without payment, is upheld because zone 101 has a maximum stay of 2 hours, which payment cannot extend, and the paid stay began at 10:00 PM on November 6, 2027.
      - phone P1: AAA111 in zone 101, 2027-11-06 22:00 to 2027-11-07 03:00

    C3: cancel (free_parking)
      Citation C3, issued on November 7, 2027 at 1:45 AM CDT for parking without payment, is canceled because no payment was required in zone 101 at that time.

    C4: cancel (paid)
      Citation C4, issued on March 14, 2027 at 5:10 AM for parking without payment, is canceled because you paid for zone 102 from 1:00 AM to 6:00 AM.
      - phone P2: CCC222 in zone 102, 2027-03-14 01:00 to 2027-03-14 06:00

    C5: uphold (over_max_stay)
      Citation C5, issued on March 14, 2027 at 5:11 AM for parking without payment, is upheld because zone 102 has a maximum stay of 2 hours, which payment cannot extend, and the paid stay began at 1:00 AM.
      - phone P2: CCC222 in zone 102, 2027-03-14 01:00 to 2027-03-14 06:00

    5 citations: 3 to cancel, 0 to review, 2 to uphold

    """
  Case { rules: night_rules(), cited, sessions }.check(expected, warnings: [
    "no phone session begins on 2027-11-07, the date of 2 citations",
  ])
}

test "time paid before opening counts neither toward the stay nor in the letter" with scenarios {
  cited = """
    C1,AAA111,101,2027-01-07 10:10,NOPAY
    C2,AAA111,101,2027-01-07 10:11,NOPAY
    C3,CCC222,101,2027-01-07 09:00,OVERSTAY
    """
  sessions = """
    P1,phone,AAA111,101,2027-01-07 06:30,2027-01-07 10:00
    P2,phone,AAA111,101,2027-01-07 09:30,2027-01-07 11:00
    P3,phone,CCC222,101,2027-01-07 06:30,2027-01-07 10:00
    """
  expected = """
    C1: cancel (paid)
      Citation C1, issued on January 7, 2027 at 10:10 AM for parking without payment, is canceled because you paid for zone 101 from 6:30 AM to 11:00 AM (3 hours of paid time in 2 sessions).
      - phone P1: AAA111 in zone 101, 2027-01-07 06:30 to 2027-01-07 10:00
      - phone P2: AAA111 in zone 101, 2027-01-07 09:30 to 2027-01-07 11:00

    C2: uphold (over_max_stay)
      Citation C2, issued on January 7, 2027 at 10:11 AM for parking without payment, is upheld because zone 101 has a maximum stay of 2 hours, which payment cannot extend, and the paid stay began at 6:30 AM.
      - phone P1: AAA111 in zone 101, 2027-01-07 06:30 to 2027-01-07 10:00
      - phone P2: AAA111 in zone 101, 2027-01-07 09:30 to 2027-01-07 11:00

    C3: review (overstay_in_doubt)
      Citation C3, issued on January 7, 2027 at 9:00 AM for staying past the time limit, will be reviewed by our staff because the payment on record, from 6:30 AM to 10:00 AM, does not show that the time limit had passed.
      - phone P3: CCC222 in zone 101, 2027-01-07 06:30 to 2027-01-07 10:00

    3 citations: 1 to cancel, 1 to review, 1 to uphold

    """
  Case { rules: posted_rules(), cited, sessions }.check(expected)
}

test "a stay that's measured from a sighting counts only charged minutes" with scenarios {
  cited = """
    C1,AAA111,101,2027-01-07 10:15,NOPAY
    C2,AAA111,101,2027-01-07 10:16,NOPAY
    """
  sessions = """
    P1,phone,AAA111,102,2027-01-07 06:00,2027-01-07 09:00
    P2,phone,AAA111,101,2027-01-07 09:00,2027-01-07 11:00
    """
  expected = """
    C1: cancel (paid)
      Citation C1, issued on January 7, 2027 at 10:15 AM for parking without payment, is canceled because you paid for zone 101 from 9:00 AM to 11:00 AM.
      - phone P2: AAA111 in zone 101, 2027-01-07 09:00 to 2027-01-07 11:00

    C2: review (unclear_stay)
      Citation C2, issued on January 7, 2027 at 10:16 AM for parking without payment, will be reviewed by our staff because the payments from 6:00 AM to 11:00 AM (3 hours of paid time in 2 sessions) may be yours, but if they were for one stay, it was over the maximum of 2 hours.
      - phone P1: AAA111 in zone 102, 2027-01-07 06:00 to 2027-01-07 09:00
      - phone P2: AAA111 in zone 101, 2027-01-07 09:00 to 2027-01-07 11:00

    2 citations: 1 to cancel, 1 to review, 0 to uphold

    """
  Case { rules: posted_rules(), cited, sessions, seen: "AAA111,101,2027-01-07 06:30" }.check(
    expected
  )
}

test "a forgive_several_mistakes that isn't true or false gives exit code 1" with scenarios {
  with_command(() => {
    write_file(
      "rules.json",
      with_setting(example_rules, "forgive_several_mistakes", each(`"yes"`, "1")),
    )
    expect run_command("--rules rules.json citations.csv meters.csv")
      == refused("rules.json: forgive_several_mistakes: must be true or false")
  })
}

test "swapped digits in the next zone are forgiven only if the city says so" with scenarios {
  cited = "C1,WPA6412,101,2027-01-07 14:30,NOPAY"
  sessions = "P1,phone,WPA6142,102,2027-01-07 14:00,2027-01-07 15:00"
  forgiven = """
    C1: cancel (forgiven_mistakes)
      Citation C1, issued on January 7, 2027 at 2:30 PM for parking without payment, is canceled because you paid for parking from 2:00 PM to 3:00 PM, although plate WPA6412 was entered as WPA6142 and neighboring zone 102 was chosen instead of zone 101.
      - phone P1: WPA6142 in zone 102, 2027-01-07 14:00 to 2027-01-07 15:00

    1 citation: 1 to cancel, 0 to review, 0 to uphold

    """
  reviewed = """
    C1: review (several_mistakes)
      Citation C1, issued on January 7, 2027 at 2:30 PM for parking without payment, will be reviewed by our staff because a payment from 2:00 PM to 3:00 PM may be yours, but it differs from the citation in more than one way.
      - phone P1: WPA6142 in zone 102, 2027-01-07 14:00 to 2027-01-07 15:00

    1 citation: 0 to cancel, 1 to review, 0 to uphold

    """
  Case { rules: with_forgiveness(example_rules), cited, sessions }.check(forgiven)
  strict =
    each(with_setting(example_rules, "forgive_several_mistakes", "false"), copy example_rules)
  Case { rules: strict, cited, sessions }.check(reviewed)
}

test "a forgiven ticket's sentence names a zone only if it was wrong" with scenarios {
  cited = """
    C1,RBO5147,101,2027-01-07 11:05,NOPAY
    C2,KSD3479,101,2027-01-07 11:10,NOPAY
    """
  sessions = """
    P1,phone,RB05174,101,2027-01-07 10:30,2027-01-07 11:30
    P2,phone,K5D3497,102,2027-01-07 11:00,2027-01-07 12:00
    """
  expected = """
    citation,plate,outcome,reason,payments,sentence
    C1,RBO5147,cancel,forgiven_mistakes,"phone P1: RB05174 in zone 101, 2027-01-07 10:30 to 2027-01-07 11:30","Citation C1, issued on January 7, 2027 at 11:05 AM for parking without payment, is canceled because you paid for parking from 10:30 AM to 11:30 AM, although plate RBO5147 was entered as RB05174."
    C2,KSD3479,cancel,forgiven_mistakes,"phone P2: K5D3497 in zone 102, 2027-01-07 11:00 to 2027-01-07 12:00","Citation C2, issued on January 7, 2027 at 11:10 AM for parking without payment, is canceled because you paid for parking from 11:00 AM to 12:00 PM, although plate KSD3479 was entered as K5D3497 and neighboring zone 102 was chosen instead of zone 101."

    """
  Case { rules: with_forgiveness(example_rules), cited, sessions, is_csv: true }.check(expected)
}

test "a forgiven ticket's sentence gives the paid time and the grace period" with scenarios {
  cited = """
    C1,WPA6412,101,2027-01-07 09:10,NOPAY
    C2,TDN7734,101,2027-01-07 09:11,NOPAY
    """
  sessions = """
    P1,phone,WPA6142,102,2027-01-07 07:45,2027-01-07 08:30
    P2,phone,WPA6142,102,2027-01-07 08:20,2027-01-07 09:00
    P3,phone,TDN7743,102,2027-01-07 08:00,2027-01-07 09:00
    """
  expected = """
    C1: cancel (forgiven_mistakes)
      Citation C1, issued on January 7, 2027 at 9:10 AM for parking without payment, is canceled because you paid for parking from 7:45 AM to 9:00 AM (1 hour of paid time in 2 sessions), and the citation was issued within a grace period, although plate WPA6412 was entered as WPA6142 and neighboring zone 102 was chosen instead of zone 101.
      - phone P1: WPA6142 in zone 102, 2027-01-07 07:45 to 2027-01-07 08:30
      - phone P2: WPA6142 in zone 102, 2027-01-07 08:20 to 2027-01-07 09:00

    C2: uphold (no_payment)
      Citation C2, issued on January 7, 2027 at 9:11 AM for parking without payment, is upheld because we found no payment for plate TDN7734 in zone 101 at that time.

    2 citations: 1 to cancel, 0 to review, 1 to uphold

    """
  Case { rules: with_forgiveness(posted_rules()), cited, sessions }.check(expected)
}

test "forgiving several mistakes changes no other offense, and allows no new mistake"
    with scenarios {
  cited = """
    C1,WPA6412,101,2027-01-07 14:30,OVERSTAY
    C2,YEC9347,101,2027-01-07 14:30,HYDRANT
    C3,MVX2946,101,2027-01-07 14:30,NOPAY
    C4,DDD4471,101,2027-01-07 14:30,NOPAY
    C5,HGF3379,101,2027-01-07 14:30,NOPAY
    """
  sessions = """
    P1,phone,WPA6142,102,2027-01-07 14:00,2027-01-07 15:00
    P2,phone,YEC9374,102,2027-01-07 14:00,2027-01-07 15:00
    P3,phone,MVX2964,101,2027-01-07 14:00,2027-01-07 15:00
    P4,phone,DDD4473,102,2027-01-07 14:00,2027-01-07 15:00
    P5,phone,HGF3397,103,2027-01-07 14:00,2027-01-07 15:00
    """
  expected = """
    C1: review (several_mistakes)
      Citation C1, issued on January 7, 2027 at 2:30 PM for staying past the time limit, will be reviewed by our staff because a payment from 2:00 PM to 3:00 PM may be yours, but it differs from the citation in more than one way.
      - phone P1: WPA6142 in zone 102, 2027-01-07 14:00 to 2027-01-07 15:00

    C2: uphold (unrelated_offense)
      Citation C2, issued on January 7, 2027 at 2:30 PM for blocking a fire hydrant, is upheld because paying for parking does not excuse this offense.

    C3: cancel (mistyped_plate)
      Citation C3, issued on January 7, 2027 at 2:30 PM for parking without payment, is canceled because you paid for parking from 2:00 PM to 3:00 PM, although plate MVX2946 was entered as MVX2964.
      - phone P3: MVX2964 in zone 101, 2027-01-07 14:00 to 2027-01-07 15:00

    C4: uphold (no_payment)
      Citation C4, issued on January 7, 2027 at 2:30 PM for parking without payment, is upheld because we found no payment for plate DDD4471 in zone 101 at that time.

    C5: uphold (no_payment)
      Citation C5, issued on January 7, 2027 at 2:30 PM for parking without payment, is upheld because we found no payment for plate HGF3379 in zone 101 at that time.

    5 citations: 1 to cancel, 1 to review, 3 to uphold

    """
  Case { rules: with_forgiveness(example_rules), cited, sessions }.check(expected)
}

test "a car that was seen in another zone isn't blamed for one long stay" with scenarios {
  cited = """
    C1,YEC9347,102,2027-01-07 14:30,NOPAY
    C2,YEC9347,102,2027-01-07 14:31,OVERSTAY
    C3,WPA6412,101,2027-01-07 11:30,NOPAY
    """
  sessions = """
    P1,phone,YEC9347,103,2027-01-07 08:00,2027-01-07 17:00
    P2,phone,WPA6412,101,2027-01-07 09:00,2027-01-07 11:00
    P3,phone,WPA6412,101,2027-01-07 11:15,2027-01-07 12:00
    """
  seen = """
    YEC9347,103,2027-01-07 14:00
    WPA6412,900,2027-01-07 10:00
    """
  expected = """
    C1: review (may_have_moved)
      Citation C1, issued on January 7, 2027 at 2:30 PM for parking without payment, will be reviewed by our staff because the vehicle was seen in another zone during the paid stay, so we need to check how long it was in zone 102.
      - phone P1: YEC9347 in zone 103, 2027-01-07 08:00 to 2027-01-07 17:00

    C2: review (may_have_moved)
      Citation C2, issued on January 7, 2027 at 2:31 PM for staying past the time limit, will be reviewed by our staff because the vehicle was seen in another zone during the paid stay, so we need to check how long it was in zone 102.
      - phone P1: YEC9347 in zone 103, 2027-01-07 08:00 to 2027-01-07 17:00

    C3: review (may_have_moved)
      Citation C3, issued on January 7, 2027 at 11:30 AM for parking without payment, will be reviewed by our staff because the vehicle was seen in another zone during the paid stay, so we need to check how long it was in zone 101.
      - phone P2: WPA6412 in zone 101, 2027-01-07 09:00 to 2027-01-07 11:00
      - phone P3: WPA6412 in zone 101, 2027-01-07 11:15 to 2027-01-07 12:00

    3 citations: 0 to cancel, 3 to review, 0 to uphold

    """
  Case { cited, sessions, seen }.check(expected)
}

test "only a recent sighting or citation in a listed zone shows that a car may have moved"
    with scenarios {
  cited = """
    C1,AAA111,101,2027-01-07 12:30,NOPAY
    C2,CCC333,101,2027-01-07 12:30,NOPAY
    C3,DDD444,101,2027-01-07 12:30,NOPAY
    C4,EEE777,101,2027-01-07 12:30,NOPAY
    C5,FFF999,101,2027-01-07 12:30,NOPAY
    C6,FFF999,900,2027-01-07 12:00,HYDRANT
    """
  sessions = """
    P1,phone,AAA111,101,2027-01-07 09:00,2027-01-07 13:00
    P2,phone,CCC333,101,2027-01-07 09:00,2027-01-07 13:00
    P3,phone,DDD444,101,2027-01-07 09:00,2027-01-07 13:00
    P4,phone,EEE777,101,2027-01-07 09:00,2027-01-07 13:00
    P5,phone,FFF999,101,2027-01-07 09:00,2027-01-07 13:00
    """
  seen = """
    AAA111,900,2027-01-07 10:20
    CCC333,900,2027-01-07 10:19
    DDD444,0101,2027-01-07 12:00
    EEE777,900,2027-01-07 12:30
    """
  expected = """
    C1: review (may_have_moved)
      Citation C1, issued on January 7, 2027 at 12:30 PM for parking without payment, will be reviewed by our staff because the vehicle was seen in another zone during the paid stay, so we need to check how long it was in zone 101.
      - phone P1: AAA111 in zone 101, 2027-01-07 09:00 to 2027-01-07 13:00

    C2: uphold (over_max_stay)
      Citation C2, issued on January 7, 2027 at 12:30 PM for parking without payment, is upheld because zone 101 has a maximum stay of 2 hours, which payment cannot extend, and the paid stay began at 9:00 AM.
      - phone P2: CCC333 in zone 101, 2027-01-07 09:00 to 2027-01-07 13:00

    C3: uphold (over_max_stay)
      Citation C3, issued on January 7, 2027 at 12:30 PM for parking without payment, is upheld because zone 101 has a maximum stay of 2 hours, which payment cannot extend, and the paid stay began at 9:00 AM.
      - phone P3: DDD444 in zone 101, 2027-01-07 09:00 to 2027-01-07 13:00

    C4: uphold (over_max_stay)
      Citation C4, issued on January 7, 2027 at 12:30 PM for parking without payment, is upheld because zone 101 has a maximum stay of 2 hours, which payment cannot extend, and the paid stay began at 9:00 AM.
      - phone P4: EEE777 in zone 101, 2027-01-07 09:00 to 2027-01-07 13:00

    C5: review (may_have_moved)
      Citation C5, issued on January 7, 2027 at 12:30 PM for parking without payment, will be reviewed by our staff because the vehicle was seen in another zone during the paid stay, so we need to check how long it was in zone 101.
      - phone P5: FFF999 in zone 101, 2027-01-07 09:00 to 2027-01-07 13:00

    C6: uphold (unrelated_offense)
      Citation C6, issued on January 7, 2027 at 12:00 PM for blocking a fire hydrant, is upheld because paying for parking does not excuse this offense.

    6 citations: 0 to cancel, 2 to review, 4 to uphold

    """
  Case { cited, sessions, seen }.check(expected)
}

test "a later export's row replaces the session that it corrects" with scenarios {
  cited = """
    C1,WPA6412,101,2027-01-07 11:30,NOPAY
    C2,AAA111,101,2027-01-07 09:30,NOPAY
    C3,YEC9347,101,2027-01-07 09:30,NOPAY
    C4,DDD444,101,2027-01-07 09:30,NOPAY
    """
  sessions = """
    P1,phone,WPA6412,101,2027-01-07 09:00,2027-01-07 11:00
    P2,phone,AAA111,101,2027-01-07 09:00,2027-01-07 11:00
    P4,phone,DDD444,101,2027-01-07 09:00,2027-01-07 10:00
    """
  later = """
    P1,phone,WPA6412,101,2027-01-07T15:00:00Z,2027-01-07 09:30
    P2,phone,YEC9347,101,2027-01-07 09:00,2027-01-07 11:00
    P3,phone,WPA6412,101,2027-01-07 11:00,2027-01-07 12:00
    P4,phone,DDD444,101,2027-01-07 09:00,2027-01-07 10:00
    """
  expected = """
    C1: cancel (paid)
      Citation C1, issued on January 7, 2027 at 11:30 AM for parking without payment, is canceled because you paid for zone 101 from 11:00 AM to 12:00 PM.
      - phone P3: WPA6412 in zone 101, 2027-01-07 11:00 to 2027-01-07 12:00

    C2: uphold (no_payment)
      Citation C2, issued on January 7, 2027 at 9:30 AM for parking without payment, is upheld because we found no payment for plate AAA111 in zone 101 at that time.

    C3: cancel (paid)
      Citation C3, issued on January 7, 2027 at 9:30 AM for parking without payment, is canceled because you paid for zone 101 from 9:00 AM to 11:00 AM.
      - phone P2: YEC9347 in zone 101, 2027-01-07 09:00 to 2027-01-07 11:00

    C4: cancel (paid)
      Citation C4, issued on January 7, 2027 at 9:30 AM for parking without payment, is canceled because you paid for zone 101 from 9:00 AM to 10:00 AM.
      - phone P4: DDD444 in zone 101, 2027-01-07 09:00 to 2027-01-07 10:00

    4 citations: 3 to cancel, 0 to review, 1 to uphold

    """
  Case { cited, sessions, later }.check(expected, warnings: ["later rows corrected 2 sessions"])
}

test "only a row with a plate and the same source, id and start is a correction" with scenarios {
  cited = """
    C1,AAA111,101,2027-01-07 09:30,NOPAY
    C2,CCC333,101,2027-01-07 09:30,NOPAY
    C3,DDD444,101,2027-01-07 09:30,NOPAY
    C4,EEE777,101,2027-01-07 09:30,NOPAY
    """
  sessions = """
    P1,phone,AAA111,101,2027-01-07 09:00,2027-01-07 10:00
    P1,phone,AAA111,101,2027-01-07 10:00,2027-01-07 11:00
    P1,meter,CCC333,101,2027-01-07 09:00,2027-01-07 10:00
    P2,phone,DDD444,101,2027-01-07 09:00,2027-01-07 10:00
    P2,phone,NONE,101,2027-01-07 09:00,2027-01-07 10:00
    P3,phone,EEE777,101,2027-01-07 09:00,2027-01-07 10:00
    P3,phone,EEE777,101,2027-01-07 09:00,2027-01-07 09:00
    """
  expected = """
    C1: cancel (paid)
      Citation C1, issued on January 7, 2027 at 9:30 AM for parking without payment, is canceled because you paid for zone 101 from 9:00 AM to 11:00 AM (2 hours of paid time in 2 sessions).
      - phone P1: AAA111 in zone 101, 2027-01-07 09:00 to 2027-01-07 10:00
      - phone P1: AAA111 in zone 101, 2027-01-07 10:00 to 2027-01-07 11:00

    C2: cancel (paid)
      Citation C2, issued on January 7, 2027 at 9:30 AM for parking without payment, is canceled because you paid for zone 101 from 9:00 AM to 10:00 AM.
      - meter P1: CCC333 in zone 101, 2027-01-07 09:00 to 2027-01-07 10:00

    C3: cancel (paid)
      Citation C3, issued on January 7, 2027 at 9:30 AM for parking without payment, is canceled because you paid for zone 101 from 9:00 AM to 10:00 AM.
      - phone P2: DDD444 in zone 101, 2027-01-07 09:00 to 2027-01-07 10:00

    C4: uphold (no_payment)
      Citation C4, issued on January 7, 2027 at 9:30 AM for parking without payment, is upheld because we found no payment for plate EEE777 in zone 101 at that time.

    4 citations: 3 to cancel, 0 to review, 1 to uphold

    """
  Case { cited, sessions }.check(expected, warnings: ["later rows corrected 1 session"])
}

// A row of payments. There are few sources, ids and starts, so that rows often share them.
type HalfHours = Int where 0 <= it <= 3
data Exported { source: Source, is_other_id: Bool, begins: Record, length: HalfHours }

fn Exported.line(self) -> Text {
  end = 30 * @length + if @begins.is_later { 11 * 60 } else { 10 * 60 }
  "{if @is_other_id { "P2" } else { "P1" }},{@source.name},{@begins.cells()},"
    + "2027-01-07 {end / 60}:{(end % 60).zero_pad(2)}\n"
}

fn Exported.session(self) -> (Source, Bool, Bool)? {
  if @begins.entry.is_placeholder or @begins.entry is :blank { return none }
  (@source, @is_other_id, @begins.is_later)
}

fn run_exports(older: [Exported], newer: [Exported]) -> CommandResult {
  write_file("older.csv", payments_header + older.map(row => row.line()).join(""))
  write_file("newer.csv", payments_header + newer.map(row => row.line()).join(""))
  run_command("--rules rules.json citations.csv older.csv newer.csv")
}

test "rows that later ones replaced change nothing but the last warning" (
  tickets: List<Record>,
  older: List<Exported>,
  newer: List<Exported>,
) with scenarios {
  rows = older + newer
  var standing = List<Exported>(), corrected = Set<(Source, Bool, Bool)>()
  for index, row in rows {
    if row.session() is some(session) {
      later = rows[index + 1..].filter(it => it.session() == session)
      if later.any(it => it != row) { corrected.add(session) }
      if not later.is_empty() { continue }
    }

    standing.push(row)
  }

  warning = match corrected.size {
    0 => ""
    1 => "paid-parking: warning: later rows corrected 1 session\n"
    else => "paid-parking: warning: later rows corrected {corrected.size} sessions\n"
  }

  // No session begins on the first ticket's date, so there's always an earlier warning.
  var cited = citations_header + "C,A,101,2027-01-08 10:00,NOPAY\n"
  for id, ticket in tickets { cited.add("C{id},{ticket.cells()},NOPAY\n") }
  with_command(() => {
    write_file("citations.csv", cited)
    plain = run_exports(standing.reversed(), [])
    expect run_exports(older, newer)
      == CommandResult { stdout: plain.stdout, stderr: plain.stderr + warning }
  })
}

test "a session that ends in the last minute of 9999 is shown as it was given" with scenarios {
  cited = "C1,WPA6412,900,2027-01-07 09:30,NOPAY"
  sessions = "P1,phone,WPA6412,900,2027-01-07 09:00,9999-12-31 23:59"
  expected = """
    C1: cancel (paid)
      Citation C1, issued on January 7, 2027 at 9:30 AM for parking without payment, is canceled because you paid for zone 900 from 9:00 AM to 11:59 PM on December 31, 9999.
      - phone P1: WPA6412 in zone 900, 2027-01-07 09:00 to 9999-12-31 23:59

    1 citation: 1 to cancel, 0 to review, 0 to uphold

    """
  Case { cited, sessions }.check(expected)
}

test "a forgiven session doesn't double the maximum stay" with scenarios {
  cited = """
    C1,NNN347,101,2027-01-07 09:30,NOPAY
    C2,NNN347,101,2027-01-07 12:50,NOPAY
    C3,NNN347,101,2027-01-07 12:51,OVERSTAY
    """
  sessions = """
    P1,phone,NNN374,102,2027-01-07 09:00,2027-01-07 11:00
    P2,phone,NNN347,101,2027-01-07 11:00,2027-01-07 13:00
    """
  expected = """
    C1: cancel (forgiven_mistakes)
      Citation C1, issued on January 7, 2027 at 9:30 AM for parking without payment, is canceled because you paid for parking from 9:00 AM to 1:00 PM (4 hours of paid time in 2 sessions), although plate NNN347 was entered as NNN374 and neighboring zone 102 was chosen instead of zone 101.
      - phone P1: NNN374 in zone 102, 2027-01-07 09:00 to 2027-01-07 11:00
      - phone P2: NNN347 in zone 101, 2027-01-07 11:00 to 2027-01-07 13:00

    C2: review (unclear_stay)
      Citation C2, issued on January 7, 2027 at 12:50 PM for parking without payment, will be reviewed by our staff because the payments from 9:00 AM to 1:00 PM (4 hours of paid time in 2 sessions) may be yours, but if they were for one stay, it was over the maximum of 2 hours.
      - phone P1: NNN374 in zone 102, 2027-01-07 09:00 to 2027-01-07 11:00
      - phone P2: NNN347 in zone 101, 2027-01-07 11:00 to 2027-01-07 13:00

    C3: review (unclear_stay)
      Citation C3, issued on January 7, 2027 at 12:51 PM for staying past the time limit, will be reviewed by our staff because the payments from 9:00 AM to 1:00 PM (4 hours of paid time in 2 sessions) may be yours, but if they were for one stay, it was over the maximum of 2 hours.
      - phone P1: NNN374 in zone 102, 2027-01-07 09:00 to 2027-01-07 11:00
      - phone P2: NNN347 in zone 101, 2027-01-07 11:00 to 2027-01-07 13:00

    3 citations: 1 to cancel, 2 to review, 0 to uphold

    """
  Case { rules: with_forgiveness(example_rules), cited, sessions }.check(expected)
}

test "a doubtful session counts toward a stay as far back as the car was seen" with scenarios {
  cited = """
    C1,AAA111,101,2027-01-07 12:50,NOPAY
    C2,AAA111,101,2027-01-07 12:51,NOPAY
    C3,WPA6412,101,2027-01-07 12:55,NOPAY
    C4,NNN347,101,2027-01-07 12:55,NOPAY
    """
  sessions = """
    P1,phone,AAA111,0101,2027-01-07 09:00,2027-01-07 11:00
    P2,phone,AAA111,101,2027-01-07 11:00,2027-01-07 13:00
    P3,phone,WPA6142,102,2027-01-07 09:00,2027-01-07 11:00
    P4,phone,WPA6142,101,2027-01-07 11:00,2027-01-07 13:00
    P5,phone,NNN374,102,2027-01-07 09:00,2027-01-07 11:00
    P6,phone,NNN347,101,2027-01-07 11:00,2027-01-07 13:00
    """
  seen = """
    AAA111,101,2027-01-07 10:35
    WPA6412,101,2027-01-07 09:05
    """
  expected = """
    C1: cancel (paid)
      Citation C1, issued on January 7, 2027 at 12:50 PM for parking without payment, is canceled because you paid for zone 101 from 11:00 AM to 1:00 PM.
      - phone P2: AAA111 in zone 101, 2027-01-07 11:00 to 2027-01-07 13:00

    C2: review (unclear_stay)
      Citation C2, issued on January 7, 2027 at 12:51 PM for parking without payment, will be reviewed by our staff because the payments from 9:00 AM to 1:00 PM (4 hours of paid time in 2 sessions) may be yours, but if they were for one stay, it was over the maximum of 2 hours.
      - phone P1: AAA111 in zone 0101, 2027-01-07 09:00 to 2027-01-07 11:00
      - phone P2: AAA111 in zone 101, 2027-01-07 11:00 to 2027-01-07 13:00

    C3: review (unclear_stay)
      Citation C3, issued on January 7, 2027 at 12:55 PM for parking without payment, will be reviewed by our staff because the payments from 9:00 AM to 1:00 PM (4 hours of paid time in 2 sessions) may be yours, but if they were for one stay, it was over the maximum of 2 hours.
      - phone P3: WPA6142 in zone 102, 2027-01-07 09:00 to 2027-01-07 11:00
      - phone P4: WPA6142 in zone 101, 2027-01-07 11:00 to 2027-01-07 13:00

    C4: cancel (paid)
      Citation C4, issued on January 7, 2027 at 12:55 PM for parking without payment, is canceled because you paid for zone 101 from 11:00 AM to 1:00 PM.
      - phone P6: NNN347 in zone 101, 2027-01-07 11:00 to 2027-01-07 13:00

    4 citations: 2 to cancel, 2 to review, 0 to uphold

    """
  Case { cited, sessions, seen }.check(expected)
}
