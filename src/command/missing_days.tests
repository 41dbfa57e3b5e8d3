// The warning that the payment files seem to leave out a citation's date.
import server/scenarios { run_command, write_file }
import ../main { with_command }
import ../records { Source }
import ./cases { Case, citations_header, payments_header, refused }
import ./generators { Entry }

const example_citations: [u8] = embed "../../example/citations.csv"
const example_meters: [u8] = embed "../../example/meters.csv"
const example_phones: [u8] = embed "../../example/phones.csv"
const example_sightings: [u8] = embed "../../example/sightings.csv"

test "yesterday's phone payments give a warning" with scenarios {
  with_command(() => {
    write_file("citations.csv", example_citations)
    write_file("meters.csv", example_meters)
    write_file("phones.csv", example_phones.replace("2027-01-07", "2027-01-06"))
    write_file("seen.csv", example_sightings)
    run = run_command("--rules rules.json --sightings seen.csv citations.csv meters.csv phones.csv")
    expect run.exit_code == 0
    expect run.stdout.ends_with("\n10 citations: 1 to cancel, 0 to review, 9 to uphold\n")
    expect run.stderr
      == "paid-parking: warning: no phone session begins on 2027-01-07, the date of 10 citations\n"
  })
}

test "a session counts for the local date that it begins on, even with no plate" with scenarios {
  expected = """
    C3: uphold (no_payment)
      Citation C3, issued on January 7, 2027 at 9:34 AM for parking without payment, is upheld because we found no payment for plate DDD444 in zone 101 at that time.

    1 citation: 0 to cancel, 0 to review, 1 to uphold

    """
  Case {
    cited: "C3,DDD444,101,2027-01-07 09:34,NOPAY",
    sessions: "M1,meter,,900,2027-01-07 08:00,2027-01-07 09:00",
    later: "P9,phone,AAA111,900,2027-01-07T03:00:00Z,2027-01-07T16:00:00Z",
  }.check(expected, warnings: ["no phone session begins on 2027-01-07, the date of 1 citation"])
}

// January 8 to 11, at noon or in the first or last minute. It's written in UTC, six hours ahead.
type Day = Int where 8 <= it <= 11

table Hour | utc: Str | days_ahead: Int {
  first    | "06:00"  | 0
  noon     | "18:00"  | 0
  last     | "05:59"  | 1
}

data Dated { day: Day, hour: Hour, entry: Entry, is_zone_listed: Bool }
data DatedSession { begins: Dated, source: Source, has_minutes: Bool }

fn Dated.time(self) -> Text {
  "2027-01-{(@day + @hour.days_ahead).zero_pad(2)}T{@hour.utc}Z"
}

fn Dated.cells(self) -> Text {
  "{@entry.written},{if @is_zone_listed { "101" } else { "" }},{@time()}"
}

// README.md's rule, one day and one source at a time.
fn expected_warnings(tickets: [Dated], sessions: [DatedSession]) -> Text {
  counted = sessions.filter(it => it.has_minutes)
  var lines = ""
  for day in 8..=11 {
    count = tickets.count(it => it.day == day)
    for source in [Source.meter, :phone] {
      is_expected = counted.is_empty() or counted.any(it => it.source == source)
      if count > 0
          and is_expected
          and not counted.any(it => it.source == source and it.begins.day == day) {
        lines.add(
          "paid-parking: warning: no {source.name} session begins on 2027-01-{day.zero_pad(2)}, "
        )
        lines.add("the date of {count} citation{if count == 1 { "" } else { "s" }}\n")
      }
    }
  }

  lines
}

test "just the dates that lack a source's sessions are warned of, unless the run is refused" (
  tickets: List<Dated>,
  sessions: List<DatedSession>,
) with scenarios {
  var cited: Text = citations_header, files: [Text; 2] = [payments_header, payments_header]
  for id, ticket in tickets {
    cited.add("C{id},{ticket.cells()},{["HYDRANT", "NOPAY", "UNLISTED", "OVERSTAY"][id % 4]}\n")
  }

  for id, session in sessions {
    end = if session.has_minutes { "2027-01-13 00:00" } else { session.begins.time() }
    files[id % 2].add("P{id},{session.source.name},{session.begins.cells()},{end}\n")
  }

  command = "--rules rules.json citations.csv one.csv other.csv"
  with_command(() => {
    write_file("citations.csv", cited)
    write_file("one.csv", files[0])
    write_file("other.csv", files[1])
    run = run_command(command)
    expect (run.exit_code, run.stderr) == (0, expected_warnings(tickets, sessions))

    // The sightings are the last file to be read.
    write_file("seen.csv", "plate,zone\n")
    expect run_command("--sightings seen.csv {command}")
      == refused("seen.csv: there's no column named seen")
  })
}
