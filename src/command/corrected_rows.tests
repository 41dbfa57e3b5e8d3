// Payment rows that repeat or correct earlier ones.
import server/scenarios { CommandResult, run_command, write_file }
import ../main { with_command }
import ../records { Source }
import ./cases { Case, citations_header, payments_header }
import ./generators { Record }

test "a later export's row replaces the session that it corrects" with scenarios {
  cited = """
    C1,WPA6412,101,2027-01-07 11:30,NOPAY
    C2,AAA111,101,2027-01-07 09:30,NOPAY
    C3,YEC9347,101,2027-01-07 09:30,NOPAY
    C4,DDD444,101,2027-01-07 09:30,NOPAY
    """
  sessions = """
    P1,phone,WPA6412,101,2027-01-07 09:00,2027-01-07 11:00
    P2,phone,AAA111,101,2027-01-07 09:00,2027-01-07 11:00
    P4,phone,DDD444,101,2027-01-07 09:00,2027-01-07 10:00
    """
  later = """
    P1,phone,WPA6412,101,2027-01-07T15:00:00Z,2027-01-07 09:30
    P2,phone,YEC9347,101,2027-01-07 09:00,2027-01-07 11:00
    P3,phone,WPA6412,101,2027-01-07 11:00,2027-01-07 12:00
    P4,phone,DDD444,101,2027-01-07 09:00,2027-01-07 10:00
    """
  expected = """
    C1: cancel (paid)
      Citation C1, issued on January 7, 2027 at 11:30 AM for parking without payment, is canceled because you paid for zone 101 from 11:00 AM to 12:00 PM.
      - phone P3: WPA6412 in zone 101, 2027-01-07 11:00 to 2027-01-07 12:00

    C2: uphold (no_payment)
      Citation C2, issued on January 7, 2027 at 9:30 AM for parking without payment, is upheld because we found no payment for plate AAA111 in zone 101 at that time.

    C3: cancel (paid)
      Citation C3, issued on January 7, 2027 at 9:30 AM for parking without payment, is canceled because you paid for zone 101 from 9:00 AM to 11:00 AM.
      - phone P2: YEC9347 in zone 101, 2027-01-07 09:00 to 2027-01-07 11:00

    C4: cancel (paid)
      Citation C4, issued on January 7, 2027 at 9:30 AM for parking without payment, is canceled because you paid for zone 101 from 9:00 AM to 10:00 AM.
      - phone P4: DDD444 in zone 101, 2027-01-07 09:00 to 2027-01-07 10:00

    4 citations: 3 to cancel, 0 to review, 1 to uphold

    """
  Case { cited, sessions, later }.check(expected, warnings: ["later rows corrected 2 sessions"])
}

test "only a row with a plate and the same source, id and start is a correction" with scenarios {
  cited = """
    C1,AAA111,101,2027-01-07 09:30,NOPAY
    C2,CCC333,101,2027-01-07 09:30,NOPAY
    C3,DDD444,101,2027-01-07 09:30,NOPAY
    C4,EEE777,101,2027-01-07 09:30,NOPAY
    """
  sessions = """
    P1,phone,AAA111,101,2027-01-07 09:00,2027-01-07 10:00
    P1,phone,AAA111,101,2027-01-07 10:00,2027-01-07 11:00
    P1,meter,CCC333,101,2027-01-07 09:00,2027-01-07 10:00
    P2,phone,DDD444,101,2027-01-07 09:00,2027-01-07 10:00
    P2,phone,NONE,101,2027-01-07 09:00,2027-01-07 10:00
    P3,phone,EEE777,101,2027-01-07 09:00,2027-01-07 10:00
    P3,phone,EEE777,101,2027-01-07 09:00,2027-01-07 09:00
    """
  expected = """
    C1: cancel (paid)
      Citation C1, issued on January 7, 2027 at 9:30 AM for parking without payment, is canceled because you paid for zone 101 from 9:00 AM to 11:00 AM (2 hours of paid time in 2 sessions).
      - phone P1: AAA111 in zone 101, 2027-01-07 09:00 to 2027-01-07 10:00
      - phone P1: AAA111 in zone 101, 2027-01-07 10:00 to 2027-01-07 11:00

    C2: cancel (paid)
      Citation C2, issued on January 7, 2027 at 9:30 AM for parking without payment, is canceled because you paid for zone 101 from 9:00 AM to 10:00 AM.
      - meter P1: CCC333 in zone 101, 2027-01-07 09:00 to 2027-01-07 10:00

    C3: cancel (paid)
      Citation C3, issued on January 7, 2027 at 9:30 AM for parking without payment, is canceled because you paid for zone 101 from 9:00 AM to 10:00 AM.
      - phone P2: DDD444 in zone 101, 2027-01-07 09:00 to 2027-01-07 10:00

    C4: uphold (no_payment)
      Citation C4, issued on January 7, 2027 at 9:30 AM for parking without payment, is upheld because we found no payment for plate EEE777 in zone 101 at that time.

    4 citations: 3 to cancel, 0 to review, 1 to uphold

    """
  Case { cited, sessions }.check(expected, warnings: ["later rows corrected 1 session"])
}

// A row of payments. There are few sources, ids and starts, so that rows often share them.
type HalfHours = Int where 0 <= it <= 3
data Exported { source: Source, is_other_id: Bool, begins: Record, length: HalfHours }

fn Exported.line(self) -> Text {
  end = 30 * @length + if @begins.is_later { 11 * 60 } else { 10 * 60 }
  "{if @is_other_id { "P2" } else { "P1" }},{@source.name},{@begins.cells()},"
    + "2027-01-07 {end / 60}:{(end % 60).zero_pad(2)}\n"
}

fn Exported.session(self) -> (Source, Bool, Bool)? {
  if @begins.entry.is_placeholder or @begins.entry is :blank { return none }
  (@source, @is_other_id, @begins.is_later)
}

fn run_exports(older: [Exported], newer: [Exported]) -> CommandResult {
  write_file("older.csv", payments_header + older.map(row => row.line()).join(""))
  write_file("newer.csv", payments_header + newer.map(row => row.line()).join(""))
  run_command("--rules rules.json citations.csv older.csv newer.csv")
}

test "rows that later ones replaced change nothing but the last warning" (
  tickets: List<Record>,
  older: List<Exported>,
  newer: List<Exported>,
) with scenarios {
  rows = older + newer
  var standing = List<Exported>(), corrected = Set<(Source, Bool, Bool)>()
  for index, row in rows {
    if row.session() is some(session) {
      later = rows[index + 1..].filter(it => it.session() == session)
      if later.any(it => it != row) { corrected.add(session) }
      if not later.is_empty() { continue }
    }

    standing.push(row)
  }

  warning = match corrected.size {
    0 => ""
    1 => "paid-parking: warning: later rows corrected 1 session\n"
    else => "paid-parking: warning: later rows corrected {corrected.size} sessions\n"
  }

  // No session begins on the first ticket's date, so there's always an earlier warning.
  var cited = citations_header + "C,A,101,2027-01-08 10:00,NOPAY\n"
  for id, ticket in tickets { cited.add("C{id},{ticket.cells()},NOPAY\n") }
  with_command(() => {
    write_file("citations.csv", cited)
    plain = run_exports(standing.reversed(), [])
    expect run_exports(older, newer)
      == CommandResult { stdout: plain.stdout, stderr: plain.stderr + warning }
  })
}

test "a file that's given twice lists each session once, with no warning" with scenarios {
  cited = "C1,AAA111,101,2027-01-07 10:15,NOPAY"
  sessions = """
    P2,phone,AAA111,101,2027-01-07 09:30,2027-01-07 10:30
    P1,phone,AAA111,101,2027-01-07 09:00,2027-01-07 10:00
    """
  expected = """
    C1: cancel (paid)
      Citation C1, issued on January 7, 2027 at 10:15 AM for parking without payment, is canceled because you paid for zone 101 from 9:00 AM to 10:30 AM (1 hour 30 minutes of paid time in 2 sessions).
      - phone P1: AAA111 in zone 101, 2027-01-07 09:00 to 2027-01-07 10:00
      - phone P2: AAA111 in zone 101, 2027-01-07 09:30 to 2027-01-07 10:30

    1 citation: 1 to cancel, 0 to review, 0 to uphold

    """
  Case { cited, sessions, later: sessions }.check(expected)
}

test "a session that's corrected to no minutes doesn't count for its date" with scenarios {
  cited = "C1,AAA111,101,2027-01-07 09:30,NOPAY"
  sessions = """
    P1,phone,AAA111,101,2027-01-07 09:00,2027-01-07 10:00
    P1,phone,AAA111,101,2027-01-07 09:00,2027-01-07 09:00
    """
  expected = """
    C1: uphold (no_payment)
      Citation C1, issued on January 7, 2027 at 9:30 AM for parking without payment, is upheld because we found no payment for plate AAA111 in zone 101 at that time.

    1 citation: 0 to cancel, 0 to review, 1 to uphold

    """
  Case { cited, sessions }.check(expected, warnings: [
    "no meter session begins on 2027-01-07, the date of 1 citation",
    "no phone session begins on 2027-01-07, the date of 1 citation",
    "later rows corrected 1 session",
  ])
}
