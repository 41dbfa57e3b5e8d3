// Words such as NONE that stand in for a missing plate.
import server/scenarios { run_command, write_file }
import ../helpers { example_rules, with_setting }
import ../main { with_command }
import ./cases { Case, citations_header, payments_header, refused, sightings_header }
import ./generators { Record }

test "one payment under a placeholder doesn't excuse the cars cited under it" with scenarios {
  cited = """
    C1,NONE,101,2027-01-07 09:30,NOPAY
    C2,none,102,2027-01-07 09:32,NOPAY
    C3,No Plate,101,2027-01-07 09:34,NOPAY
    C4,NONE,101,2027-01-07 09:36,HYDRANT
    C5,N0NE,101,2027-01-07 09:38,NOPAY
    """
  sessions = """
    M1,meter,NONE,101,2027-01-07 09:00,2027-01-07 10:00
    M2,meter,NO-PLATE,101,2027-01-07 09:00,2027-01-07 10:00
    """
  expected = """
    citation,plate,outcome,reason,payments,sentence
    C1,NONE,review,no_plate,,"Citation C1, issued on January 7, 2027 at 9:30 AM for parking without payment, will be reviewed by our staff because it has no license plate that we can compare with our payment records."
    C2,NONE,review,no_plate,,"Citation C2, issued on January 7, 2027 at 9:32 AM for parking without payment, will be reviewed by our staff because it has no license plate that we can compare with our payment records."
    C3,NOPLATE,review,no_plate,,"Citation C3, issued on January 7, 2027 at 9:34 AM for parking without payment, will be reviewed by our staff because it has no license plate that we can compare with our payment records."
    C4,NONE,uphold,unrelated_offense,,"Citation C4, issued on January 7, 2027 at 9:36 AM for blocking a fire hydrant, is upheld because paying for parking does not excuse this offense."
    C5,N0NE,uphold,no_payment,,"Citation C5, issued on January 7, 2027 at 9:38 AM for parking without payment, is upheld because we found no payment for plate N0NE in zone 101 at that time."

    """
  Case { cited, sessions, is_csv: true }.check(expected)
}

test "a city's placeholders replace the usual ones, and can't be empty once tidied" with scenarios {
  cited = """
    C1,NONE,101,2027-01-07 09:30,NOPAY
    C2,PAPER-TAG,101,2027-01-07 09:32,NOPAY
    """
  sessions = """
    M1,meter,NONE,101,2027-01-07 09:00,2027-01-07 10:00
    M2,meter,PAPERTAG,101,2027-01-07 09:00,2027-01-07 10:00
    """
  expected = """
    citation,plate,outcome,reason,payments,sentence
    C1,NONE,cancel,paid,"meter M1: NONE in zone 101, 2027-01-07 09:00 to 2027-01-07 10:00","Citation C1, issued on January 7, 2027 at 9:30 AM for parking without payment, is canceled because you paid for zone 101 from 9:00 AM to 10:00 AM."
    C2,PAPERTAG,review,no_plate,,"Citation C2, issued on January 7, 2027 at 9:32 AM for parking without payment, will be reviewed by our staff because it has no license plate that we can compare with our payment records."

    """
  own_list = with_setting(example_rules, "placeholders", `["paper tag"]`)
  Case { rules: own_list, cited, sessions, is_csv: true }.check(expected)

  bad_list = with_setting(example_rules, "placeholders", `["NONE", "--"]`)
  expect Case { rules: bad_list, cited, sessions, is_csv: true }.run()
    == refused(`rules.json: placeholders: "--" has no letter or digit`)
}

// Returns the report's entry for each ticket.
fn entries_for(tickets: [Record], offense: Str, sessions: [Record], seen: [Record]) -> List<Text> {
  var cited: Text = citations_header
  for id, ticket in tickets { cited.add("C{id},{ticket.cells()},{offense}\n") }
  write_file("citations.csv", cited)

  // Different sessions get different ids, so that none corrects another.
  rows = sessions.map(it => "\"{it.cells()}\",meter,{it.cells()},2027-01-07 11:30\n")
  write_file("meters.csv", payments_header + rows.join(""))
  write_file("seen.csv", sightings_header + seen.map(it => it.cells()).join("\n"))
  run = run_command("--rules rules.json --sightings seen.csv citations.csv meters.csv")
  expect run.exit_code == 0
  copy run.stdout.split_text("\n\n").map(entry => "{entry}")[..tickets.size]
}

test "a placeholder is decided as a blank plate is, and its payments and sightings change nothing" (
  tickets: List<Record>,
  sessions: List<Record>,
  seen: List<Record>,
) with scenarios {
  blanked =
    tickets.map(it => if it.entry.is_placeholder { Record { ..it, entry: :blank } } else { it })
  real_sessions = sessions.filter(it => not it.entry.is_placeholder)
  really_seen = seen.filter(it => not it.entry.is_placeholder)
  with_command(() => {
    for offense in ["NOPAY", "OVERSTAY", "HYDRANT", "UNLISTED"] {
      entries = entries_for(tickets, offense, sessions, seen)
      expect entries == entries_for(blanked, offense, real_sessions, really_seen)
      for index, ticket in tickets {
        if ticket.entry.is_placeholder { expect not entries[index].contains("cancel") }
      }
    }
  })
}
