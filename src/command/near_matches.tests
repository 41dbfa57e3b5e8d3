// When a payment that nearly matches isn't enough to cancel a ticket.
import server/scenarios { run_command, write_file }
import ../main { with_command }
import ./cases { Case, citations_header, sightings_header }

test "a sighting or another citation keeps a near match from being borrowed" with scenarios {
  with_command(() => {
    near = citations_header + "C1,ABC132,101,2027-01-07 09:30,NOPAY\n"
    write_file("near.csv", near)
    write_file("both.csv", near + "C2,ABC123,101,2027-01-07 09:40,HYDRANT\n")
    write_file("seen.csv", sightings_header + "abc 123,101,2027-01-07 09:40\n")
    expect run_command("--rules rules.json near.csv meters.csv").stdout
      .starts_with("C1: cancel (mistyped_plate)")
    for files in ["both.csv", "--sightings seen.csv near.csv"] {
      expect run_command("--rules rules.json {files} meters.csv").stdout
        .starts_with("C1: uphold (other_cars_payment)")
    }
  })
}

test "every file of sightings counts" with scenarios {
  with_command(() => {
    write_file("near.csv", citations_header + "C1,ABC132,101,2027-01-07 09:30,NOPAY\n")
    write_file("seen.csv", sightings_header + "ABC123,101,2027-01-07 09:40\n")
    write_file("other.csv", sightings_header + "XYZ789,101,2027-01-07 09:40\n")
    for files in ["seen.csv --sightings other.csv", "other.csv --sightings seen.csv"] {
      expect run_command("--rules rules.json --sightings {files} near.csv meters.csv").stdout
        .starts_with("C1: uphold (other_cars_payment)")
    }
  })
}

test "a disputed payment, an unlisted zone or an unlisted offense goes to review" with scenarios {
  cited = """
    C1,WPA6412,101,2027-01-07 09:30,NOPAY
    C2,AAA111,101,2027-01-07 09:30,NOPAY
    C3,CCC333,101,2027-01-07 09:30,LOADING
    """
  sessions = """
    P1,phone,WPA6142,101,2027-01-07 09:00,2027-01-07 10:00
    P2,phone,AAA111,0101,2027-01-07 09:00,2027-01-07 10:00
    P3,phone,CCC333,101,2027-01-07 09:00,2027-01-07 10:00
    """
  seen = "WPA6142,102,2026-12-01 15:00"
  expected = """
    C1: review (disputed_payment)
      Citation C1, issued on January 7, 2027 at 9:30 AM for parking without payment, will be reviewed by our staff because a payment from 9:00 AM to 10:00 AM may be yours, but it may also belong to another vehicle.
      - phone P1: WPA6142 in zone 101, 2027-01-07 09:00 to 2027-01-07 10:00

    C2: review (unknown_payment_zone)
      Citation C2, issued on January 7, 2027 at 9:30 AM for parking without payment, will be reviewed by our staff because a payment from 9:00 AM to 10:00 AM may be yours, but we need to check which zone it was for.
      - phone P2: AAA111 in zone 0101, 2027-01-07 09:00 to 2027-01-07 10:00

    C3: review (unknown_offense)
      Citation C3, issued on January 7, 2027 at 9:30 AM, will be reviewed by our staff because we need to check whether a payment can apply to this offense.
      - phone P3: CCC333 in zone 101, 2027-01-07 09:00 to 2027-01-07 10:00

    3 citations: 0 to cancel, 3 to review, 0 to uphold

    """
  Case { cited, sessions, seen }.check(expected)
}
