// Times at both ends of the calendar.
import server/scenarios
import ./cases { Case }

test "the first and last dates are decided, with the longest settings" with scenarios {
  rules = """
    \{
      "time_zone": "Pacific/Kiritimati",
      "grace_before_minutes": 4294967295,
      "grace_after_minutes": 4294967295,
      "same_visit_minutes": 4294967295,
      "zones": \{"101": \{"max_stay_minutes": 1}},
      "offenses": \{"NOPAY": \{"kind": "unpaid", "description": "not paying"}}
    }
    """
  (first, last) = ("0000-01-01 00:00+23:59", "9999-12-31 23:59-23:59")
  cited = "C1,A,101,{first},NOPAY\nC2,A,101,{last},NOPAY\n"
  report = Case {
    rules: copy rules.bytes,
    cited,
    sessions: "M1,meter,A,101,{first},{last}\n",
  }.run().stdout

  expect report.lines().filter(line => line.starts_with("C"))
    == ["C1: cancel (paid)", "C2: uphold (over_max_stay)"]
}

test "a session that ends in the last minute of 9999 is shown as it was given" with scenarios {
  cited = "C1,WPA6412,900,2027-01-07 09:30,NOPAY"
  sessions = "P1,phone,WPA6412,900,2027-01-07 09:00,9999-12-31 23:59"
  expected = """
    C1: cancel (paid)
      Citation C1, issued on January 7, 2027 at 9:30 AM for parking without payment, is canceled because you paid for zone 900 from 9:00 AM to 11:59 PM on December 31, 9999.
      - phone P1: WPA6412 in zone 900, 2027-01-07 09:00 to 9999-12-31 23:59

    1 citation: 1 to cancel, 0 to review, 0 to uphold

    """
  Case { cited, sessions }.check(expected)
}
