// Zones that charge only at some times.
import server/scenarios { run_command, write_file }
import ../helpers { example_rules, posted_rules, rules_with_hours, with_setting }
import ../main { with_command }
import ./cases { Case, refused }

test "hours that run past midnight in one entry give exit code 1" with scenarios {
  overnight = `{"days": ["fri"], "from": "18:00", "to": "02:00"}`
  with_command(() => {
    write_file("rules.json", rules_with_hours(overnight, overnight))
    expect run_command("--rules rules.json citations.csv meters.csv") == refused(
      "rules.json: zones.101.hours[0]: \"from\" must be before \"to\", so hours past midnight take two entries"
    )
  })
}

test "a ticket for not paying is canceled outside its zone's hours, with no grace" with scenarios {
  cited = """
    C1,AAA111,101,2027-01-07 07:59,NOPAY
    C2,CCC222,101,2027-01-07 08:00,NOPAY
    C3,EEE333,101,2027-01-07 17:59,NOPAY
    C4,FFF444,101,2027-01-08T00:00:00Z,EXPIRED
    C5,HHH777,102,2027-01-07 18:00,NOPAY
    """
  sessions = "P1,phone,FFF444,101,2027-01-07 14:00,2027-01-07 18:00"
  expected = """
    C1: cancel (free_parking)
      Citation C1, issued on January 7, 2027 at 7:59 AM for parking without payment, is canceled because no payment was required in zone 101 at that time.

    C2: uphold (no_payment)
      Citation C2, issued on January 7, 2027 at 8:00 AM for parking without payment, is upheld because we found no payment for plate CCC222 in zone 101 at that time.

    C3: uphold (no_payment)
      Citation C3, issued on January 7, 2027 at 5:59 PM for parking without payment, is upheld because we found no payment for plate EEE333 in zone 101 at that time.

    C4: cancel (free_parking)
      Citation C4, issued on January 7, 2027 at 6:00 PM for parking at an expired meter, is canceled because no payment was required in zone 101 at that time.

    C5: uphold (no_payment)
      Citation C5, issued on January 7, 2027 at 6:00 PM for parking without payment, is upheld because we found no payment for plate HHH777 in zone 102 at that time.

    5 citations: 2 to cancel, 0 to review, 3 to uphold

    """
  Case { rules: posted_rules(), cited, sessions }.check(expected)
}

test "a Sunday and a holiday are free, and their free tickets give no warning" with scenarios {
  cited = """
    C1,AAA111,101,2027-01-10 11:00,NOPAY
    C2,CCC222,101,2027-01-18 11:00,NOPAY
    C3,EEE333,101,2027-01-18 11:00,OVERSTAY
    C4,FFF444,101,2027-01-18 11:00,HYDRANT
    C5,NONE,101,2027-01-18 11:00,NOPAY
    C6,HHH777,900,2027-01-18 11:00,NOPAY
    C7,JJJ999,555,2027-01-18 11:00,NOPAY
    """
  sessions = "P1,phone,KKK333,101,2027-01-07 09:00,2027-01-07 10:00"
  expected = """
    citation,plate,outcome,reason,payments,sentence
    C1,AAA111,cancel,free_parking,,"Citation C1, issued on January 10, 2027 at 11:00 AM for parking without payment, is canceled because no payment was required in zone 101 at that time."
    C2,CCC222,cancel,free_parking,,"Citation C2, issued on January 18, 2027 at 11:00 AM for parking without payment, is canceled because no payment was required in zone 101 at that time."
    C3,EEE333,review,overstay_in_free_time,,"Citation C3, issued on January 18, 2027 at 11:00 AM for staying past the time limit, will be reviewed by our staff because parking in zone 101 was free at that time, so we need to check whether the time limit applied."
    C4,FFF444,uphold,unrelated_offense,,"Citation C4, issued on January 18, 2027 at 11:00 AM for blocking a fire hydrant, is upheld because paying for parking does not excuse this offense."
    C5,NONE,review,no_plate,,"Citation C5, issued on January 18, 2027 at 11:00 AM for parking without payment, will be reviewed by our staff because it has no license plate that we can compare with our payment records."
    C6,HHH777,uphold,no_payment,,"Citation C6, issued on January 18, 2027 at 11:00 AM for parking without payment, is upheld because we found no payment for plate HHH777 in zone 900 at that time."
    C7,JJJ999,review,unknown_zone,,"Citation C7, issued on January 18, 2027 at 11:00 AM for parking without payment, will be reviewed by our staff because we need to check the parking rules for that location."

    """
  Case { rules: posted_rules(), cited, sessions, is_csv: true }.check(expected, warnings: [
    "no phone session begins on 2027-01-18, the date of 2 citations",
  ])
}

test "free time pauses a stay if it's covered, and ends it otherwise" with scenarios {
  cited = """
    C1,AAA111,101,2027-01-07 09:10,NOPAY
    C2,AAA111,101,2027-01-07 09:11,NOPAY
    C3,CCC222,101,2027-01-07 09:30,NOPAY
    C4,EEE333,101,2027-01-07 08:05,EXPIRED
    """
  sessions = """
    P1,phone,AAA111,101,2027-01-06 17:00,2027-01-07 10:00
    P2,phone,CCC222,101,2027-01-06 16:00,2027-01-06 18:00
    P3,phone,CCC222,101,2027-01-07 08:00,2027-01-07 10:00
    P4,phone,EEE333,101,2027-01-07 06:30,2027-01-07 07:30
    """
  expected = """
    C1: cancel (paid)
      Citation C1, issued on January 7, 2027 at 9:10 AM for parking without payment, is canceled because you paid for zone 101 from 5:00 PM on January 6, 2027 to 10:00 AM.
      - phone P1: AAA111 in zone 101, 2027-01-06 17:00 to 2027-01-07 10:00

    C2: uphold (over_max_stay)
      Citation C2, issued on January 7, 2027 at 9:11 AM for parking without payment, is upheld because zone 101 has a maximum stay of 2 hours, which payment cannot extend, and the paid stay began at 5:00 PM on January 6, 2027.
      - phone P1: AAA111 in zone 101, 2027-01-06 17:00 to 2027-01-07 10:00

    C3: cancel (paid)
      Citation C3, issued on January 7, 2027 at 9:30 AM for parking without payment, is canceled because you paid for zone 101 from 8:00 AM to 10:00 AM.
      - phone P3: CCC222 in zone 101, 2027-01-07 08:00 to 2027-01-07 10:00

    C4: uphold (expired)
      Citation C4, issued on January 7, 2027 at 8:05 AM for parking at an expired meter, is upheld because the paid time had ended 35 minutes earlier, at 7:30 AM.
      - phone P4: EEE333 in zone 101, 2027-01-07 06:30 to 2027-01-07 07:30

    4 citations: 2 to cancel, 0 to review, 2 to uphold

    """
  Case { rules: posted_rules(), cited, sessions }.check(expected)
}

test "only the cited zone's hours count, and a free ticket is still a sighting" with scenarios {
  cited = """
    C1,AAA111,102,2027-01-07 14:10,NOPAY
    C2,CCC222,101,2027-01-07 14:10,NOPAY
    C3,EEE374,101,2027-01-07 07:50,NOPAY
    C4,EEE347,101,2027-01-07 08:30,NOPAY
    """
  sessions = """
    P1,phone,AAA111,101,2027-01-07 11:00,2027-01-07 15:00
    P2,phone,CCC222,102,2027-01-07 11:00,2027-01-07 15:00
    P3,phone,EEE374,101,2027-01-07 07:45,2027-01-07 09:00
    """
  expected = """
    C1: cancel (neighboring_zone)
      Citation C1, issued on January 7, 2027 at 2:10 PM for parking without payment, is canceled because you paid for parking from 11:00 AM to 3:00 PM, although neighboring zone 101 was chosen instead of zone 102.
      - phone P1: AAA111 in zone 101, 2027-01-07 11:00 to 2027-01-07 15:00

    C2: uphold (over_max_stay)
      Citation C2, issued on January 7, 2027 at 2:10 PM for parking without payment, is upheld because zone 101 has a maximum stay of 2 hours, which payment cannot extend, and the paid stay began at 11:00 AM.
      - phone P2: CCC222 in zone 102, 2027-01-07 11:00 to 2027-01-07 15:00

    C3: cancel (free_parking)
      Citation C3, issued on January 7, 2027 at 7:50 AM for parking without payment, is canceled because no payment was required in zone 101 at that time.

    C4: uphold (other_cars_payment)
      Citation C4, issued on January 7, 2027 at 8:30 AM for parking without payment, is upheld because we found no payment for plate EEE347 at that time, and a payment under a similar plate belongs to another vehicle that was seen parked there.
      - phone P3: EEE374 in zone 101, 2027-01-07 07:45 to 2027-01-07 09:00

    4 citations: 2 to cancel, 0 to review, 2 to uphold

    """
  Case { rules: posted_rules(), cited, sessions }.check(expected)
}

fn night_rules() -> List<u8> {
  past_midnight = """
    \{"days": ["sat"], "from": "23:30", "to": "24:00"},
    \{"days": ["sun"], "from": "00:00", "to": "01:30"}
    """
  rules_with_hours(past_midnight, `{"days": ["sun"], "from": "02:30", "to": "08:00"}`)
}

test "a stay counts a repeated hour twice, and a skipped one never" with scenarios {
  cited = """
    C1,AAA111,101,2027-11-07T01:10:00-06:00,NOPAY
    C2,AAA111,101,2027-11-07T01:11:00-06:00,NOPAY
    C3,EEE333,101,2027-11-07T01:45:00-05:00,NOPAY
    C4,CCC222,102,2027-03-14 05:10,NOPAY
    C5,CCC222,102,2027-03-14 05:11,NOPAY
    """
  sessions = """
    P1,phone,AAA111,101,2027-11-06 22:00,2027-11-07 03:00
    P2,phone,CCC222,102,2027-03-14 01:00,2027-03-14 06:00
    """
  expected = """
    C1: cancel (paid)
      Citation C1, issued on November 7, 2027 at 1:10 AM CST for parking without payment, is canceled because you paid for zone 101 from 10:00 PM on November 6, 2027 to 3:00 AM.
      - phone P1: AAA111 in zone 101, 2027-11-06 22:00 to 2027-11-07 03:00

    C2: uphold (over_max_stay)
      Citation C2, issued on November 7, 2027 at 1:11 AM CST for parking without payment, is upheld because zone 101 has a maximum stay of 2 hours, which payment cannot extend, and the paid stay began at 10:00 PM on November 6, 2027.
      - phone P1: AAA111 in zone 101, 2027-11-06 22:00 to 2027-11-07 03:00

    C3: cancel (free_parking)
      Citation C3, issued on November 7, 2027 at 1:45 AM CDT for parking without payment, is canceled because no payment was required in zone 101 at that time.

    C4: cancel (paid)
      Citation C4, issued on March 14, 2027 at 5:10 AM for parking without payment, is canceled because you paid for zone 102 from 1:00 AM to 6:00 AM.
      - phone P2: CCC222 in zone 102, 2027-03-14 01:00 to 2027-03-14 06:00

    C5: uphold (over_max_stay)
      Citation C5, issued on March 14, 2027 at 5:11 AM for parking without payment, is upheld because zone 102 has a maximum stay of 2 hours, which payment cannot extend, and the paid stay began at 1:00 AM.
      - phone P2: CCC222 in zone 102, 2027-03-14 01:00 to 2027-03-14 06:00

    5 citations: 3 to cancel, 0 to review, 2 to uphold

    """
  Case { rules: night_rules(), cited, sessions }.check(expected, warnings: [
    "no phone session begins on 2027-11-07, the date of 2 citations",
  ])
}

test "time paid before opening counts neither toward the stay nor in the letter" with scenarios {
  cited = """
    C1,AAA111,101,2027-01-07 10:10,NOPAY
    C2,AAA111,101,2027-01-07 10:11,NOPAY
    C3,CCC222,101,2027-01-07 09:00,OVERSTAY
    """
  sessions = """
    P1,phone,AAA111,101,2027-01-07 06:30,2027-01-07 10:00
    P2,phone,AAA111,101,2027-01-07 09:30,2027-01-07 11:00
    P3,phone,CCC222,101,2027-01-07 06:30,2027-01-07 10:00
    """
  expected = """
    C1: cancel (paid)
      Citation C1, issued on January 7, 2027 at 10:10 AM for parking without payment, is canceled because you paid for zone 101 from 6:30 AM to 11:00 AM (3 hours of paid time in 2 sessions).
      - phone P1: AAA111 in zone 101, 2027-01-07 06:30 to 2027-01-07 10:00
      - phone P2: AAA111 in zone 101, 2027-01-07 09:30 to 2027-01-07 11:00

    C2: uphold (over_max_stay)
      Citation C2, issued on January 7, 2027 at 10:11 AM for parking without payment, is upheld because zone 101 has a maximum stay of 2 hours, which payment cannot extend, and the paid stay began at 6:30 AM.
      - phone P1: AAA111 in zone 101, 2027-01-07 06:30 to 2027-01-07 10:00
      - phone P2: AAA111 in zone 101, 2027-01-07 09:30 to 2027-01-07 11:00

    C3: review (overstay_in_doubt)
      Citation C3, issued on January 7, 2027 at 9:00 AM for staying past the time limit, will be reviewed by our staff because the payment on record, from 6:30 AM to 10:00 AM, does not show that the time limit had passed.
      - phone P3: CCC222 in zone 101, 2027-01-07 06:30 to 2027-01-07 10:00

    3 citations: 1 to cancel, 1 to review, 1 to uphold

    """
  Case { rules: posted_rules(), cited, sessions }.check(expected)
}

test "a stay that's measured from a sighting counts only charged minutes" with scenarios {
  cited = """
    C1,AAA111,101,2027-01-07 10:15,NOPAY
    C2,AAA111,101,2027-01-07 10:16,NOPAY
    """
  sessions = """
    P1,phone,AAA111,102,2027-01-07 06:00,2027-01-07 09:00
    P2,phone,AAA111,101,2027-01-07 09:00,2027-01-07 11:00
    """
  seen = "AAA111,101,2027-01-07 06:30"
  expected = """
    C1: cancel (paid)
      Citation C1, issued on January 7, 2027 at 10:15 AM for parking without payment, is canceled because you paid for zone 101 from 9:00 AM to 11:00 AM.
      - phone P2: AAA111 in zone 101, 2027-01-07 09:00 to 2027-01-07 11:00

    C2: review (unclear_stay)
      Citation C2, issued on January 7, 2027 at 10:16 AM for parking without payment, will be reviewed by our staff because the payments from 6:00 AM to 11:00 AM (3 hours of paid time in 2 sessions) may be yours, but if they were for one stay, it was over the maximum of 2 hours.
      - phone P1: AAA111 in zone 102, 2027-01-07 06:00 to 2027-01-07 09:00
      - phone P2: AAA111 in zone 101, 2027-01-07 09:00 to 2027-01-07 11:00

    2 citations: 1 to cancel, 1 to review, 0 to uphold

    """
  Case { rules: posted_rules(), cited, sessions, seen }.check(expected)
}

test "east of UTC, hours and holidays go by the city's date" with scenarios {
  cited = """
    C1,AAA111,101,2027-01-10T23:00:00Z,NOPAY
    C2,AAA111,101,2027-01-11T22:59:00Z,NOPAY
    C3,AAA111,101,2027-01-11T23:00:00Z,NOPAY
    """
  sessions = "P1,phone,AAA111,101,2027-01-11T14:30:00Z,2027-01-11T23:30:00Z"
  expected = """
    C1: cancel (free_parking)
      Citation C1, issued on January 11, 2027 at 8:00 AM for parking without payment, is canceled because no payment was required in zone 101 at that time.

    C2: cancel (free_parking)
      Citation C2, issued on January 12, 2027 at 7:59 AM for parking without payment, is canceled because no payment was required in zone 101 at that time.

    C3: cancel (paid)
      Citation C3, issued on January 12, 2027 at 8:00 AM for parking without payment, is canceled because you paid for zone 101 from 11:30 PM on January 11, 2027 to 8:30 AM.
      - phone P1: AAA111 in zone 101, 2027-01-11 23:30 to 2027-01-12 08:30

    3 citations: 3 to cancel, 0 to review, 0 to uphold

    """
  hours = `"hours": [{"days": ["mon", "tue"], "from": "08:00", "to": "18:00"}], `
  rules = with_setting(example_rules, "holidays", `["2027-01-11"]`)
    .replace("America/Chicago", "Asia/Tokyo")
    .replace(`"101": {`, `"101": {` + hours)
  Case { rules, cited, sessions }.check(expected, warnings: [
    "no phone session begins on 2027-01-12, the date of 1 citation",
  ])
}
