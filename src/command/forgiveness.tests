// The setting forgive_several_mistakes.
import server/scenarios { run_command, write_file }
import ../helpers { example_rules, posted_rules, with_forgiveness, with_setting }
import ../main { with_command }
import ./cases { Case, refused }

test "a forgive_several_mistakes that isn't true or false gives exit code 1" with scenarios {
  with_command(() => {
    write_file(
      "rules.json",
      with_setting(example_rules, "forgive_several_mistakes", each(`"yes"`, "1")),
    )
    expect run_command("--rules rules.json citations.csv meters.csv")
      == refused("rules.json: forgive_several_mistakes: must be true or false")
  })
}

test "swapped digits in the next zone are forgiven only if the city says so" with scenarios {
  cited = "C1,WPA6412,101,2027-01-07 14:30,NOPAY"
  sessions = "P1,phone,WPA6142,102,2027-01-07 14:00,2027-01-07 15:00"
  forgiven = """
    C1: cancel (forgiven_mistakes)
      Citation C1, issued on January 7, 2027 at 2:30 PM for parking without payment, is canceled because you paid for parking from 2:00 PM to 3:00 PM, although plate WPA6412 was entered as WPA6142 and neighboring zone 102 was chosen instead of zone 101.
      - phone P1: WPA6142 in zone 102, 2027-01-07 14:00 to 2027-01-07 15:00

    1 citation: 1 to cancel, 0 to review, 0 to uphold

    """
  reviewed = """
    C1: review (several_mistakes)
      Citation C1, issued on January 7, 2027 at 2:30 PM for parking without payment, will be reviewed by our staff because a payment from 2:00 PM to 3:00 PM may be yours, but it differs from the citation in more than one way.
      - phone P1: WPA6142 in zone 102, 2027-01-07 14:00 to 2027-01-07 15:00

    1 citation: 0 to cancel, 1 to review, 0 to uphold

    """
  Case { rules: with_forgiveness(example_rules), cited, sessions }.check(forgiven)
  strict =
    each(with_setting(example_rules, "forgive_several_mistakes", "false"), copy example_rules)
  Case { rules: strict, cited, sessions }.check(reviewed)
}

test "a forgiven ticket's sentence names a zone only if it was wrong" with scenarios {
  cited = """
    C1,RBO5147,101,2027-01-07 11:05,NOPAY
    C2,KSD3479,101,2027-01-07 11:10,NOPAY
    """
  sessions = """
    P1,phone,RB05174,101,2027-01-07 10:30,2027-01-07 11:30
    P2,phone,K5D3497,102,2027-01-07 11:00,2027-01-07 12:00
    """
  expected = """
    citation,plate,outcome,reason,payments,sentence
    C1,RBO5147,cancel,forgiven_mistakes,"phone P1: RB05174 in zone 101, 2027-01-07 10:30 to 2027-01-07 11:30","Citation C1, issued on January 7, 2027 at 11:05 AM for parking without payment, is canceled because you paid for parking from 10:30 AM to 11:30 AM, although plate RBO5147 was entered as RB05174."
    C2,KSD3479,cancel,forgiven_mistakes,"phone P2: K5D3497 in zone 102, 2027-01-07 11:00 to 2027-01-07 12:00","Citation C2, issued on January 7, 2027 at 11:10 AM for parking without payment, is canceled because you paid for parking from 11:00 AM to 12:00 PM, although plate KSD3479 was entered as K5D3497 and neighboring zone 102 was chosen instead of zone 101."

    """
  Case { rules: with_forgiveness(example_rules), cited, sessions, is_csv: true }.check(expected)
}

test "a forgiven ticket's sentence gives the paid time and the grace period" with scenarios {
  cited = """
    C1,WPA6412,101,2027-01-07 09:10,NOPAY
    C2,TDN7734,101,2027-01-07 09:11,NOPAY
    """
  sessions = """
    P1,phone,WPA6142,102,2027-01-07 07:45,2027-01-07 08:30
    P2,phone,WPA6142,102,2027-01-07 08:20,2027-01-07 09:00
    P3,phone,TDN7743,102,2027-01-07 08:00,2027-01-07 09:00
    """
  expected = """
    C1: cancel (forgiven_mistakes)
      Citation C1, issued on January 7, 2027 at 9:10 AM for parking without payment, is canceled because you paid for parking from 7:45 AM to 9:00 AM (1 hour of paid time in 2 sessions), and the citation was issued within a grace period, although plate WPA6412 was entered as WPA6142 and neighboring zone 102 was chosen instead of zone 101.
      - phone P1: WPA6142 in zone 102, 2027-01-07 07:45 to 2027-01-07 08:30
      - phone P2: WPA6142 in zone 102, 2027-01-07 08:20 to 2027-01-07 09:00

    C2: uphold (no_payment)
      Citation C2, issued on January 7, 2027 at 9:11 AM for parking without payment, is upheld because we found no payment for plate TDN7734 in zone 101 at that time.

    2 citations: 1 to cancel, 0 to review, 1 to uphold

    """
  Case { rules: with_forgiveness(posted_rules()), cited, sessions }.check(expected)
}

test "forgiving several mistakes changes no other offense, and allows no new mistake"
    with scenarios {
  cited = """
    C1,WPA6412,101,2027-01-07 14:30,OVERSTAY
    C2,YEC9347,101,2027-01-07 14:30,HYDRANT
    C3,MVX2946,101,2027-01-07 14:30,NOPAY
    C4,DDD4471,101,2027-01-07 14:30,NOPAY
    C5,HGF3379,101,2027-01-07 14:30,NOPAY
    """
  sessions = """
    P1,phone,WPA6142,102,2027-01-07 14:00,2027-01-07 15:00
    P2,phone,YEC9374,102,2027-01-07 14:00,2027-01-07 15:00
    P3,phone,MVX2964,101,2027-01-07 14:00,2027-01-07 15:00
    P4,phone,DDD4473,102,2027-01-07 14:00,2027-01-07 15:00
    P5,phone,HGF3397,103,2027-01-07 14:00,2027-01-07 15:00
    """
  expected = """
    C1: review (several_mistakes)
      Citation C1, issued on January 7, 2027 at 2:30 PM for staying past the time limit, will be reviewed by our staff because a payment from 2:00 PM to 3:00 PM may be yours, but it differs from the citation in more than one way.
      - phone P1: WPA6142 in zone 102, 2027-01-07 14:00 to 2027-01-07 15:00

    C2: uphold (unrelated_offense)
      Citation C2, issued on January 7, 2027 at 2:30 PM for blocking a fire hydrant, is upheld because paying for parking does not excuse this offense.

    C3: cancel (mistyped_plate)
      Citation C3, issued on January 7, 2027 at 2:30 PM for parking without payment, is canceled because you paid for parking from 2:00 PM to 3:00 PM, although plate MVX2946 was entered as MVX2964.
      - phone P3: MVX2964 in zone 101, 2027-01-07 14:00 to 2027-01-07 15:00

    C4: uphold (no_payment)
      Citation C4, issued on January 7, 2027 at 2:30 PM for parking without payment, is upheld because we found no payment for plate DDD4471 in zone 101 at that time.

    C5: uphold (no_payment)
      Citation C5, issued on January 7, 2027 at 2:30 PM for parking without payment, is upheld because we found no payment for plate HGF3379 in zone 101 at that time.

    5 citations: 1 to cancel, 1 to review, 3 to uphold

    """
  Case { rules: with_forgiveness(example_rules), cited, sessions }.check(expected)
}
