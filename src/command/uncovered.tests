// Tickets that no possible session covers.
import server/scenarios
import ./cases { Case }

test "a session is listed only for a ticket on the same visit" with scenarios {
  cited = """
    C1,AAA111,101,2027-01-07 07:54,NOPAY
    C2,AAA111,101,2027-01-07 07:55,NOPAY
    C3,AAA111,101,2027-01-07 17:10,NOPAY
    C4,AAA111,101,2027-01-07 17:11,NOPAY
    """
  sessions = "P1,phone,AAA111,101,2027-01-07 12:00,2027-01-07 13:00"
  expected = """
    C1: uphold (no_payment)
      Citation C1, issued on January 7, 2027 at 7:54 AM for parking without payment, is upheld because we found no payment for plate AAA111 in zone 101 at that time.

    C2: uphold (paid_late)
      Citation C2, issued on January 7, 2027 at 7:55 AM for parking without payment, is upheld because the paid time did not begin until 4 hours 5 minutes later, at 12:00 PM.
      - phone P1: AAA111 in zone 101, 2027-01-07 12:00 to 2027-01-07 13:00

    C3: uphold (expired)
      Citation C3, issued on January 7, 2027 at 5:10 PM for parking without payment, is upheld because the paid time had ended 4 hours 10 minutes earlier, at 1:00 PM.
      - phone P1: AAA111 in zone 101, 2027-01-07 12:00 to 2027-01-07 13:00

    C4: uphold (no_payment)
      Citation C4, issued on January 7, 2027 at 5:11 PM for parking without payment, is upheld because we found no payment for plate AAA111 in zone 101 at that time.

    4 citations: 0 to cancel, 0 to review, 4 to uphold

    """
  Case { cited, sessions }.check(expected)
}

test "a far zone's payment excuses nothing, and an overstay stands wherever the car was seen"
    with scenarios {
  cited = """
    C1,AAA111,101,2027-01-07 09:30,NOPAY
    C2,CCC333,101,2027-01-07 11:00,OVERSTAY
    C3,DDD444,101,2027-01-07 11:00,OVERSTAY
    """
  sessions = """
    P1,phone,AAA111,103,2027-01-07 09:00,2027-01-07 10:00
    P2,phone,CCC333,101,2027-01-07 08:00,2027-01-07 09:00
    """
  seen = "DDD444,900,2027-01-07 10:50"
  expected = """
    C1: uphold (other_zone)
      Citation C1, issued on January 7, 2027 at 9:30 AM for parking without payment, is upheld because your payment from 9:00 AM to 10:00 AM was for zone 103, which is not zone 101 or next to it.
      - phone P1: AAA111 in zone 103, 2027-01-07 09:00 to 2027-01-07 10:00

    C2: uphold (overstay_stands)
      Citation C2, issued on January 7, 2027 at 11:00 AM for staying past the time limit, is upheld because our payment records do not show that the vehicle kept to the time limit.
      - phone P2: CCC333 in zone 101, 2027-01-07 08:00 to 2027-01-07 09:00

    C3: uphold (overstay_stands)
      Citation C3, issued on January 7, 2027 at 11:00 AM for staying past the time limit, is upheld because our payment records do not show that the vehicle kept to the time limit.

    3 citations: 0 to cancel, 0 to review, 3 to uphold

    """
  Case { cited, sessions, seen }.check(expected)
}
