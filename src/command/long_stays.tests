// What sightings say about how long a car stayed.
import server/scenarios
import ../helpers { example_rules, with_forgiveness }
import ./cases { Case }

test "a car that was seen in another zone isn't blamed for one long stay" with scenarios {
  cited = """
    C1,YEC9347,102,2027-01-07 14:30,NOPAY
    C2,YEC9347,102,2027-01-07 14:31,OVERSTAY
    C3,WPA6412,101,2027-01-07 11:30,NOPAY
    """
  sessions = """
    P1,phone,YEC9347,103,2027-01-07 08:00,2027-01-07 17:00
    P2,phone,WPA6412,101,2027-01-07 09:00,2027-01-07 11:00
    P3,phone,WPA6412,101,2027-01-07 11:15,2027-01-07 12:00
    """
  seen = """
    YEC9347,103,2027-01-07 14:00
    WPA6412,900,2027-01-07 10:00
    """
  expected = """
    C1: review (may_have_moved)
      Citation C1, issued on January 7, 2027 at 2:30 PM for parking without payment, will be reviewed by our staff because the vehicle was seen in another zone during the paid stay, so we need to check how long it was in zone 102.
      - phone P1: YEC9347 in zone 103, 2027-01-07 08:00 to 2027-01-07 17:00

    C2: review (may_have_moved)
      Citation C2, issued on January 7, 2027 at 2:31 PM for staying past the time limit, will be reviewed by our staff because the vehicle was seen in another zone during the paid stay, so we need to check how long it was in zone 102.
      - phone P1: YEC9347 in zone 103, 2027-01-07 08:00 to 2027-01-07 17:00

    C3: review (may_have_moved)
      Citation C3, issued on January 7, 2027 at 11:30 AM for parking without payment, will be reviewed by our staff because the vehicle was seen in another zone during the paid stay, so we need to check how long it was in zone 101.
      - phone P2: WPA6412 in zone 101, 2027-01-07 09:00 to 2027-01-07 11:00
      - phone P3: WPA6412 in zone 101, 2027-01-07 11:15 to 2027-01-07 12:00

    3 citations: 0 to cancel, 3 to review, 0 to uphold

    """
  Case { cited, sessions, seen }.check(expected)
}

test "only a recent sighting or citation in a listed zone shows that a car may have moved"
    with scenarios {
  cited = """
    C1,AAA111,101,2027-01-07 12:30,NOPAY
    C2,CCC333,101,2027-01-07 12:30,NOPAY
    C3,DDD444,101,2027-01-07 12:30,NOPAY
    C4,EEE777,101,2027-01-07 12:30,NOPAY
    C5,FFF999,101,2027-01-07 12:30,NOPAY
    C6,FFF999,900,2027-01-07 12:00,HYDRANT
    """
  sessions = """
    P1,phone,AAA111,101,2027-01-07 09:00,2027-01-07 13:00
    P2,phone,CCC333,101,2027-01-07 09:00,2027-01-07 13:00
    P3,phone,DDD444,101,2027-01-07 09:00,2027-01-07 13:00
    P4,phone,EEE777,101,2027-01-07 09:00,2027-01-07 13:00
    P5,phone,FFF999,101,2027-01-07 09:00,2027-01-07 13:00
    """
  seen = """
    AAA111,900,2027-01-07 10:20
    CCC333,900,2027-01-07 10:19
    DDD444,0101,2027-01-07 12:00
    EEE777,900,2027-01-07 12:30
    """
  expected = """
    C1: review (may_have_moved)
      Citation C1, issued on January 7, 2027 at 12:30 PM for parking without payment, will be reviewed by our staff because the vehicle was seen in another zone during the paid stay, so we need to check how long it was in zone 101.
      - phone P1: AAA111 in zone 101, 2027-01-07 09:00 to 2027-01-07 13:00

    C2: uphold (over_max_stay)
      Citation C2, issued on January 7, 2027 at 12:30 PM for parking without payment, is upheld because zone 101 has a maximum stay of 2 hours, which payment cannot extend, and the paid stay began at 9:00 AM.
      - phone P2: CCC333 in zone 101, 2027-01-07 09:00 to 2027-01-07 13:00

    C3: uphold (over_max_stay)
      Citation C3, issued on January 7, 2027 at 12:30 PM for parking without payment, is upheld because zone 101 has a maximum stay of 2 hours, which payment cannot extend, and the paid stay began at 9:00 AM.
      - phone P3: DDD444 in zone 101, 2027-01-07 09:00 to 2027-01-07 13:00

    C4: uphold (over_max_stay)
      Citation C4, issued on January 7, 2027 at 12:30 PM for parking without payment, is upheld because zone 101 has a maximum stay of 2 hours, which payment cannot extend, and the paid stay began at 9:00 AM.
      - phone P4: EEE777 in zone 101, 2027-01-07 09:00 to 2027-01-07 13:00

    C5: review (may_have_moved)
      Citation C5, issued on January 7, 2027 at 12:30 PM for parking without payment, will be reviewed by our staff because the vehicle was seen in another zone during the paid stay, so we need to check how long it was in zone 101.
      - phone P5: FFF999 in zone 101, 2027-01-07 09:00 to 2027-01-07 13:00

    C6: uphold (unrelated_offense)
      Citation C6, issued on January 7, 2027 at 12:00 PM for blocking a fire hydrant, is upheld because paying for parking does not excuse this offense.

    6 citations: 0 to cancel, 2 to review, 4 to uphold

    """
  Case { cited, sessions, seen }.check(expected)
}

test "a forgiven session doesn't double the maximum stay" with scenarios {
  cited = """
    C1,NNN347,101,2027-01-07 09:30,NOPAY
    C2,NNN347,101,2027-01-07 12:50,NOPAY
    C3,NNN347,101,2027-01-07 12:51,OVERSTAY
    """
  sessions = """
    P1,phone,NNN374,102,2027-01-07 09:00,2027-01-07 11:00
    P2,phone,NNN347,101,2027-01-07 11:00,2027-01-07 13:00
    """
  expected = """
    C1: cancel (forgiven_mistakes)
      Citation C1, issued on January 7, 2027 at 9:30 AM for parking without payment, is canceled because you paid for parking from 9:00 AM to 1:00 PM (4 hours of paid time in 2 sessions), although plate NNN347 was entered as NNN374 and neighboring zone 102 was chosen instead of zone 101.
      - phone P1: NNN374 in zone 102, 2027-01-07 09:00 to 2027-01-07 11:00
      - phone P2: NNN347 in zone 101, 2027-01-07 11:00 to 2027-01-07 13:00

    C2: review (unclear_stay)
      Citation C2, issued on January 7, 2027 at 12:50 PM for parking without payment, will be reviewed by our staff because the payments from 9:00 AM to 1:00 PM (4 hours of paid time in 2 sessions) may be yours, but if they were for one stay, it was over the maximum of 2 hours.
      - phone P1: NNN374 in zone 102, 2027-01-07 09:00 to 2027-01-07 11:00
      - phone P2: NNN347 in zone 101, 2027-01-07 11:00 to 2027-01-07 13:00

    C3: review (unclear_stay)
      Citation C3, issued on January 7, 2027 at 12:51 PM for staying past the time limit, will be reviewed by our staff because the payments from 9:00 AM to 1:00 PM (4 hours of paid time in 2 sessions) may be yours, but if they were for one stay, it was over the maximum of 2 hours.
      - phone P1: NNN374 in zone 102, 2027-01-07 09:00 to 2027-01-07 11:00
      - phone P2: NNN347 in zone 101, 2027-01-07 11:00 to 2027-01-07 13:00

    3 citations: 1 to cancel, 2 to review, 0 to uphold

    """
  Case { rules: with_forgiveness(example_rules), cited, sessions }.check(expected)
}

test "a doubtful session counts toward a stay as far back as the car was seen" with scenarios {
  cited = """
    C1,AAA111,101,2027-01-07 12:50,NOPAY
    C2,AAA111,101,2027-01-07 12:51,NOPAY
    C3,WPA6412,101,2027-01-07 12:55,NOPAY
    C4,NNN347,101,2027-01-07 12:55,NOPAY
    """
  sessions = """
    P1,phone,AAA111,0101,2027-01-07 09:00,2027-01-07 11:00
    P2,phone,AAA111,101,2027-01-07 11:00,2027-01-07 13:00
    P3,phone,WPA6142,102,2027-01-07 09:00,2027-01-07 11:00
    P4,phone,WPA6142,101,2027-01-07 11:00,2027-01-07 13:00
    P5,phone,NNN374,102,2027-01-07 09:00,2027-01-07 11:00
    P6,phone,NNN347,101,2027-01-07 11:00,2027-01-07 13:00
    """
  seen = """
    AAA111,101,2027-01-07 10:35
    WPA6412,101,2027-01-07 09:05
    """
  expected = """
    C1: cancel (paid)
      Citation C1, issued on January 7, 2027 at 12:50 PM for parking without payment, is canceled because you paid for zone 101 from 11:00 AM to 1:00 PM.
      - phone P2: AAA111 in zone 101, 2027-01-07 11:00 to 2027-01-07 13:00

    C2: review (unclear_stay)
      Citation C2, issued on January 7, 2027 at 12:51 PM for parking without payment, will be reviewed by our staff because the payments from 9:00 AM to 1:00 PM (4 hours of paid time in 2 sessions) may be yours, but if they were for one stay, it was over the maximum of 2 hours.
      - phone P1: AAA111 in zone 0101, 2027-01-07 09:00 to 2027-01-07 11:00
      - phone P2: AAA111 in zone 101, 2027-01-07 11:00 to 2027-01-07 13:00

    C3: review (unclear_stay)
      Citation C3, issued on January 7, 2027 at 12:55 PM for parking without payment, will be reviewed by our staff because the payments from 9:00 AM to 1:00 PM (4 hours of paid time in 2 sessions) may be yours, but if they were for one stay, it was over the maximum of 2 hours.
      - phone P3: WPA6142 in zone 102, 2027-01-07 09:00 to 2027-01-07 11:00
      - phone P4: WPA6142 in zone 101, 2027-01-07 11:00 to 2027-01-07 13:00

    C4: cancel (paid)
      Citation C4, issued on January 7, 2027 at 12:55 PM for parking without payment, is canceled because you paid for zone 101 from 11:00 AM to 1:00 PM.
      - phone P6: NNN347 in zone 101, 2027-01-07 11:00 to 2027-01-07 13:00

    4 citations: 2 to cancel, 2 to review, 0 to uphold

    """
  Case { cited, sessions, seen }.check(expected)
}

test "doubtful sessions are listed only if it takes them to show the overstay" with scenarios {
  cited = """
    C1,AAA111,101,2027-01-07 12:55,NOPAY
    C2,CCC333,101,2027-01-07 12:55,NOPAY
    """
  sessions = """
    P1,phone,AAA111,0101,2027-01-07 08:00,2027-01-07 09:00
    P2,phone,AAA111,102,2027-01-07 09:00,2027-01-07 11:00
    P3,phone,AAA111,101,2027-01-07 11:00,2027-01-07 13:00
    P4,phone,CCC333,0101,2027-01-07 08:00,2027-01-07 09:00
    P5,phone,CCC333,102,2027-01-07 09:00,2027-01-07 11:00
    P6,phone,CCC333,101,2027-01-07 11:00,2027-01-07 13:00
    """
  seen = """
    AAA111,101,2027-01-07 09:05
    CCC333,101,2027-01-07 08:05
    """
  expected = """
    C1: review (unclear_stay)
      Citation C1, issued on January 7, 2027 at 12:55 PM for parking without payment, will be reviewed by our staff because the payments from 9:00 AM to 1:00 PM (4 hours of paid time in 2 sessions) may be yours, but if they were for one stay, it was over the maximum of 2 hours.
      - phone P2: AAA111 in zone 102, 2027-01-07 09:00 to 2027-01-07 11:00
      - phone P3: AAA111 in zone 101, 2027-01-07 11:00 to 2027-01-07 13:00

    C2: review (unclear_stay)
      Citation C2, issued on January 7, 2027 at 12:55 PM for parking without payment, will be reviewed by our staff because the payments from 8:00 AM to 1:00 PM (5 hours of paid time in 3 sessions) may be yours, but if they were for one stay, it was over the maximum of 2 hours.
      - phone P4: CCC333 in zone 0101, 2027-01-07 08:00 to 2027-01-07 09:00
      - phone P5: CCC333 in zone 102, 2027-01-07 09:00 to 2027-01-07 11:00
      - phone P6: CCC333 in zone 101, 2027-01-07 11:00 to 2027-01-07 13:00

    2 citations: 0 to cancel, 2 to review, 0 to uphold

    """
  Case { cited, sessions, seen }.check(expected)
}
