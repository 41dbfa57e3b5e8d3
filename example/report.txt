C101: cancel (paid)
  Citation C101, issued on January 7, 2027 at 10:20 AM for parking at an expired meter, is canceled because you paid for zone 101 from 9:00 AM to 10:50 AM (1 hour 50 minutes of paid time in 2 sessions).
  - meter M1: KJT4821 in zone 101, 2027-01-07 09:00 to 2027-01-07 10:00
  - phone P1: KJT4821 in zone 101, 2027-01-07 09:50 to 2027-01-07 10:50

C102: cancel (mistyped_plate)
  Citation C102, issued on January 7, 2027 at 11:05 AM for parking without payment, is canceled because you paid for parking from 10:30 AM to 11:30 AM, although plate RBO5107 was entered as RB05107.
  - meter M2: RB05107 in zone 101, 2027-01-07 10:30 to 2027-01-07 11:30

C103: cancel (mistyped_plate)
  Citation C103, issued on January 7, 2027 at 1:40 PM for parking without payment, is canceled because you paid for parking from 1:00 PM to 2:00 PM, although plate MVX2946 was entered as MVX2964.
  - phone P2: MVX2964 in zone 102, 2027-01-07 13:00 to 2027-01-07 14:00

C104: cancel (neighboring_zone)
  Citation C104, issued on January 7, 2027 at 9:15 AM for parking without payment, is canceled because you paid for parking from 9:00 AM to 10:00 AM, although neighboring zone 102 was chosen instead of zone 101.
  - phone P3: TDN7730 in zone 102, 2027-01-07 09:00 to 2027-01-07 10:00

C105: review (several_mistakes)
  Citation C105, issued on January 7, 2027 at 2:30 PM for parking without payment, will be reviewed by our staff because a payment from 2:00 PM to 3:00 PM may be yours, but it differs from the citation in more than one way.
  - phone P4: WPA6142 in zone 102, 2027-01-07 14:00 to 2027-01-07 15:00

C106: uphold (other_cars_payment)
  Citation C106, issued on January 7, 2027 at 3:10 PM for parking without payment, is upheld because we found no payment for plate HGF3358 at that time, and a payment under a similar plate belongs to another vehicle that was seen parked there.
  - meter M3: HGF3385 in zone 102, 2027-01-07 14:45 to 2027-01-07 15:45

C107: uphold (unrelated_offense)
  Citation C107, issued on January 7, 2027 at 12:00 PM for blocking a fire hydrant, is upheld because paying for parking does not excuse this offense.
  - meter M4: YEC9024 in zone 102, 2027-01-07 11:30 to 2027-01-07 12:30

C108: uphold (over_max_stay)
  Citation C108, issued on January 7, 2027 at 11:45 AM for parking at an expired meter, is upheld because zone 101 has a maximum stay of 2 hours, which payment cannot extend, and the paid stay began at 9:00 AM.
  - phone P5: NUH1187 in zone 101, 2027-01-07 09:00 to 2027-01-07 11:00
  - phone P6: NUH1187 in zone 101, 2027-01-07 11:00 to 2027-01-07 13:00

C109: uphold (expired)
  Citation C109, issued on January 7, 2027 at 4:25 PM for parking at an expired meter, is upheld because the paid time had ended 25 minutes earlier, at 4:00 PM.
  - meter M5: FXR8863 in zone 103, 2027-01-07 14:00 to 2027-01-07 16:00

C110: uphold (no_payment)
  Citation C110, issued on January 7, 2027 at 8:50 AM for parking without payment, is upheld because we found no payment for plate CAM5590 in zone 900 at that time.

10 citations: 4 to cancel, 1 to review, 5 to uphold
