import ./decision { decide }
import ./helpers { at, cited, example_city, fall_back, forgiving_city, paid, posted_city, seen }
import ./records { Sighting }
import ./whereabouts { Whereabouts }

fn letter(
  citation: Citation,
  payments: [Payment],
  sightings: [Sighting] = [],
  city: City = example_city(),
) -> Text {
  sentence(citation, decide(citation, payments, Whereabouts(sightings), city), city)
}

// Returns the part of the sentence that gives the reason.
fn why(citation: Citation, payments: [Payment], sightings: [Sighting] = []) -> Text {
  letter(citation, payments, sightings).cut_text(" because ").1
    else panic("every sentence has a reason")
}

test "a sentence names the citation, the outcome and the reason" {
  expect letter(cited("A", "101", "09:30"), [paid("P1", "A", "101", "09:00", "13:00")])
    == "Citation C1, issued on January 7, 2027 at 9:30 AM for parking without payment, is canceled "
      + "because you paid for zone 101 from 9:00 AM to 1:00 PM."
  expect letter(cited("A", "101", "12:05", "HYDRANT"), [])
    == "Citation C1, issued on January 7, 2027 at 12:05 PM for blocking a fire hydrant, is upheld "
      + "because paying for parking does not excuse this offense."
  expect letter(cited("A", "101", "00:05", "NEW"), [])
    == "Citation C1, issued on January 7, 2027 at 12:05 AM, will be reviewed by our staff "
      + "because we need to check whether a payment can apply to this offense."
}

test "a grace period is mentioned when it was needed" {
  expect why(cited("A", "101", each("08:59", "10:01")), [paid("P1", "A", "101", "09:00", "10:00")])
    == "you paid for zone 101 from 9:00 AM to 10:00 AM, and the citation was issued within a grace period."
}

test "a session's first and last minutes need no grace period" {
  expect why(cited("A", "101", each("09:00", "10:00")), [paid("P1", "A", "101", "09:00", "10:00")])
    == "you paid for zone 101 from 9:00 AM to 10:00 AM."
}

test "overlapping sessions are added up without their overlap" {
  payments = [paid("P1", "A", "101", "09:00", "10:00"), paid("P2", "A", "101", "09:30", "10:01")]
  expect why(cited("A", "101", "09:45"), payments)
    == "you paid for zone 101 from 9:00 AM to 10:01 AM (1 hour 1 minute of paid time in 2 sessions)."
}

test "a time on another day has its date" {
  overnight = Payment { ..paid("P1", "A", "101", "00:00", "08:00"), start: at("00:00") - 120 }
  expect why(cited("A", "101", "07:00"), [overnight])
    == "zone 101 has a maximum stay of 2 hours, which payment cannot extend, "
      + "and the paid stay began at 10:00 PM on January 6, 2027."
}

test "a cancellation says what the mistake was" {
  citation = cited("AB10", "101", "10:30")
  (typo, across) =
    (paid("P1", "AB1O", "101", "10:00", "11:00"), paid("P2", "AB10", "102", "09:30", "10:45"))
  expect why(citation, [typo])
    == "you paid for parking from 10:00 AM to 11:00 AM, although plate AB10 was entered as AB1O."
  expect why(citation, [across])
    .ends_with(", although neighboring zone 102 was chosen instead of zone 101.")
  expect why(citation, [typo, across]).contains("entered as AB1O and neighboring zone 102")
}

test "a forgiven ticket names each wrong plate and neighboring zone, but no unlisted zone" {
  citation = cited("AB12", "102", "09:30")
  payments = [
    paid("P1", "AB12", each("0102", ""), "08:30", "09:00"),
    paid("P2", "AB21", "101", "09:00", "10:00"),
    paid("P3", "A812", "103", "10:00", "10:30"),
  ]
  expect letter(citation, payments, city: forgiving_city())
    == "Citation C1, issued on January 7, 2027 at 9:30 AM for parking without payment, is canceled "
      + "because you paid for parking from 8:30 AM to 10:30 AM (2 hours of paid time in 3 sessions), "
      + "although plate AB12 was entered as AB21 and A812 "
      + "and neighboring zone 101 or 103 was chosen instead of zone 102."
}

test "a letter doesn't give away another driver's plate" {
  sighting = seen("AB21", "101", each("09:30", "23:00"))
  text =
    why(cited("AB12", "101", "09:30"), [paid("P1", "AB21", "101", "09:00", "10:00")], [sighting])
  expect text.contains("another vehicle") and not text.contains("AB21")
}

test "an upheld ticket says how the payment missed" {
  payments = [paid("P1", "A", "101", "09:00", "10:00")]
  expect why(cited("A", "101", "10:25"), payments)
    == "the paid time had ended 25 minutes earlier, at 10:00 AM."
  expect why(cited("A", "101", "08:50"), payments)
    == "the paid time did not begin until 10 minutes later, at 9:00 AM."
  expect why(cited("A", "900", "09:30"), payments)
    == "your payment from 9:00 AM to 10:00 AM was for zone 101, which is not zone 900 or next to it."
}

test "an upheld ticket with no payment of its own says so" {
  citation = cited("AB12", "101", "09:30")
  expect why(citation, []) == "we found no payment for plate AB12 in zone 101 at that time."
  expect why(
    citation,
    [paid("P1", "AB21", "101", "09:00", "10:00")],
    [seen("AB21", "101", "09:30")],
  )
    == "we found no payment for plate AB12 at that time, and a payment under a similar plate "
      + "belongs to another vehicle that was seen parked there."
  expect why(cited("A", "101", "09:30", "OVERSTAY"), [])
    == "our payment records do not show that the vehicle kept to the time limit."
}

test "a review says what's in doubt about the payments" {
  typo = paid("P1", "AB21", "101", "09:00", "10:00")
  expect why(cited("AB12", "102", "09:30"), [typo])
    == "a payment from 9:00 AM to 10:00 AM may be yours, "
      + "but it differs from the citation in more than one way."
  expect why(cited("AB12", "101", "09:30"), [typo], [seen("AB21", "101", "23:00")])
    == "a payment from 9:00 AM to 10:00 AM may be yours, "
      + "but it may also belong to another vehicle."
  expect why(cited("AB12", "101", "11:30"), [typo, paid("P2", "A812", "101", "10:05", "12:00")])
    == "the payments from 9:00 AM to 12:00 PM (2 hours 55 minutes of paid time in 2 sessions) "
      + "may be yours, but if they were for one stay, it was over the maximum of 2 hours."
  expect why(cited("AB12", "101", "09:30", "OVERSTAY"), [typo])
    == "the payment on record, from 9:00 AM to 10:00 AM, does not show that the time limit had passed."
}

test "a review says what the records leave out" {
  payments = [paid("P1", "A", "777", "09:00", "10:00")]
  expect why(cited("A", "777", "09:30"), payments)
    == "we need to check the parking rules for that location."
  expect why(cited("A", "101", "09:30"), payments)
    == "a payment from 9:00 AM to 10:00 AM may be yours, but we need to check which zone it was for."
  expect why(cited("", "101", "09:30"), payments)
    == "it has no license plate that we can compare with our payment records."
}

test "a sentence takes in all of its sessions, even if one is inside another" {
  payments = [paid("P1", "A", "101", "09:00", "11:00"), paid("P2", "A", "102", "09:15", "09:45")]
  expect why(cited("A", "900", "09:30"), payments)
    == "your payment from 9:00 AM to 11:00 AM (2 hours of paid time in 2 sessions) "
      + "was for zone 101 or 102, which is not zone 900 or next to it."
}

expect duration(45) == "45 minutes"
expect duration(60) == "1 hour"

test "a time that the clocks showed twice says which it was" {
  citation = Citation { ..cited("A", "101", "00:00"), issued: fall_back + 20 }
  payment = Payment {
    ..paid("P1", "A", "101", "00:00", "01:00"),
    start: fall_back - 70,
    end: fall_back - 10,
  }

  expect letter(citation, [payment])
    == "Citation C1, issued on November 1, 2026 at 1:20 AM CST for parking without payment, "
      + "is upheld because the paid time had ended 30 minutes earlier, at 1:50 AM CDT."
}

test "paid time is in the cited zone's charged minutes, even if there are none" {
  (end, expected) = each(("07:58", "(0 minutes"), ("08:00", "(0 minutes"), ("08:01", "(1 minute"))
  (citation, zone) = (cited("A", "101", "08:05"), each("101", "900", "555"))
  payments = [paid("P1", "A", zone, "06:00", end), paid("P2", "A", zone, "07:00", end)]
  expect letter(citation, payments, city: posted_city())
    .contains("{expected} of paid time in 2 sessions)")
}
