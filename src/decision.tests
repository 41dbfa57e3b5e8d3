import ./helpers { cited, example_city, forgiving_city, paid, posted_city, seen }
import ./records { Sighting }

// Gives the outcome, the reason and the payments' ids, as in "cancel paid P1 P2".
fn verdict(
  citation: Citation,
  payments: [Payment],
  sightings: [Sighting] = [],
  city: City = example_city(),
) -> Text {
  decision = decide(citation, payments, Whereabouts(sightings), city)
  ids = decision.payments.map(payment => " {payment.id}").join("")
  "{decision.reason.outcome.name} {decision.reason.name}{ids}"
}

fn nine_to_ten(plate: Str, zone: Str) -> List<Payment> {
  [paid("P1", plate, zone, "09:00", "10:00")]
}

test "a ticket in a paid session or its grace periods is canceled" {
  citation = cited("ABC123", "101", each("08:55", "09:30", "10:10"))
  expect verdict(citation, nine_to_ten("ABC123", "101")) == "cancel paid P1"
}

test "a ticket with no payment is upheld" {
  expect verdict(cited("ABC123", "101", "09:30"), []) == "uphold no_payment"
  expect verdict(cited("ABC123", "101", "09:30"), nine_to_ten("XYZ789", "101"))
    == "uphold no_payment"
}

test "payment doesn't excuse blocking a hydrant" {
  citation = cited("ABC123", "101", "09:30", "HYDRANT")
  expect verdict(citation, nine_to_ten("ABC123", "101")) == "uphold unrelated_offense P1"
  expect verdict(cited("", "", "09:30", "HYDRANT"), []) == "uphold unrelated_offense"
}

fn extended(zone: Str) -> List<Payment> {
  [paid("P1", "ABC123", zone, "09:00", "11:00"), paid("P2", "ABC123", zone, "11:05", "13:00")]
}

test "an extension doesn't buy more than the maximum stay" {
  expect verdict(cited("ABC123", "101", "11:10"), extended("101")) == "cancel paid P1 P2"
  expect verdict(cited("ABC123", "101", "11:11"), extended("101")) == "uphold over_max_stay P1 P2"
  expect verdict(cited("ABC123", "900", "12:59"), extended("900")) == "cancel paid P1 P2"
}

test "a driver who comes back later starts a new stay" {
  payments = [paid("P1", "A", "101", "09:00", "11:00"), paid("P2", "A", "101", "11:17", "13:00")]
  expect verdict(cited("A", "101", "12:30"), payments) == "cancel paid P2"
}

test "payment can cast doubt on a ticket for overstaying, but can't cancel it" {
  expect verdict(cited("ABC123", "101", "10:00", "OVERSTAY"), extended("101"))
    == "review overstay_in_doubt P1 P2"
  expect verdict(cited("ABC123", "101", "12:00", "OVERSTAY"), extended("101"))
    == "uphold over_max_stay P1 P2"
  expect verdict(cited("ABC123", "101", "12:00", "OVERSTAY"), []) == "uphold overstay_stands"
}

test "what the rules don't cover goes to review" {
  expect verdict(cited("A", "101", "09:30", "NEW"), nine_to_ten("A", "101"))
    == "review unknown_offense P1"
  expect verdict(cited("A", "777", "09:30"), nine_to_ten("A", "777")) == "review unknown_zone P1"
  expect verdict(cited("", "101", "09:30"), nine_to_ten("", "101")) == "review no_plate"
}

test "one mistake is forgiven" {
  citation = cited("ABC120", "101", "09:30")
  expect verdict(citation, nine_to_ten(each("ABC12O", "A8CI2O", "ABC210"), "101"))
    == "cancel mistyped_plate P1"
  expect verdict(citation, nine_to_ten("ABC120", "102")) == "cancel neighboring_zone P1"
}

test "two mistakes go to review" {
  citation = cited("ABC120", "101", "09:30")
  expect verdict(citation, nine_to_ten("ABC12O", "102")) == "review several_mistakes P1"
  expect verdict(citation, nine_to_ten("ABC21O", "101")) == "review several_mistakes P1"
}

test "a mistyped extension joins the session before it" {
  payments = [
    paid("P1", "AB10", "101", "09:00", "10:00"),
    paid("P2", "AB1O", "101", "10:00", "13:00"),
  ]
  expect verdict(cited("AB10", "101", "10:30"), payments) == "cancel mistyped_plate P1 P2"
  expect verdict(cited("AB10", "101", "11:30"), payments) == "review unclear_stay P1 P2"
}

test "the zone across the street doesn't lend its longer limit" {
  expect verdict(cited("ABC123", "102", "12:00"), extended("103")) == "uphold over_max_stay P1 P2"
}

test "a stranger's near match doesn't lengthen a correctly paid stay" {
  payments = [
    paid("P1", "AB21", "101", "07:00", "09:00"),
    paid("P2", "AB12", "101", "09:00", "10:00"),
  ]
  expect verdict(cited("AB12", "101", "09:30"), payments) == "cancel paid P2"
}

// AB12 is cited while there's a payment for AB21.
fn borrowing(sighting: Sighting) -> Text {
  verdict(cited("AB12", "101", "09:30"), nine_to_ten("AB21", "101"), [sighting])
}

test "a near match isn't borrowed if its exact plate was seen there" {
  expect borrowing(seen("AB21", each("101", "102"), each("04:55", "09:30", "14:10")))
    == "uphold other_cars_payment P1"
  expect borrowing(seen("AB21", "101", each("04:54", "14:11"))) == "review disputed_payment P1"
}

test "a sighting of another place or plate changes nothing" {
  expect borrowing(seen("AB21", "103", "09:30")) == "cancel mistyped_plate P1"
  expect borrowing(seen(each("AB12", "XY99", ""), "101", "09:30")) == "cancel mistyped_plate P1"
}

test "a payment that two cars could have mistyped goes to review" {
  expect borrowing(seen("A821", "101", "09:45")) == "review disputed_payment P1"
  expect borrowing(seen("A821", "101", "20:00")) == "cancel mistyped_plate P1"
}

test "a driver's own payment stands whoever else was there" {
  expect verdict(cited("AB12", "101", "09:30"), nine_to_ten("AB12", "101"), [
    seen("AB21", "101", "09:30"),
  ]) == "cancel paid P1"
}

test "a ticket outside the grace periods is upheld, with the nearest stay" {
  payments = extended("101") + [paid("P3", "ABC123", "101", "17:30", "18:00")]
  expect verdict(cited("ABC123", "101", "08:54"), payments) == "uphold paid_late P1 P2"
  expect verdict(cited("ABC123", "101", each("13:11", "17:10")), payments) == "uphold expired P1 P2"
  expect verdict(cited("ABC123", "101", "17:11"), payments) == "uphold paid_late P3"
  expect verdict(cited("ABC123", "101", each("04:54", "22:11")), payments) == "uphold no_payment"
}

test "a payment for a zone further off doesn't count" {
  citation = cited("ABC123", "101", "09:30")
  expect verdict(citation, nine_to_ten("ABC123", each("103", "900"))) == "uphold other_zone P1"
  expect verdict(citation, nine_to_ten("ABC132", "103")) == "uphold no_payment"
}

test "a payment for a zone that the rules don't list goes to review" {
  expect verdict(cited("ABC123", "101", "09:30"), nine_to_ten("ABC123", each("0101", "")))
    == "review unknown_payment_zone P1"
}

test "of several stays on one side of a ticket, the nearest is listed" {
  payments = [paid("P1", "A", "101", "09:00", "09:30"), paid("P2", "A", "101", "10:00", "10:30")]
  expect verdict(cited("A", "101", "08:30"), payments) == "uphold paid_late P1"
  expect verdict(cited("A", "101", "11:00"), payments) == "uphold expired P2"
}

test "a sighting in a zone that the rules don't list may have been there" {
  expect borrowing(seen(each("AB21", "A821"), each("0101", ""), "09:30"))
    == "review disputed_payment P1"
}

test "a mistyped payment for a zone that the rules don't list goes to review" {
  payments = nine_to_ten(each("ABC132", "A8C123", "A8C132"), each("0101", ""))
  expect verdict(cited("ABC123", "101", "09:30"), payments) == "review unknown_payment_zone P1"
}

test "a stranger's long stay doesn't take away a driver's review" {
  (citation, own) = (cited("AB12", "102", "12:30"), paid("P2", "AB12", "0102", "12:00", "13:00"))
  expect verdict(citation, [own]) == "review unknown_payment_zone P2"
  expect verdict(citation, [own, paid("P1", "AB21", "102", "08:00", "17:00")])
    == "review unclear_stay P1 P2"
}

test "a driver isn't blamed for the length of a stay that may be another car's" {
  citation = cited("AB12", "102", "12:30", each("NOPAY", "OVERSTAY"))
  all_day = [paid("P1", "AB21", "103", "08:00", "17:00")]
  expect verdict(citation, all_day) == "review several_mistakes P1"
  expect verdict(citation, all_day, [seen("AB21", "103", "23:00")]) == "review disputed_payment P1"
}

// Two hours with mistakes or in an unlisted zone, and then two more that are paid correctly.
fn doubled(sighting: Sighting) -> Text {
  (plate, zone) = each(("AB12", "102"), ("AB21", "101"), ("AB21", "102"), ("AB12", "0101"))
  payments = [
    paid("P1", plate, zone, "09:00", "11:00"),
    paid("P2", "AB12", "101", "11:00", "13:00"),
  ]
  verdict(cited("AB12", "101", "12:55"), payments, [sighting])
}

test "a mistake doesn't double the maximum stay of a car that was seen there" {
  expect doubled(seen("AB12", "101", each("08:55", "09:05", "10:39")))
    == "review unclear_stay P1 P2"
}

test "a car that may have moved or come later keeps its correct payment" {
  expect doubled(seen("AB12", "101", each("08:54", "10:40"))) == "cancel paid P2"
  expect doubled(seen("AB12", each("102", ""), "09:05")) == "cancel paid P2"
  expect doubled(seen("AB21", "101", "09:05")) == "cancel paid P2"
}

test "a disputed session lengthens the stay of a car that was seen, but another car's doesn't" {
  (clock, expected) = each(("23:00", "review unclear_stay P1 P2"), ("10:00", "cancel paid P2"))
  payments = [
    paid("P1", "AB21", "101", "09:00", "11:00"),
    paid("P2", "AB12", "101", "11:00", "13:00"),
  ]
  sightings = [seen("AB12", "101", "09:05"), seen("AB21", "101", clock)]
  expect verdict(cited("AB12", "101", "12:55"), payments, sightings) == expected
}

test "if trusted sessions are enough to show a car overstaying, no others are listed" {
  payments = [
    paid("P0", "AB12", "0101", "08:00", "09:00"),
    paid("P1", "AB12", "102", "09:00", "11:00"),
    paid("P2", "AB12", "101", "11:00", "13:00"),
  ]
  expect verdict(cited("AB12", "101", "12:55"), payments, [seen("AB12", "101", "09:05")])
    == "review unclear_stay P1 P2"
}

test "a city can forgive several mistakes, but only on a ticket for not paying" {
  (plate, zone) = each(("ABC12O", "102"), ("ABC21O", "101"), ("A8C21O", "102"))
  payments = nine_to_ten(plate, zone)
  expect verdict(cited("ABC120", "101", each("08:55", "10:10")), payments, city: forgiving_city())
    == "cancel forgiven_mistakes P1"
  expect verdict(cited("ABC120", "101", "09:30", "OVERSTAY"), payments, city: forgiving_city())
    == "review several_mistakes P1"
}

test "forgiven mistakes don't buy more than the cited zone's maximum stay" {
  payments = [
    paid("P1", "AB21", "103", "09:00", "11:00"),
    paid("P2", "AB21", "103", "11:05", "13:00"),
  ]
  expect verdict(cited("AB12", "102", "11:10"), payments, city: forgiving_city())
    == "cancel forgiven_mistakes P1 P2"
  expect verdict(cited("AB12", "102", "11:11"), payments, city: forgiving_city())
    == "review several_mistakes P1 P2"
  all_day = [paid("P1", "AB21", "103", "09:00", "17:00")]
  expect verdict(cited("AB12", "102", "11:11"), all_day, city: forgiving_city())
    == "review several_mistakes P1"
}

// P1 covers the ticket with several mistakes. Another car could have paid P2, but not P1.
fn beside_disputed(start: Str, end: Str) -> Text {
  other_car =
    each(seen("A213", "101", "23:00"), seen("A213", "", "09:30"), seen("A231", "101", "09:30"))
  payments = nine_to_ten("A132", "102") + [paid("P2", "A213", "101", start, end)]
  verdict(cited("A123", "101", "09:30"), payments, [other_car], city: forgiving_city())
}

test "a stay isn't forgiven if any of its sessions may be another car's" {
  expect beside_disputed("08:00", "08:44") == "review several_mistakes P2 P1"
  expect beside_disputed("10:16", "11:00") == "review several_mistakes P1 P2"
}

test "a disputed session outside the stay doesn't stop it from being forgiven" {
  expect beside_disputed("08:00", "08:43") == "cancel forgiven_mistakes P1"
  expect beside_disputed("10:17", "11:00") == "cancel forgiven_mistakes P1"
}

test "a payment with several mistakes isn't borrowed from a car that was seen there" {
  (citation, payments) = (cited("AB12", "101", "09:30"), nine_to_ten("AB21", "102"))
  expect verdict(
    citation,
    payments,
    [seen("AB21", each("101", "103"), "09:30")],
    city: forgiving_city(),
  ) == "uphold other_cars_payment P1"
  expect verdict(citation, payments, [seen("AB21", "102", "23:00")], city: forgiving_city())
    == "review disputed_payment P1"
}

// Zone 102 is free from 12:00 to 13:00, so 11:20 is 130 of its charged minutes before the ticket.
test "how recently a car was seen elsewhere is counted in the cited zone's charged minutes" {
  (clock, expected) =
    each(("11:20", "review may_have_moved P1"), ("11:19", "uphold over_max_stay P1"))
  citation = cited("AB12", "102", "14:30", each("NOPAY", "OVERSTAY"))
  all_day = [paid("P1", "AB12", "103", "08:00", "17:00")]
  sightings = [
    seen("AB12", "900", clock),
    seen("AB12", "900", "08:00"),
    seen("AB21", "900", "14:00"),
  ]
  expect verdict(citation, all_day, sightings, city: posted_city()) == expected
}
