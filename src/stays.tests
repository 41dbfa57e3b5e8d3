import ./helpers { at, example_city, paid }

fn ids_at(payments: [Payment], clock: Str) -> Text {
  stay = stay_at(payments, at(clock), example_city()) else return "no stay"
  stay.payments.map(payment => payment.id).join(" ")
}

test "a grace period includes its first and last minute" {
  payments = [paid("P1", "A", "101", "09:00", "10:00")]
  expect ids_at(payments, each("08:55", "09:30", "10:10")) == "P1"
  expect ids_at(payments, each("08:54", "10:11")) == "no stay"
}

test "sessions join if the grace periods fill the gap between them" {
  payments = [
    paid("P3", "A", "101", "11:17", "12:00"),
    paid("P2", "A", "101", "10:16", "11:00"),
    paid("P1", "A", "101", "09:00", "10:00"),
  ]
  expect ids_at(payments, each("09:00", "10:11", "11:10")) == "P1 P2"
  expect ids_at(payments, "11:11") == "no stay"
  expect ids_at(payments, "11:12") == "P3"
}

test "an overlap doesn't move the end of a stay, or count twice" {
  payments = [paid("P1", "A", "101", "09:00", "10:00"), paid("P2", "A", "101", "09:30", "10:30")]
  expect ids_at(payments, "10:41") == "no stay"
  expect paid_minutes(payments, :always) == 90
}

test "the maximum stay runs from the first session, and has a grace period" {
  payments = [paid("P1", "A", "101", "09:00", "11:00"), paid("P2", "A", "101", "11:00", "12:00")]
  stay = stay_at(payments, at("11:10"), example_city()) else panic("that minute was paid for")
  expect not stay.is_over(120, at("11:10"), :always, example_city())
  expect stay.is_over(120, at("11:11"), :always, example_city())
}

test "sessions that differ in any one field have one order" {
  first = paid("P1", "A", "101", "09:00", "10:00")
  second = each(
    paid("P2", "A", "101", "09:00", "10:00"),
    paid("P1", "B", "101", "09:00", "10:00"),
    paid("P1", "A", "102", "09:00", "10:00"),
    paid("P1", "A", "101", "09:01", "10:00"),
    paid("P1", "A", "101", "09:00", "10:01"),
    Payment { ..first, source: :meter },
  )
  expect in_order([first, second]) == in_order([second, first])
}
