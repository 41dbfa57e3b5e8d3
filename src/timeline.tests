import ./helpers { at, example_city, paid }

// P1 runs into P2, and P3 into P4. A visit goes four hours past the grace periods.
test "a ticket gets the whole of each stay on its visit, and no other" {
  payments = [
    paid("P4", "A", "101", "15:00", "23:00"),
    paid("P2", "A", "101", "05:00", "06:00"),
    paid("P3", "A", "101", "14:00", "15:00"),
    paid("P1", "A", "101", "01:00", "05:00"),
  ]
  (clock, expected) =
    each(("09:54", "P1 P2"), ("09:55", "P1 P2 P3 P4"), ("10:10", "P1 P2 P3 P4"), ("10:11", "P3 P4"))
  borrowed: List<read Payment> = payments.map(it => it)
  timeline = Timeline(borrowed, example_city())
  expect timeline.around(at(clock), example_city()).map(it => it.id).join(" ") == expected
}
