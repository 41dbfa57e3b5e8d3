fn span(start: Minute, end: Minute) -> Span { Span { start, end } }

test "spans that touch or overlap are joined, in any order" {
  expect join([]) == []
  expect join([span(60, 120), span(0, 60)]) == [span(0, 120)]
  expect join([span(0, 100), span(10, 20), span(90, 110)]) == [span(0, 110)]
  expect join([span(61, 120), span(0, 60)]) == [span(0, 60), span(61, 120)]
}

test "a stretch includes its first minute and not its end" {
  spans = [span(0, 60), span(60, 90), span(100, 110)]
  expect stretch_at(spans, each(0, 60, 89)) == span(0, 90)
  expect stretch_at(spans, each(-1, 90, 99, 110)) is none
}

test "overlapping spans count a minute once" {
  expect count_minutes([span(0, 60), span(30, 90), span(0, 60)]) == 90
  expect count_minutes([span(0, 60), span(70, 80)]) == 70
}

type Small = Int where 0 <= it <= 30

test "the count is that of a set of minutes" (drawn: List<(Small, Small)>) {
  spans = drawn.map(((start, extra)) => span(start, start + 1 + extra))
  var minutes = Set<Int>()
  for one in spans {
    for minute in one.start..one.end { minutes.add(minute) }
  }

  expect count_minutes(spans) == minutes.size
}
