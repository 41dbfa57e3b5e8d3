fn span(start: Minute, end: Minute) -> Span { Span { start, end } }

test "spans that touch or overlap are joined, in any order" {
  expect join([]) == []
  expect join([span(60, 120), span(0, 60)]) == [span(0, 120)]
  expect join([span(0, 100), span(10, 20), span(90, 110)]) == [span(0, 110)]
  expect join([span(61, 120), span(0, 60)]) == [span(0, 60), span(61, 120)]
}

test "a stretch includes its first minute and not its end" {
  spans = [span(0, 60), span(60, 90), span(100, 110)]
  expect stretch_at(spans, each(0, 60, 89)) == span(0, 90)
  expect stretch_at(spans, each(-1, 90, 99, 110)) is none
}
