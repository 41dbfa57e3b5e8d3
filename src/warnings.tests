import ./helpers { cited, example_city, fall_back, paid, posted_city }
import ./records { Time }

fn warnings(issued: [Time], start: Time) -> List<Text> {
  citations = issued.map(time => Citation { ..cited("A", "101", "00:00"), issued: time })
  payment = Payment { ..paid("P1", "A", "101", "00:00", "01:00"), start, end: start + 60 }
  missing_days(citations, [payment], example_city()).map(day => day.describe())
}

test "the day that the clocks go back has 25 hours" {
  midnight = fall_back - 120
  expect warnings([fall_back], midnight + each(0, 25 * 60 - 1)) == []
  expect warnings([fall_back], midnight + each(-1, 25 * 60))
    == ["no phone session begins on 2026-11-01, the date of 1 citation"]
}

test "dates are in order across years, and a large count has commas" {
  next_year = fall_back + 62 * 1440
  expect warnings(List.filled(1200, next_year) + [fall_back, -1], fall_back + 365 * 1440) == [
    "no phone session begins on 1969-12-31, the date of 1 citation",
    "no phone session begins on 2026-11-01, the date of 1 citation",
    "no phone session begins on 2027-01-02, the date of 1,200 citations",
  ]
}

test "a citation at a free minute isn't counted, whatever its offense or plate" {
  free = cited(each("A", ""), "101", "07:59", each("NOPAY", "OVERSTAY", "HYDRANT", "UNLISTED"))
  expect missing_days([free], [], posted_city()) == []

  counted = [cited("A", "101", "08:00"), cited("A", "900", "07:59"), cited("A", "555", "07:59")]
  expect missing_days(counted[..] + [free], [], posted_city()).map(day => day.citations) == [3, 3]
}
