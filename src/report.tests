import ./decision { Decision }
import ./helpers { cited, example_city, fall_back, paid }
import ./records { Citation }

test "no two minutes are written alike, in a sentence or a list of payments" {
  city = example_city()
  citation = Citation { ..cited("A", "101", "00:00"), issued: fall_back + each(0, 1440) }
  payment = Payment {
    ..paid("P1", "A", "101", "00:00", "01:00"),
    start: fall_back - 100,
    end: fall_back + 100,
  }

  var sentences = Set<Text>(), lines = Set<Text>()
  for minute in fall_back - 90..fall_back + 90 {
    sentences.add(
      letter.sentence(
        Citation { ..citation, issued: minute },
        Decision { reason: :no_payment },
        city,
      )
    )
    for changed in [Payment { ..payment, start: minute }, Payment { ..payment, end: minute }] {
      sentences.add(
        letter.sentence(citation, Decision { reason: :other_zone, payments: [changed] }, city)
      )
      lines.add(describe(changed, city))
    }
  }

  expect (sentences.size, lines.size) == (3 * 180, 2 * 180)
}
