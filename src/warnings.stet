// Words what a user should check about the payment files. No warning changes an outcome.
import time { Date }
import ./city { City }
import ./corrections { Sessions }
import ./records { Citation, Payment, Source }

pub fn list(citations: [Citation], sessions: Sessions, city: City) -> List<Text> {
  var warnings = missing_days(citations, sessions.payments, city).map(day => day.describe())
  if sessions.corrected > 0 {
    warnings.push("later rows corrected {sessions.corrected.with_noun("session")}")
  }

  warnings
}

// None of this source's sessions begins on this date, which has this many citations outside free
// time.
data MissingDay { date: Date, source: Source, citations: Int }

// Finds the citations' dates that the payment files seem to leave out, in order, with meter before
// phone.
fn missing_days(citations: [Citation], payments: [Payment], city: City) -> List<MissingDay> {
  var begun = Set<(Date, Source)>(), cited = Map<Date, Int>()
  for payment in payments { begun.add((city.date_of(payment.start), payment.source)) }
  for citation in citations {
    // Nobody pays on a free day.
    if city.zones.get(citation.zone) is some(rules) and not rules.hours.charges(citation.issued) {
      continue
    }

    cited.increment(city.date_of(citation.issued))
  }

  // A city may have only one source, but it can't have none.
  sources =
    Source.all.filter(source => payments.is_empty() or payments.any(it => it.source == source))
  var missing = List<MissingDay>()
  for date, count in cited {
    for source in sources {
      if not begun.has((date, source)) {
        missing.push(MissingDay { date, source, citations: count })
      }
    }
  }

  missing.sorted_by(it => (it.date, Int(it.source)))
}

fn MissingDay.describe(self) -> Text {
  "no {@source.name} session begins on {@date}, the date of {@citations.with_noun("citation")}"
}
