// Decides a whole file of citations.
import ./city { City }
import ./decision { Decision, decide }
import ./plates { near_matches_share_a_key }
import ./promises {
  forgives_mistake, holds_for_whole_files, honors_payment, is_backed, respects_offense,
}
import ./records { Citation, Payment, Sighting }

pub data Ruling { citation: Citation, decision: Decision }

pub fn decide_all(
  citations: [Citation],
  payments: [Payment],
  sightings: [Sighting],
  city: City,
) -> List<Ruling> {
  // Each citation gets exactly one outcome.
  claim result.map(ruling => ruling.citation) == citations

  // Filing by plate hides nothing that these depend on.
  claim every ruling in result { respects_offense(ruling.decision, ruling.citation, city) }
  claim every ruling in result {
    honors_payment(ruling.decision, ruling.citation, payments, city)
  }

  claim every ruling in result {
    forgives_mistake(
      ruling.decision,
      ruling.citation,
      payments,
      all_seen(citations, sightings),
      city,
    )
  }

  claim every ruling in result {
    is_backed(ruling.decision, ruling.citation, payments, all_seen(citations, sightings), city)
  }

  seen = all_seen(citations, sightings)
  payments_by_key = payments.group_by(payment => city.lookalikes.filing_key(payment.plate))
  seen_by_key = seen.group_by(sighting => city.lookalikes.filing_key(sighting.plate))
  var rulings = List<Ruling>()
  for at, citation in citations {
    invariant rulings.map(ruling => ruling.citation) == citations[..at]
    invariant every ruling in rulings { respects_offense(ruling.decision, ruling.citation, city) }
    invariant every ruling in rulings {
      honors_payment(ruling.decision, ruling.citation, payments, city)
    }

    invariant every ruling in rulings {
      forgives_mistake(ruling.decision, ruling.citation, payments, seen, city)
    }

    invariant every ruling in rulings {
      is_backed(ruling.decision, ruling.citation, payments, seen, city)
    }

    key = city.lookalikes.filing_key(citation.plate)
    its_payments = filed_under(key, payments_by_key)
    its_sightings = filed_under(key, seen_by_key)
    decision = decide(citation, its_payments, its_sightings, city)
    prove every payment in its_payments {
      payments.has(payment) and city.lookalikes.filing_key(payment.plate) == key
    }

    prove every payment in payments {
      if payment.plate == citation.plate { its_payments.has(payment) }
    }

    prove every payment in its_payments {
      every sighting in seen {
        if sighting.plate == payment.plate { its_sightings.has(sighting) }
      }
    }

    prove every payment in payments {
      if city.lookalikes.compare(citation.plate, payment.plate) is not none {
        its_payments.has(payment)
      }
    } by {
      near_matches_share_a_key(city.lookalikes, citation.plate, payment.plate)
    }

    prove every payment in its_payments {
      every sighting in seen {
        if city.lookalikes.compare(sighting.plate, payment.plate) is not none {
          its_sightings.has(sighting)
        }
      }
    } by {
      near_matches_share_a_key(city.lookalikes, sighting.plate, payment.plate)
    }

    proof holds_for_whole_files(
      decision, citation, its_payments, payments, its_sightings, seen, city,
    )
    rulings.push(Ruling { citation, decision })
  }

  rulings
}

fn all_seen(citations: [Citation], sightings: [Sighting]) -> List<Sighting> {
  claim every sighting in sightings { result.has(sighting) }
  claim every citation in citations {
    result.has(Sighting { plate: citation.plate, zone: citation.zone, seen: citation.issued })
  }

  citations.map(citation => citation.sighting()) + sightings
}

fn filed_under<T>(key: [u8], groups: Map<List<u8>, List<T>>) -> [T] {
  group = groups.get(key) else return []
  group
}
