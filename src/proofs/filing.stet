// Lemmas that show that the records which filing leaves out can't break a promise.
part of filing

// A decision that's right for the records under the plate's key is right for all the records.
pub proof fn filing_hides_nothing(
  decision: Decision,
  citation: Citation,
  its_payments: [Payment],
  payments: [Payment],
  its_sightings: [Sighting],
  sightings: [Sighting],
  city: City,
) {
  spec key = city.lookalikes.filing_key(citation.plate)

  require its_payments == payments_under(key, payments, city)
  require its_sightings == sightings_under(key, sightings, city)
  require keeps_promises(decision, citation, its_payments, its_sightings, city)

  claim keeps_promises(decision, citation, payments, sightings, city)

  prove every payment in payments {
    if payment.plate == citation.plate
        or city.lookalikes.likeness(citation.plate, payment.plate) is not none {
      its_payments.has(payment)
    }
  } by {
    near_matches_share_a_key(city.lookalikes, citation.plate, payment.plate)
  }

  // Any other car that has a claim to one of these payments is filed with it too.
  prove every payment in its_payments {
    every sighting in sightings {
      if sighting.plate == payment.plate
          or city.lookalikes.likeness(sighting.plate, payment.plate) is not none {
        its_sightings.has(sighting)
      }
    }
  }

  prove every payment in its_payments {
    is_trusted(payment, citation, sightings, city)
      == is_trusted(payment, citation, its_sightings, city)
  }

  prove every payment in its_payments {
    is_possible(payment, citation, sightings, city)
      == is_possible(payment, citation, its_sightings, city)
  }

  prove every payment in its_payments {
    is_undisputed(payment, citation, sightings, city)
      == is_undisputed(payment, citation, its_sightings, city)
  }

  prove every trust: Trust {
    every minute: Int {
      has_paid(trust, citation, payments, sightings, minute, city)
        == has_paid(trust, citation, its_payments, its_sightings, minute, city)
    }
  }

  prove was_seen_overstaying(:possible, citation, payments, sightings, city)
    == was_seen_overstaying(:possible, citation, its_payments, its_sightings, city)
  prove is_in_doubt(citation, payments, sightings, city)
    == is_in_doubt(citation, its_payments, its_sightings, city)
  prove has_disputed_stay(citation, payments, sightings, city)
    == has_disputed_stay(citation, its_payments, its_sightings, city)
  prove has_only_several_mistakes(citation, payments, sightings, city)
    == has_only_several_mistakes(citation, its_payments, its_sightings, city)
  prove was_recently_elsewhere(citation, sightings, city)
    == was_recently_elsewhere(citation, its_sightings, city)
  prove every trust: Trust {
    stayed_too_long(trust, citation, payments, sightings, city)
      == stayed_too_long(trust, citation, its_payments, its_sightings, city)
  }
}

// No stay crosses a minute that nothing covers, so the payments beyond one can't break a promise.
proof fn gaps_hide_nothing(
  decision: Decision,
  citation: Citation,
  nearby: [Payment],
  payments: [Payment],
  sightings: [Sighting],
  city: City,
) {
  require are_between_gaps(nearby, payments, citation.issued, city)
  require keeps_promises(decision, citation, nearby, sightings, city)
  claim keeps_promises(decision, citation, payments, sightings, city)

  prove every payment in nearby { payments.has(payment) }
  prove every payment in payments {
    if is_in_force(payment, citation.issued, city) { nearby.has(payment) }
  }

  prove every trust: Trust {
    stayed_too_long(trust, citation, payments, sightings, city)
      == stayed_too_long(trust, citation, nearby, sightings, city)
  }

  prove was_seen_overstaying(:possible, citation, payments, sightings, city)
    == was_seen_overstaying(:possible, citation, nearby, sightings, city)
  prove has_disputed_stay(citation, payments, sightings, city)
    == has_disputed_stay(citation, nearby, sightings, city)
}

spec fn as_borrowed(payments: [Payment]) -> [read Payment] { payments.map(it => it) }

proof fn borrowing_changes_no_group(key: FilingKey, payments: [Payment], city: City) {
  claim as_borrowed(payments_under(key, payments, city))
    == as_borrowed(payments).filter(it => city.lookalikes.filing_key(it.plate) == key)

  if payments.size > 0 {
    borrowing_changes_no_group(key, payments[..payments.size - 1], city)
  }
}
