// Judges whether a payment was made for a cited car.
import ./city { City }
import ./promises {
  has_rival, is_exact, is_forgivable, is_undisputed, may_be_drivers, was_seen_on_visit,
  was_seen_there,
}
import ./records { Citation, Payment, Sighting }
import ./stays { is_same_visit }

// How sure we are that the cited driver made the payment, from most to least.
pub type Trust = certain | likely | doubtful | ruled_out

pub table Fit      | trust: Trust {
  exact            | :certain
  mistyped_plate   | :likely
  neighboring_zone | :likely
  several_mistakes | :doubtful
  unknown_zone     | :doubtful
  disputed         | :doubtful
  other_cars       | :ruled_out
}

pub data Match { payment: Payment, fit: Fit }

// Leaves out the payments that are for another plate or place.
pub fn find_matches(
  citation: Citation,
  payments: [Payment],
  sightings: [Sighting],
  city: City,
) -> List<Match> {
  claim every payment: Payment {
    trusted(result, :certain).has(payment)
      == (payments.has(payment) and is_exact(payment, citation))
  }

  claim every payment: Payment {
    trusted(result, :likely).has(payment)
      == (payments.has(payment) and is_forgivable(payment, citation, sightings, city))
  }

  claim every payment: Payment {
    trusted(result, :doubtful).has(payment)
      == (payments.has(payment) and may_be_drivers(payment, citation, sightings, city))
  }

  claim every it in result {
    if it.fit is not :other_cars {
      (it.fit is :disputed) != is_undisputed(it.payment, citation, sightings, city)
    }
  }

  claim every it in result {
    if it.fit is not :other_cars | :disputed {
      (it.fit is :unknown_zone) != city.are_close(it.payment.zone, citation.zone)
        and (it.fit is :several_mistakes | :unknown_zone)
          != is_forgivable(it.payment, citation, sightings, city)
    }
  }

  // Any number of records may lack a plate, and none of them has to be looked at.
  if citation.plate.is_missing() { return [] }
  payments.filter_map(payment => Match {
    payment,
    fit: try fit_of(citation, payment, sightings, city),
  })
}

// Returns the payments that are trusted at least this much.
pub fn trusted(matches: [Match], trust: Trust) -> List<Payment> {
  matches.filter(it => Int(it.fit.trust) <= Int(trust)).map(it => it.payment)
}

fn fit_of(citation: Citation, payment: Payment, sightings: [Sighting], city: City) -> Fit? {
  claim (result == :exact) == is_exact(payment, citation)
  claim (result is some(fit) and fit.trust is :certain | :likely)
    == is_forgivable(payment, citation, sightings, city)
  claim (result is some(fit) and fit.trust is not :ruled_out)
    == may_be_drivers(payment, citation, sightings, city)
  claim (result is some(fit) and fit is not :other_cars | :disputed)
    == is_undisputed(payment, citation, sightings, city)
  claim if result is some(fit) and fit is not :other_cars | :disputed {
    (fit is :unknown_zone) != city.are_close(payment.zone, citation.zone)
  }

  if not city.may_be_close(payment.zone, citation.zone) { return none }
  likeness = try city.lookalikes.compare(citation.plate, payment.plate)
  if likeness is not :exact and rival_fit(citation, payment, sightings, city) is some(fit) {
    return fit
  }

  if not city.are_close(payment.zone, citation.zone) { return :unknown_zone }
  fit_for(likeness.slips, payment.zone == citation.zone)
}

// Looks for another car that a near-match payment may have been for. Its driver could have chosen
// the wrong zone too, so the zones next to the payment's count.
fn rival_fit(citation: Citation, payment: Payment, sightings: [Sighting], city: City) -> Fit? {
  claim if payment.plate != citation.plate {
    (result is not none)
      == (was_seen_there(payment, sightings, city) or has_rival(payment, citation, sightings, city))
  }

  claim if payment.plate != citation.plate {
    (result == :other_cars) == was_seen_on_visit(payment, sightings, city)
  }

  claim result is none or result is some(:other_cars | :disputed)

  var is_disputed = false
  for sighting in sightings {
    if sighting.plate == citation.plate or not city.may_be_close(sighting.zone, payment.zone) {
      continue
    }

    is_then = is_same_visit(payment, sighting.seen, city)
    if sighting.plate == payment.plate {
      if is_then and city.are_close(sighting.zone, payment.zone) { return :other_cars }
      is_disputed = true
    } else if is_then and city.lookalikes.compare(sighting.plate, payment.plate) is not none {
      // Two cars would each have a claim to the same mistyped payment.
      is_disputed = true
    }
  }

  if is_disputed { :disputed } else { none }
}

table fit_for(plate_slips: Int, is_same_zone: Bool) -> Fit {
  0 | true  => :exact
  0 | false => :neighboring_zone
  1 | true  => :mistyped_plate
  _ | _     => :several_mistakes
}
