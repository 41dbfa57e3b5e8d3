// Judges whether a payment was made for a cited car.
import ./city { City }
import ./promises {
  has_rival, is_correct, is_possible, is_trusted, is_undisputed, was_seen_on_visit, was_seen_there,
}
import ./records { Citation, Payment, Sighting }
import ./stays { visit_of }
import ./whereabouts { Whereabouts }

// How sure we are that the cited driver paid for a session, from most to least. Each level takes in
// those before it, and a session that's possible but not trusted is called doubtful.
pub type Trust = correct | trusted | possible

pub table Fit      | trust: Trust? {
  correct          | :correct
  mistyped_plate   | :trusted
  neighboring_zone | :trusted
  several_mistakes | :possible
  unknown_zone     | :possible
  disputed         | :possible
  other_cars       | none
}

pub data Match { payment: read Payment, fit: Fit }

// Says whether every possible session has a match, and each match has the fit that it should.
pub spec fn match_the_records(
  matches: [Match],
  citation: Citation,
  payments: [Payment],
  sightings: [Sighting],
  city: City,
) -> Bool {
  (every it in matches {
    payments.has(it.payment) and is_right_fit(it.fit, it.payment, citation, sightings, city)
  })
    and every payment in payments {
      if is_possible(payment, citation, sightings, city) {
        any it in matches { it.payment == payment }
      }
    }
}

spec fn is_right_fit(
  fit: Fit,
  payment: Payment,
  citation: Citation,
  sightings: [Sighting],
  city: City,
) -> Bool {
  (fit is :correct) == is_correct(payment, citation)
    and (fit.trust is some(:correct | :trusted)) == is_trusted(payment, citation, sightings, city)
    and (fit.trust is not none) == is_possible(payment, citation, sightings, city)
    and (fit is not :other_cars | :disputed) == is_undisputed(payment, citation, sightings, city)
    and if fit is not :other_cars | :disputed {
      (fit is :unknown_zone) != city.are_close(payment.zone, citation.zone)
    }
}

// Leaves out the payments that are for another plate or place.
pub fn find_matches(
  citation: Citation,
  payments: [Payment],
  whereabouts: Whereabouts,
  city: City,
) -> List<Match> {
  claim match_the_records(result, citation, payments, whereabouts.sightings, city)

  // Any number of records may lack a plate, and none of them has to be looked at.
  if citation.plate.is_missing() { return [] }
  payments.filter_map(payment => Match {
    payment,
    fit: try fit_of(citation, payment, whereabouts, city),
  })
}

// Returns the payments that reach this level of trust.
pub fn at_least(matches: [Match], trust: Trust) -> List<Payment> {
  matches
    .filter(it => it.fit.trust is some(level) and Int(level) <= Int(trust))
    .map(it => it.payment)
}

fn fit_of(citation: Citation, payment: Payment, whereabouts: Whereabouts, city: City) -> Fit? {
  spec sightings = whereabouts.sightings
  claim if result is some(fit) {
    is_right_fit(fit, payment, citation, sightings, city)
  } else {
    not is_possible(payment, citation, sightings, city)
  }

  if not city.may_be_close(payment.zone, citation.zone) { return none }
  likeness = try city.lookalikes.compare(citation.plate, payment.plate)
  if likeness is not :exact and rival_fit(citation, payment, whereabouts, city) is some(fit) {
    return fit
  }

  if not city.are_close(payment.zone, citation.zone) { return :unknown_zone }
  fit_for(likeness.slips, payment.zone == citation.zone)
}

// Looks for another car that a near-match payment may have been for. Its driver could have chosen
// the wrong zone too, so the zones next to the payment's count.
fn rival_fit(citation: Citation, payment: Payment, whereabouts: Whereabouts, city: City) -> Fit? {
  spec sightings = whereabouts.sightings
  claim if payment.plate != citation.plate {
    (result is not none)
      == (was_seen_there(payment, sightings, city) or has_rival(payment, citation, sightings, city))
  }

  claim if payment.plate != citation.plate {
    (result == :other_cars) == was_seen_on_visit(payment, sightings, city)
  }

  claim result is none or result is some(:other_cars | :disputed)

  visit = visit_of(payment, city)
  places = whereabouts.places(payment.plate)
  if places.any(it => it.has_time_in(visit) and city.are_close(it.zone, payment.zone)) {
    return :other_cars
  }

  if places.any(it => city.may_be_close(it.zone, payment.zone)) { return :disputed }

  // Two cars may each have a claim to the same mistyped payment.
  for plate, its_places in whereabouts.by_plate {
    if plate != citation.plate
        and city.lookalikes.compare(plate, payment.plate) is not none
        and its_places.any(
          it => it.has_time_in(visit) and city.may_be_close(it.zone, payment.zone)
        ) {
      return :disputed
    }
  }

  none
}

table fit_for(plate_slips: Int, is_same_zone: Bool) -> Fit {
  0 | true  => :correct
  0 | false => :neighboring_zone
  1 | true  => :mistyped_plate
  _ | _     => :several_mistakes
}
