// Judges whether a payment was made for a cited car.
import ./city { City }
import ./records { Citation, Payment }

// How sure we are that the cited driver made the payment, from most to least.
pub type Trust = certain | likely | doubtful

pub table Fit      | trust: Trust {
  exact            | :certain
  mistyped_plate   | :likely
  neighboring_zone | :likely
  several_mistakes | :doubtful
}

pub data Match { payment: Payment, fit: Fit }

// Leaves out the payments that are for another plate or place. Their times don't matter here.
pub fn find_matches(citation: Citation, payments: [Payment], city: City) -> List<Match> {
  claim every payment: Payment {
    trusted(result, :certain).has(payment)
      == (payments.has(payment) and is_exact(payment, citation))
  }

  claim every payment in trusted(result, :likely) {
    payments.has(payment) and may_excuse(payment, citation, city)
  }

  payments.filter_map(payment => Match { payment, fit: try fit_of(citation, payment, city) })
}

// Returns the payments that are trusted at least this much.
pub fn trusted(matches: [Match], trust: Trust) -> List<Payment> {
  matches.filter(it => Int(it.fit.trust) <= Int(trust)).map(it => it.payment)
}

fn fit_of(citation: Citation, payment: Payment, city: City) -> Fit? {
  is_same_zone = payment.zone == citation.zone
  if not (is_same_zone or city.are_neighbors(payment.zone, citation.zone)) { return none }
  likeness = try city.lookalikes.compare(citation.plate, payment.plate)
  fit_for(likeness.slips, is_same_zone)
}

table fit_for(plate_slips: Int, is_same_zone: Bool) -> Fit {
  0 | true  => :exact
  0 | false => :neighboring_zone
  1 | true  => :mistyped_plate
  _ | _     => :several_mistakes
}

pub spec fn is_exact(payment: Payment, citation: Citation) -> Bool {
  citation.plate.text.size > 0 and payment.plate == citation.plate and payment.zone == citation.zone
}

// Says whether the payment has at most one mistake: a neighboring zone, or one slip in the plate.
pub spec fn may_excuse(payment: Payment, citation: Citation, city: City) -> Bool {
  if payment.plate == citation.plate {
    payment.zone == citation.zone or city.are_neighbors(payment.zone, citation.zone)
  } else {
    payment.zone == citation.zone
      and city.lookalikes.compare(citation.plate, payment.plate) is some(:lookalike | :swapped)
  }
}
