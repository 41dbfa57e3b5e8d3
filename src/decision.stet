// Decides one citation. The rules are in order, and the first one that applies gives the answer.
import ./city { City, OffenseKind }
import ./evidence { Evidence, levels_nest }
import ./matching { Trust }
import ./promises { keeps_promises, unforgiven }
import ./records { Citation, Payment }
import ./stays { Stay }
import ./whereabouts { Whereabouts }

pub type Outcome = cancel | review | uphold

pub table Reason        | outcome: Outcome {
  paid                  | :cancel
  mistyped_plate        | :cancel
  neighboring_zone      | :cancel
  forgiven_mistakes     | :cancel
  free_parking          | :cancel
  several_mistakes      | :review
  disputed_payment      | :review
  unclear_stay          | :review
  may_have_moved        | :review
  unknown_offense       | :review
  unknown_zone          | :review
  unknown_payment_zone  | :review
  no_plate              | :review
  overstay_in_doubt     | :review
  overstay_in_free_time | :review
  unrelated_offense     | :uphold
  over_max_stay         | :uphold
  overstay_stands       | :uphold
  other_zone            | :uphold
  expired               | :uphold
  paid_late             | :uphold
  other_cars_payment    | :uphold
  no_payment            | :uphold
}

// The payments are those that bear on the reason, in order of their start.
pub data Decision { reason: Reason, payments: List<Payment> = [] }

pub fn decide(
  citation: Citation,
  payments: [Payment],
  whereabouts: Whereabouts,
  city: City,
) -> Decision {
  claim keeps_promises(result, citation, payments, whereabouts.sightings, city)

  evidence = Evidence(citation, payments, whereabouts, city)
  offense =
    city.offenses.get(citation.offense) else return without_weighing(:unknown_offense, evidence)
  if offense.kind is :unrelated { return without_weighing(:unrelated_offense, evidence) }
  if citation.plate.is_missing() { return Decision { reason: :no_plate } }
  rules = city.zones.get(citation.zone) else return without_weighing(:unknown_zone, evidence)
  if not rules.hours.charges(citation.issued) {
    return Decision {
      reason: if offense.kind is :overstay { :overstay_in_free_time } else { :free_parking },
    }
  }

  weigh(offense.kind, evidence)
}

// The payments can't decide this citation, but whoever reads it will want to see the driver's own.
fn without_weighing(reason: Reason, evidence: Evidence) -> Decision {
  stay = evidence.stay(:trusted) else return Decision { reason }
  Decision { reason, payments: stay.payments }
}

// Goes by the surest sessions that cover the ticket: correct, then trusted, then possible.
fn weigh(kind: OffenseKind, evidence: Evidence) -> Decision {
  proved require evidence.needs_weighing(kind)
  claim evidence.justifies(result)

  if evidence.stay(:correct) is some(stay) {
    if evidence.is_too_long(stay) { return judge_long_stay(stay, evidence) }
    return judge_short_stay(stay, :correct, kind, evidence)
  }

  doubt = evidence.doubt()
  if evidence.stay(:trusted) is some(stay) {
    if not evidence.is_too_long(stay) { return judge_short_stay(stay, :trusted, kind, evidence) }

    // This stay may be a stranger's, and a doubtful session the driver's own.
    if doubt is none { return judge_long_stay(stay, evidence) }
  }

  if doubt is some(reason) and evidence.stay(:possible) is some(stay) {
    return judge_doubtful_stay(stay, reason, kind, evidence)
  }

  judge_uncovered(kind, evidence)
}

// Trusted sessions cover the ticket, but had run past the maximum stay.
fn judge_long_stay(take stay: Stay, evidence: Evidence) -> Decision {
  proved require evidence.needs_weighing(:unpaid) or evidence.needs_weighing(:overstay)
  proved require evidence.is_too_long(stay)
  proved require if evidence.is_covered(:correct) {
    evidence.stay(:correct) == stay
  } else {
    evidence.stay(:trusted) == stay and evidence.doubt() is none
  }

  claim evidence.justifies(result)

  proof levels_nest(evidence)

  // Sessions under several plates or zones may not have been one car in one place.
  reason: Reason = if not stay.is_uniform() {
    :unclear_stay
  } else if evidence.was_recently_elsewhere() {
    :may_have_moved
  } else {
    :over_max_stay
  }

  Decision { reason, payments: stay.payments }
}

// Trusted sessions cover the ticket, and had kept to the maximum stay.
fn judge_short_stay(
  take stay: Stay,
  trust: Trust,
  kind: OffenseKind,
  evidence: Evidence,
) -> Decision {
  proved require evidence.needs_weighing(kind)
  proved require trust == if evidence.is_covered(:correct) { :correct } else { :trusted }
  proved require evidence.stay(trust) == stay and not evidence.is_too_long(stay)
  claim evidence.justifies(result)

  proof levels_nest(evidence)

  // An earlier session of a lower level may be a stranger's, or the car may have moved since. So it
  // lengthens the stay only as far back as the car was seen here. The levels are tried in order, so
  // that doubtful sessions are listed only if it takes them to show the overstay.
  if evidence.find_seen_overstay(below: trust) is some(longer) {
    return Decision { reason: :unclear_stay, payments: longer.payments }
  }

  // Payments can't show when a car arrived, so they only cast doubt on a ticket for overstaying.
  reason: Reason = if kind is :overstay {
    :overstay_in_doubt
  } else if trust is :correct {
    :paid
  } else if evidence.is_covered_by(:mistyped_plate) {
    :mistyped_plate
  } else {
    :neighboring_zone
  }

  Decision { reason, payments: stay.payments }
}

// A session that's too doubtful to cancel a ticket is too doubtful to uphold one, so the ticket
// goes to review. A city may forgive its mistakes, but that buys no time past the maximum stay.
fn judge_doubtful_stay(
  take stay: Stay,
  doubt: Reason,
  kind: OffenseKind,
  evidence: Evidence,
) -> Decision {
  proved require evidence.needs_weighing(kind)
  proved require evidence.stay(:possible) == stay and evidence.doubt() == doubt
  proved require not evidence.is_covered(:correct)
  proved require if evidence.stay(:trusted) is some(trusted) { evidence.is_too_long(trusted) }
  claim evidence.justifies(result)

  proof levels_nest(evidence)
  reason: Reason = if evidence.is_too_long(stay) {
    if stay.is_uniform() { doubt } else { :unclear_stay }
  } else if doubt is :several_mistakes and can_forgive(stay, kind, evidence) {
    :forgiven_mistakes
  } else {
    doubt
  }

  Decision { reason, payments: stay.payments }
}

// Forgiveness excuses only the mistakes, so it doesn't give the driver another car's session.
fn can_forgive(stay: Stay, kind: OffenseKind, evidence: Evidence) -> Bool {
  evidence.city.forgives_several_mistakes and kind is :unpaid and not evidence.is_disputed(stay)
}

// No possible session covers the ticket, so it's upheld, and lists whatever came closest.
fn judge_uncovered(kind: OffenseKind, evidence: Evidence) -> Decision {
  proved require evidence.needs_weighing(kind) and not evidence.is_covered(:possible)
  claim evidence.justifies(result)

  proof levels_nest(evidence)
  (miss, payments) = nearest_miss(evidence)
  Decision { reason: if kind is :overstay { :overstay_stands } else { miss }, payments }
}

fn nearest_miss(evidence: Evidence) -> (Reason, List<Payment>) {
  elsewhere = evidence.paid_anywhere()
  if not elsewhere.is_empty() { return (:other_zone, elsewhere) }
  if evidence.nearest_stay() is some(stay) {
    is_earlier = stay.began < evidence.citation.issued
    return (if is_earlier { :expired } else { :paid_late }, stay.payments)
  }

  if evidence.other_cars_stay() is some(stay) { return (:other_cars_payment, stay.payments) }
  (:no_payment, [])
}

pub proof fn forgiveness_changes_nothing_else(
  citation: Citation,
  payments: [Payment],
  whereabouts: Whereabouts,
  city: City,
) {
  spec strict = city.without_forgiveness()
  claim decide(citation, payments, whereabouts, strict)
    == unforgiven(decide(citation, payments, whereabouts, city))
}
