// What's proved of every decision. Nothing here runs.
import ./city { City, MaxStay, OffenseKind, ZoneRules }
import ./decision { Decision }
import ./matching { Trust }
import ./records { Citation, Payment, Sighting, Time }
import ./stays { is_during_visit, is_in_force }

pub spec fn keeps_promises(
  decision: Decision,
  citation: Citation,
  payments: [Payment],
  sightings: [Sighting],
  city: City,
) -> Bool {
  respects_offense(decision, citation, city)
    and needs_a_plate(decision, citation, city)
    and respects_free_time(decision, citation, city)
    and honors_payment(decision, citation, payments, sightings, city)
    and forgives_mistake(decision, citation, payments, sightings, city)
    and forgives_several_mistakes(decision, citation, payments, sightings, city)
    and is_backed(decision, citation, payments, sightings, city)
    and overlooks_nothing(decision, citation, payments, sightings, city)
    and blames_fairly(decision, citation, payments, sightings, city)
    and allows_for_moving(decision, citation, sightings, city)
    and keeps_to_max_stay(decision, citation, city)
    and heeds_earlier_sightings(decision, citation, payments, sightings, city)
    and can_be_worded(decision, citation, city)
}

// Payment never excuses another offense.
pub spec fn respects_offense(decision: Decision, citation: Citation, city: City) -> Bool {
  (if is_for(citation, :unrelated, city) { decision.reason.outcome == :uphold })
    and (if decision.reason.outcome == :cancel { is_for(citation, :unpaid, city) })
}

// A ticket with no plate gets no payments, and goes to review unless its offense is unrelated. A
// placeholder has been read as no plate.
pub spec fn needs_a_plate(decision: Decision, citation: Citation, city: City) -> Bool {
  if not citation.plate.is_missing() { return true }
  if decision.payments.size > 0 { return false }
  offense = city.offenses.get(citation.offense) else return decision.reason == :unknown_offense
  decision.reason == if offense.kind is :unrelated { :unrelated_offense } else { :no_plate }
}

// At a free minute, only an unrelated offense is upheld, and no payment is needed or listed. No
// other minute is called free.
pub spec fn respects_free_time(decision: Decision, citation: Citation, city: City) -> Bool {
  if not is_in_free_time(citation, city) {
    return decision.reason is not :free_parking | :overstay_in_free_time
  }

  if decision.reason.outcome == :uphold { return is_for(citation, :unrelated, city) }
  if citation.plate.is_missing() { return true }
  (if is_for(citation, :unpaid, city) {
    decision == Decision { reason: :free_parking } and decision.reason.outcome == :cancel
  })
    and (if is_for(citation, :overstay, city) {
      decision == Decision { reason: :overstay_in_free_time }
    })
}

// At a charged minute, a driver who paid correctly has the ticket canceled, unless the stay was too
// long. If it takes a sighting to show that, or one casts doubt on it, the ticket goes to review.
pub spec fn honors_payment(
  decision: Decision,
  citation: Citation,
  payments: [Payment],
  sightings: [Sighting],
  city: City,
) -> Bool {
  if is_for(citation, :unpaid, city)
      and city.zones.has(citation.zone)
      and not is_in_free_time(citation, city)
      and has_paid(:correct, citation, payments, sightings, citation.issued, city) {
    decision.reason.outcome
      == if stayed_too_long(:correct, citation, payments, sightings, city) {
        if was_recently_elsewhere(citation, sightings, city) { :review } else { :uphold }
      } else if was_seen_overstaying(:possible, citation, payments, sightings, city) {
        :review
      } else {
        :cancel
      }
  }
}

// At a charged minute, a driver who made one mistake has the ticket canceled, unless the stay was
// too long or the car was seen overstaying. Nobody else does, except by the next promise.
pub spec fn forgives_mistake(
  decision: Decision,
  citation: Citation,
  payments: [Payment],
  sightings: [Sighting],
  city: City,
) -> Bool {
  if is_for(citation, :unpaid, city)
      and city.zones.has(citation.zone)
      and not is_in_free_time(citation, city)
      and not has_paid(:correct, citation, payments, sightings, citation.issued, city) {
    (decision.reason.outcome == :cancel and decision.reason != :forgiven_mistakes)
      == (has_paid(:trusted, citation, payments, sightings, citation.issued, city)
        and not stayed_too_long(:trusted, citation, payments, sightings, city)
        and not was_seen_overstaying(:possible, citation, payments, sightings, city))
  }
}

// If the city says so, a ticket for not paying that only sessions with several mistakes cover is
// canceled, unless the stay was too long or has a disputed session. No other is forgiven.
pub spec fn forgives_several_mistakes(
  decision: Decision,
  citation: Citation,
  payments: [Payment],
  sightings: [Sighting],
  city: City,
) -> Bool {
  if decision.reason == :forgiven_mistakes and decision.reason.outcome != :cancel { return false }
  (decision.reason == :forgiven_mistakes)
    == (city.forgives_several_mistakes
      and is_for(citation, :unpaid, city)
      and city.zones.has(citation.zone)
      and not is_in_free_time(citation, city)
      and has_only_several_mistakes(citation, payments, sightings, city)
      and not stayed_too_long(:possible, citation, payments, sightings, city)
      and not has_disputed_stay(citation, payments, sightings, city))
}

// What a decision would have been if the city didn't forgive several mistakes.
pub spec fn unforgiven(decision: Decision) -> Decision {
  if decision.reason != :forgiven_mistakes { return decision }
  Decision { ..decision, reason: :several_mistakes }
}

// Nothing is canceled at a charged minute without a payment for that time and place, or at any
// minute with another car's. Only a forgiven ticket lists a session with more than one mistake.
pub spec fn is_backed(
  decision: Decision,
  citation: Citation,
  payments: [Payment],
  sightings: [Sighting],
  city: City,
) -> Bool {
  if decision.reason.outcome == :cancel {
    (is_in_free_time(citation, city) or any payment in decision.payments {
      is_in_force(payment, citation.issued, city) and city.are_close(payment.zone, citation.zone)
    })
      and every payment in decision.payments {
        payments.has(payment)
          and if decision.reason == :forgiven_mistakes {
            is_undisputed(payment, citation, sightings, city)
          } else {
            is_trusted(payment, citation, sightings, city)
          }
      }
  }
}

// No ticket is upheld for lack of payment while a possible session covers it.
pub spec fn overlooks_nothing(
  decision: Decision,
  citation: Citation,
  payments: [Payment],
  sightings: [Sighting],
  city: City,
) -> Bool {
  if decision.reason.outcome != :uphold { return true }
  decision.reason is :unrelated_offense | :over_max_stay or not any payment in payments {
    is_possible(payment, citation, sightings, city) and is_in_force(payment, citation.issued, city)
  }
}

// A driver is blamed for a long stay only on trusted sessions. Unless
// the driver paid correctly, no doubtful session covers the ticket either.
pub spec fn blames_fairly(
  decision: Decision,
  citation: Citation,
  payments: [Payment],
  sightings: [Sighting],
  city: City,
) -> Bool {
  if decision.reason != :over_max_stay { return true }
  (every payment in decision.payments {
    payments.has(payment) and is_trusted(payment, citation, sightings, city)
  })
    and (has_paid(:correct, citation, payments, sightings, citation.issued, city)
      or not is_in_doubt(citation, payments, sightings, city))
}

// Says whether a doubtful session covers the ticket.
pub spec fn is_in_doubt(
  citation: Citation,
  payments: [Payment],
  sightings: [Sighting],
  city: City,
) -> Bool {
  opaque
  any payment in payments {
    is_possible(payment, citation, sightings, city)
      and not is_trusted(payment, citation, sightings, city)
      and is_in_force(payment, citation.issued, city)
  }
}

// Nobody is blamed for too long a stay if the car was recently seen elsewhere.
// No other car is said to have been.
pub spec fn allows_for_moving(
  decision: Decision,
  citation: Citation,
  sightings: [Sighting],
  city: City,
) -> Bool {
  if was_recently_elsewhere(citation, sightings, city) {
    decision.reason != :over_max_stay
  } else {
    decision.reason != :may_have_moved
  }
}

// Says whether the car was seen in another listed zone before the ticket, and so recently that a
// stay that began then wouldn't be too long.
pub spec fn was_recently_elsewhere(citation: Citation, sightings: [Sighting], city: City) -> Bool {
  opaque
  rules = city.zones.get(citation.zone) else return false
  limit = rules.max_stay_minutes else return false
  any sighting in sightings {
    sighting.plate == citation.plate
      and sighting.zone != citation.zone
      and city.zones.has(sighting.zone)
      and sighting.seen < citation.issued
      and rules.hours.charged_between(sighting.seen, citation.issued)
        <= Int(limit) + city.grace_after
  }
}

// However sessions are strung together, none of a cancellation's began more charged minutes ago
// than the maximum stay and its grace period. Nothing is canceled in an unlisted zone.
pub spec fn keeps_to_max_stay(decision: Decision, citation: Citation, city: City) -> Bool {
  if decision.reason.outcome != :cancel { return true }
  rules = city.zones.get(citation.zone) else return false
  limit = rules.max_stay_minutes else return true
  every payment in decision.payments {
    rules.hours.charged_between(payment.start, citation.issued) <= Int(limit) + city.grace_after
  }
}

// Whichever sessions it lists, nothing is canceled at a charged minute for a car that the records
// show overstaying. Nor is its driver told that the payments show no overstay.
pub spec fn heeds_earlier_sightings(
  decision: Decision,
  citation: Citation,
  payments: [Payment],
  sightings: [Sighting],
  city: City,
) -> Bool {
  if was_seen_overstaying(:possible, citation, payments, sightings, city)
      and not is_in_free_time(citation, city) {
    decision.reason.outcome != :cancel and decision.reason != :overstay_in_doubt
  }
}

// The decision has what its sentence quotes. Paid time that "had ended" is before the ticket, and
// paid time that "did not begin until later" is after it.
pub spec fn can_be_worded(decision: Decision, citation: Citation, city: City) -> Bool {
  // Paid time is counted by the cited zone's hours, so payments can't be quoted without them.
  has_payments = decision.payments.size > 0 and city.zones.has(citation.zone)
  match decision.reason {
    :unknown_offense | :unknown_zone | :no_plate => true
    :free_parking | :overstay_in_free_time => true
    :unrelated_offense | :overstay_stands | :no_payment => true
    :over_max_stay | :unclear_stay => has_payments and max_stay_for(citation, city) is not none
    :expired => has_payments
      and every payment in decision.payments { payment.end < citation.issued }
    :paid_late => has_payments
      and every payment in decision.payments { citation.issued < payment.start }
    else => has_payments
  }
}

spec fn max_stay_for(citation: Citation, city: City) -> MaxStay? {
  rules = city.zones.get(citation.zone) else return none
  rules.max_stay_minutes
}

// Says whether it takes payments to decide this ticket, which is for this kind of offense.
pub spec fn needs_weighing(citation: Citation, kind: OffenseKind, city: City) -> Bool {
  is_for(citation, kind, city)
    and kind is not :unrelated
    and not citation.plate.is_missing()
    and city.zones.has(citation.zone)
    and not is_in_free_time(citation, city)
}

spec fn is_in_free_time(citation: Citation, city: City) -> Bool {
  city.zones.get(citation.zone) is some(rules) and not rules.hours.is_charged(citation.issued)
}

spec fn is_for(citation: Citation, kind: OffenseKind, city: City) -> Bool {
  city.offenses.get(citation.offense) is some(offense) and offense.kind == kind
}

// Says whether a session of this level covers this minute.
pub spec fn has_paid(
  trust: Trust,
  citation: Citation,
  payments: [Payment],
  sightings: [Sighting],
  minute: Int,
  city: City,
) -> Bool {
  any payment in payments {
    is_at_least(trust, payment, citation, sightings, city) and is_in_force(payment, minute, city)
  }
}

// Says whether the sessions of this level ran without a break for more charged minutes than the
// limit and its grace period. The grace period before them runs on the clock.
pub spec fn stayed_too_long(
  trust: Trust,
  citation: Citation,
  payments: [Payment],
  sightings: [Sighting],
  city: City,
) -> Bool {
  opaque
  rules = city.zones.get(citation.zone) else return false
  limit = rules.max_stay_minutes else return false
  any began: Time {
    rules.hours.charged_between(began, citation.issued) > Int(limit) + city.grace_after
      and every minute in began - city.grace_before..=citation.issued {
        has_paid(trust, citation, payments, sightings, minute, city)
      }
  }
}

// Says whether a possible session covers the ticket, and each one that does is
// undisputed, is in that zone or the next, and has more than one mistake.
pub spec fn has_only_several_mistakes(
  citation: Citation,
  payments: [Payment],
  sightings: [Sighting],
  city: City,
) -> Bool {
  opaque
  has_paid(:possible, citation, payments, sightings, citation.issued, city)
    and every payment in payments {
      if is_possible(payment, citation, sightings, city)
          and is_in_force(payment, citation.issued, city) {
        is_undisputed(payment, citation, sightings, city)
          and city.are_close(payment.zone, citation.zone)
          and not is_trusted(payment, citation, sightings, city)
      }
    }
}

// Says whether possible sessions run without a break between the ticket and the
// start of a disputed one.
pub spec fn has_disputed_stay(
  citation: Citation,
  payments: [Payment],
  sightings: [Sighting],
  city: City,
) -> Bool {
  opaque
  any payment in payments {
    is_possible(payment, citation, sightings, city)
      and not is_undisputed(payment, citation, sightings, city)
      and every minute in min(payment.start, citation.issued)..=max(
        payment.start, citation.issued,
      ) {
        has_paid(:possible, citation, payments, sightings, minute, city)
      }
  }
}

// Says whether the car was seen in the cited zone more charged minutes ago than the limit and both
// graces, and sessions of this level cover every minute since.
pub spec fn was_seen_overstaying(
  trust: Trust,
  citation: Citation,
  payments: [Payment],
  sightings: [Sighting],
  city: City,
) -> Bool {
  opaque
  rules = city.zones.get(citation.zone) else return false
  limit = rules.max_stay_minutes else return false
  any sighting in sightings {
    sighting.plate == citation.plate
      and sighting.zone == citation.zone
      and rules.hours.charged_between(sighting.seen, citation.issued)
        > Int(city.grace_before) + Int(limit) + Int(city.grace_after)
      and every minute in sighting.seen..=citation.issued {
        has_paid(trust, citation, payments, sightings, minute, city)
      }
  }
}

pub spec fn is_at_least(
  trust: Trust,
  payment: Payment,
  citation: Citation,
  sightings: [Sighting],
  city: City,
) -> Bool {
  match trust {
    :correct => is_correct(payment, citation)
    :trusted => is_trusted(payment, citation, sightings, city)
    :possible => is_possible(payment, citation, sightings, city)
  }
}

// A correct session has the cited plate and zone.
pub spec fn is_correct(payment: Payment, citation: Citation) -> Bool {
  not citation.plate.is_missing()
    and payment.plate == citation.plate
    and payment.zone == citation.zone
}

// A trusted session is enough to cancel a ticket.
pub spec fn is_trusted(
  payment: Payment,
  citation: Citation,
  sightings: [Sighting],
  city: City,
) -> Bool {
  not citation.plate.is_missing()
    and has_at_most_one_mistake(payment, citation, city)
    and not has_other_claimant(payment, citation, sightings, city)
}

// A possible session may be the driver's, for all that the records show.
pub spec fn is_possible(
  payment: Payment,
  citation: Citation,
  sightings: [Sighting],
  city: City,
) -> Bool {
  city.lookalikes.likeness(citation.plate, payment.plate) is not none
    and not are_known_apart(payment.zone, citation.zone, city)
    and (payment.plate == citation.plate or not was_seen_on_visit(payment, sightings, city))
}

pub spec fn is_undisputed(
  payment: Payment,
  citation: Citation,
  sightings: [Sighting],
  city: City,
) -> Bool {
  is_possible(payment, citation, sightings, city)
    and not has_other_claimant(payment, citation, sightings, city)
}

// That's a neighboring zone, or one slip in the plate.
spec fn has_at_most_one_mistake(payment: Payment, citation: Citation, city: City) -> Bool {
  if payment.plate == citation.plate { return city.are_close(payment.zone, citation.zone) }
  payment.zone == citation.zone
    and city.lookalikes.likeness(citation.plate, payment.plate) is some(:lookalike | :swapped)
}

// Says whether the payment is a near match that another car has a claim to.
spec fn has_other_claimant(
  payment: Payment,
  citation: Citation,
  sightings: [Sighting],
  city: City,
) -> Bool {
  payment.plate != citation.plate
    and (was_seen_there(payment, sightings, city) or has_rival(payment, citation, sightings, city))
}

// Says whether another car that was there at the time could have made the payment.
pub spec fn has_rival(
  payment: Payment,
  citation: Citation,
  sightings: [Sighting],
  city: City,
) -> Bool {
  any sighting in sightings {
    sighting.plate != citation.plate
      and not are_known_apart(sighting.zone, payment.zone, city)
      and is_during_visit(payment, sighting.seen, city)
      and city.lookalikes.likeness(sighting.plate, payment.plate) is not none
  }
}

pub spec fn was_seen_there(payment: Payment, sightings: [Sighting], city: City) -> Bool {
  any sighting in sightings {
    sighting.plate == payment.plate and not are_known_apart(sighting.zone, payment.zone, city)
  }
}

pub spec fn was_seen_on_visit(payment: Payment, sightings: [Sighting], city: City) -> Bool {
  any sighting in sightings {
    sighting.plate == payment.plate
      and city.are_close(sighting.zone, payment.zone)
      and is_during_visit(payment, sighting.seen, city)
  }
}

// Only the rules can show that two records are about different places.
spec fn are_known_apart(a: Text, b: Text, city: City) -> Bool {
  city.zones.has(a) and city.zones.has(b) and not city.are_close(a, b)
}
