// Decides one citation.
import ./city { City, ZoneRules }
import ./matching { Fit, Match, at_least, find_matches }
import ./promises {
  allows_for_moving, blames_fairly, can_be_worded, forgives_mistake, forgives_several_mistakes,
  has_disputed_stay, has_only_several_mistakes, has_paid, heeds_earlier_sightings, honors_payment,
  is_backed, is_in_doubt, is_possible, is_undisputed, keeps_to_max_stay, needs_a_plate,
  overlooks_nothing, respects_free_time, respects_offense, stayed_too_long, unforgiven,
  was_recently_elsewhere, was_seen_overstaying,
}
import ./records { Citation, Payment, Time }
import ./stays { Stay, excused_by, in_order, is_in_force, is_paid_for, stay_at, visit_of }
import ./whereabouts { Whereabouts }

pub type Outcome = cancel | review | uphold

pub table Reason        | outcome: Outcome {
  paid                  | :cancel
  mistyped_plate        | :cancel
  neighboring_zone      | :cancel
  forgiven_mistakes     | :cancel
  free_parking          | :cancel
  several_mistakes      | :review
  disputed_payment      | :review
  unclear_stay          | :review
  may_have_moved        | :review
  unknown_offense       | :review
  unknown_zone          | :review
  unknown_payment_zone  | :review
  no_plate              | :review
  overstay_in_doubt     | :review
  overstay_in_free_time | :review
  unrelated_offense     | :uphold
  over_max_stay         | :uphold
  overstay_stands       | :uphold
  other_zone            | :uphold
  expired               | :uphold
  paid_late             | :uphold
  other_cars_payment    | :uphold
  no_payment            | :uphold
}

// The payments are those that bear on the reason, in order of their start.
pub data Decision { reason: Reason, payments: List<Payment> = [] }

pub fn decide(citation: Citation, payments: [Payment], seen: Whereabouts, city: City) -> Decision {
  spec sightings = seen.sightings
  claim respects_offense(result, citation, city)
  claim needs_a_plate(result, citation, city)
  claim respects_free_time(result, citation, city)
  claim honors_payment(result, citation, payments, sightings, city)
  claim forgives_mistake(result, citation, payments, sightings, city)
  claim forgives_several_mistakes(result, citation, payments, sightings, city)
  claim is_backed(result, citation, payments, sightings, city)
  claim overlooks_nothing(result, citation, payments, sightings, city)
  claim blames_fairly(result, citation, payments, sightings, city)
  claim allows_for_moving(result, citation, sightings, city)
  claim keeps_to_max_stay(result, citation, city)
  claim heeds_earlier_sightings(result, citation, payments, sightings, city)
  claim can_be_worded(result, citation, city)

  matches = find_matches(citation, payments, seen, city)
  prove every minute: Int {
    has_paid(:correct, citation, payments, sightings, minute, city)
      == is_paid_for(at_least(matches, :correct), minute, city)
  }

  prove every minute: Int {
    has_paid(:trusted, citation, payments, sightings, minute, city)
      == is_paid_for(at_least(matches, :trusted), minute, city)
  }

  prove every minute: Int {
    has_paid(:possible, citation, payments, sightings, minute, city)
      == is_paid_for(at_least(matches, :possible), minute, city)
  }

  prove if is_in_doubt(citation, payments, sightings, city) {
    find_doubt(citation, matches, city) is not none
  }

  offense = city.offenses.get(citation.offense)
    else return without_weighing(:unknown_offense, citation, matches, city)
  if offense.kind is :unrelated {
    return without_weighing(:unrelated_offense, citation, matches, city)
  }

  if citation.plate.is_missing() { return Decision { reason: :no_plate } }
  rules = city.zones.get(citation.zone)
    else return without_weighing(:unknown_zone, citation, matches, city)
  if not rules.hours.charges(citation.issued) {
    return Decision {
      reason: if offense.kind is :unpaid { :free_parking } else { :overstay_in_free_time },
    }
  }

  by_payments = weigh(citation, payments, seen, matches, rules, city)
  weighed = heed_sightings(by_payments, citation, seen, matches, rules, city)
  proof trusted_stays_are_as_promised(citation, payments, seen, matches, rules, city)
  proof doubt_is_as_promised(citation, payments, seen, matches, city)
  proof possible_stay_is_as_promised(citation, payments, seen, matches, rules, city)
  match offense.kind {
    :unpaid if can_forgive(weighed.reason, citation, matches, rules, city) => Decision {
      reason: :forgiven_mistakes,
      payments: weighed.payments,
    }
    :unpaid => weighed
    else => Decision { reason: for_overstay(weighed.reason), payments: weighed.payments }
  }
}

// The payments can't decide this citation, but whoever reads it will want to see the driver's own.
fn without_weighing(reason: Reason, citation: Citation, matches: [Match], city: City) -> Decision {
  Decision { reason, payments: payments_at(at_least(matches, :trusted), citation.issued, city) }
}

// Uses the most trusted payments that cover the ticket.
fn weigh(
  citation: Citation,
  payments: [Payment],
  seen: Whereabouts,
  matches: [Match],
  rules: ZoneRules,
  city: City,
) -> Decision {
  proved require are_rules_for(citation, rules, city)
  claim can_be_worded(result, citation, city)
  claim keeps_to_max_stay(result, citation, city)
  claim if stay_at(at_least(matches, :correct), citation.issued, city) is some(stay) {
    if is_too_long(stay, citation, rules, city) {
      result.reason == :over_max_stay
    } else if result.reason != :paid {
      result.reason == :unclear_stay
        and stay_at(at_least(matches, :possible), citation.issued, city) is some(whole)
        and was_seen_too_early(whole, citation, seen, rules, city)
    }
  } else {
    (result.reason.outcome == :cancel)
      == (stay_at(at_least(matches, :trusted), citation.issued, city) is some(trusted)
        and not is_too_long(trusted, citation, rules, city))
  }

  claim if result.reason == :over_max_stay {
    (every payment in result.payments { at_least(matches, :trusted).has(payment) })
      and (is_paid_for(at_least(matches, :correct), citation.issued, city)
        or find_doubt(citation, matches, city) is none)
  } else if result.reason.outcome == :uphold {
    not is_paid_for(at_least(matches, :possible), citation.issued, city)
  }

  claim if result.reason.outcome == :cancel {
    is_paid_for(result.payments, citation.issued, city)
      and every payment in result.payments { at_least(matches, :trusted).has(payment) }
  }

  claim result.reason is not :forgiven_mistakes | :may_have_moved | :overstay_in_doubt
  claim result.reason is not :free_parking | :overstay_in_free_time
  claim if result.reason == :several_mistakes {
    stay_at(at_least(matches, :possible), citation.issued, city) is some(stay)
      and result.payments == stay.payments
  }

  claim if stay_at(at_least(matches, :possible), citation.issued, city) is some(stay)
      and not is_too_long(stay, citation, rules, city) {
    (result.reason == :several_mistakes)
      == (not is_paid_for(at_least(matches, :trusted), citation.issued, city)
        and find_doubt(citation, matches, city) == :several_mistakes)
  }

  proof doubt_never_shortens_a_stay(citation, matches, city)
  if weigh_correct(citation, seen, matches, rules, city) is some(decision) { return decision }
  if weigh_trusted(citation, matches, rules, city) is some(decision) { return decision }
  if weigh_doubtful(citation, matches, rules, city) is some(decision) { return decision }
  explain_unpaid(citation, payments, matches, city)
}

fn weigh_correct(
  citation: Citation,
  seen: Whereabouts,
  matches: [Match],
  rules: ZoneRules,
  city: City,
) -> Decision? {
  stay = try stay_at(at_least(matches, :correct), citation.issued, city)
  if is_too_long(stay, citation, rules, city) {
    return Decision { reason: :over_max_stay, payments: stay.payments }
  }

  // An earlier session with a mistake may be a stranger's, or the car may have moved since. So it
  // lengthens the stay only as far back as the car was seen here.
  whole = stay_at(at_least(matches, :trusted), citation.issued, city)
    else panic("what's correct is trusted too")
  if was_seen_too_early(whole, citation, seen, rules, city) {
    return Decision { reason: :unclear_stay, payments: whole.payments }
  }

  Decision { reason: :paid, payments: stay.payments }
}

fn weigh_trusted(citation: Citation, matches: [Match], rules: ZoneRules, city: City) -> Decision? {
  stay = try stay_at(at_least(matches, :trusted), citation.issued, city)
  reason: Reason = if is_too_long(stay, citation, rules, city) {
    // This stay may be a stranger's, and a doubtful session the driver's own.
    if find_doubt(citation, matches, city) is not none { return none }

    // Sessions under several plates or zones may not have been one car in one place.
    if stay.is_uniform() { :over_max_stay } else { :unclear_stay }
  } else if has_in_force(:mistyped_plate, citation, matches, city) {
    :mistyped_plate
  } else {
    :neighboring_zone
  }

  Decision { reason, payments: stay.payments }
}

// A payment that's too doubtful to cancel a ticket is too doubtful to uphold one.
fn weigh_doubtful(citation: Citation, matches: [Match], rules: ZoneRules, city: City) -> Decision? {
  doubt = try find_doubt(citation, matches, city)
  stay = try stay_at(at_least(matches, :possible), citation.issued, city)
  is_unclear = is_too_long(stay, citation, rules, city) and not stay.is_uniform()
  Decision { reason: if is_unclear { :unclear_stay } else { doubt }, payments: stay.payments }
}

fn find_doubt(citation: Citation, matches: [Match], city: City) -> Reason? {
  if has_in_force(:disputed, citation, matches, city) { return :disputed_payment }
  if has_in_force(:unknown_zone, citation, matches, city) { return :unknown_payment_zone }
  if has_in_force(:several_mistakes, citation, matches, city) { return :several_mistakes }
  none
}

// Payments only suggest how long a car stayed. If a sighting says otherwise, a person decides.
fn heed_sightings(
  take decision: Decision,
  citation: Citation,
  seen: Whereabouts,
  matches: [Match],
  rules: ZoneRules,
  city: City,
) -> Decision {
  proved require are_rules_for(citation, rules, city)

  if decision.reason is :over_max_stay and may_have_moved(citation, seen, rules, city) {
    return Decision { reason: :may_have_moved, payments: decision.payments }
  }

  if decision.reason.outcome is :cancel
      and stay_at(at_least(matches, :possible), citation.issued, city) is some(whole)
      and was_seen_too_early(whole, citation, seen, rules, city) {
    return Decision { reason: :unclear_stay, payments: whole.payments }
  }

  decision
}

// Forgiveness excuses the mistakes and nothing else. It buys no time past the maximum stay, and
// doesn't give the driver a session that may be another car's.
fn can_forgive(
  reason: Reason,
  citation: Citation,
  matches: [Match],
  rules: ZoneRules,
  city: City,
) -> Bool {
  proved require if reason is :several_mistakes {
    is_paid_for(at_least(matches, :possible), citation.issued, city)
  }

  if not city.forgives_several_mistakes or reason is not :several_mistakes { return false }
  stay = stay_at(at_least(matches, :possible), citation.issued, city)
    else panic("a session with several mistakes covers the ticket")
  not is_too_long(stay, citation, rules, city) and not has_disputed_session(stay, matches)
}

fn has_disputed_session(stay: Stay, matches: [Match]) -> Bool {
  matches.any(it => it.fit is :disputed and stay.excused.has(it.payment.start))
}

fn is_too_long(stay: Stay, citation: Citation, rules: ZoneRules, city: City) -> Bool {
  rules.max_stay_minutes is some(limit) and stay.is_over(limit, citation.issued, rules.hours, city)
}

// A car may be seen a grace period before its stay begins, so both grace periods are allowed.
fn was_seen_too_early(
  stay: Stay,
  citation: Citation,
  seen: Whereabouts,
  rules: ZoneRules,
  city: City,
) -> Bool {
  claim result
    == (rules.max_stay_minutes is some(most) and any it in seen.sightings {
      it.plate == citation.plate
        and it.zone == citation.zone
        and stay.excused.start <= it.seen
        and rules.hours.charged_between(it.seen, citation.issued)
          > Int(city.grace_before) + most + city.grace_after
    })

  limit = rules.max_stay_minutes else return false
  times = seen.places(citation.plate).filter_map(it => {
    if it.zone == citation.zone { it.first_from(stay.excused.start) } else { none }
  })

  first_seen = times.min() else return false
  rules.hours.count(first_seen, citation.issued) > Int(city.grace_before) + limit + city.grace_after
}

// A car that was in another zone this recently could have come since, and kept to the maximum stay.
fn may_have_moved(citation: Citation, seen: Whereabouts, rules: ZoneRules, city: City) -> Bool {
  proved require are_rules_for(citation, rules, city)
  claim result == was_recently_elsewhere(citation, seen.sightings, city)

  limit = rules.max_stay_minutes else return false
  times = seen.places(citation.plate).filter_map(it => {
    is_elsewhere = it.zone != citation.zone and city.zones.has(it.zone)
    if is_elsewhere { it.last_before(citation.issued) } else { none }
  })

  last_seen = times.max() else return false
  rules.hours.count(last_seen, citation.issued) <= Int(limit) + city.grace_after
}

fn has_in_force(fit: Fit, citation: Citation, matches: [Match], city: City) -> Bool {
  matches.any(it => it.fit == fit and excused_by(it.payment, city).has(citation.issued))
}

// No payment that could be the driver's covers the ticket, so this says what came closest.
fn explain_unpaid(
  citation: Citation,
  payments: [Payment],
  matches: [Match],
  city: City,
) -> Decision {
  proved require not is_paid_for(at_least(matches, :trusted), citation.issued, city)
  proved require city.zones.has(citation.zone)
  claim result.reason.outcome == :uphold
  claim can_be_worded(result, citation, city)

  elsewhere = in_order(payments.filter(payment => {
    payment.plate == citation.plate and excused_by(payment, city).has(citation.issued)
  }))

  if not elsewhere.is_empty() { return Decision { reason: :other_zone, payments: elsewhere } }

  trusted = at_least(matches, :trusted)
  starts = trusted
    .filter(payment => visit_of(payment, city).has(citation.issued))
    .map(payment => payment.start)
  if starts.filter(start => start < citation.issued).max() is some(start) {
    return Decision { reason: :expired, payments: payments_at(trusted, start, city) }
  }

  if starts.min() is some(start) {
    return Decision { reason: :paid_late, payments: payments_at(trusted, start, city) }
  }

  others = payments_at(
    matches.filter(it => it.fit is :other_cars).map(it => it.payment),
    citation.issued,
    city,
  )
  Decision {
    reason: if others.is_empty() { :no_payment } else { :other_cars_payment },
    payments: others,
  }
}

// Returns the payments of the stay at this minute, if there is one.
fn payments_at(payments: [Payment], minute: Time, city: City) -> List<Payment> {
  stay = stay_at(payments, minute, city) else return []
  stay.payments
}

// Payments can't show when a car arrived, so they can only cast doubt on a ticket for overstaying.
fn for_overstay(reason: Reason) -> Reason {
  match reason.outcome {
    :cancel => :overstay_in_doubt
    :review => reason
    :uphold => if reason is :over_max_stay { reason } else { :overstay_stands }
  }
}

spec fn are_rules_for(citation: Citation, rules: ZoneRules, city: City) -> Bool {
  city.zones.get(citation.zone) is some(listed) and identical(listed, rules)
}

// Counting the doubtful sessions too can only make a stay begin earlier.
proof fn doubt_never_shortens_a_stay(citation: Citation, matches: [Match], city: City) {
  claim if stay_at(at_least(matches, :trusted), citation.issued, city) is some(trusted) {
    stay_at(at_least(matches, :possible), citation.issued, city) is some(possible)
      and possible.began <= trusted.began
  }

  possible = stay_at(at_least(matches, :possible), citation.issued, city) else return
  prove every payment in at_least(matches, :trusted) { at_least(matches, :possible).has(payment) }
  prove not is_paid_for(at_least(matches, :trusted), possible.excused.start - 1, city)
}

// What weigh asks of the correct and the trusted stays is what the promises ask of the records.
proof fn trusted_stays_are_as_promised(
  citation: Citation,
  payments: [Payment],
  seen: Whereabouts,
  matches: [Match],
  rules: ZoneRules,
  city: City,
) {
  require matches == find_matches(citation, payments, seen, city)
  require are_rules_for(citation, rules, city)
  claim if stay_at(at_least(matches, :correct), citation.issued, city) is some(stay) {
    is_too_long(stay, citation, rules, city)
      == stayed_too_long(:correct, citation, payments, seen.sightings, city)
  }

  claim if stay_at(at_least(matches, :trusted), citation.issued, city) is some(stay) {
    is_too_long(stay, citation, rules, city)
      == stayed_too_long(:trusted, citation, payments, seen.sightings, city)
  }

  prove every minute: Int {
    has_paid(:correct, citation, payments, seen.sightings, minute, city)
      == is_paid_for(at_least(matches, :correct), minute, city)
  }

  prove every minute: Int {
    has_paid(:trusted, citation, payments, seen.sightings, minute, city)
      == is_paid_for(at_least(matches, :trusted), minute, city)
  }
}

// The fits of the sessions that cover a ticket say whether it has only several mistakes.
proof fn doubt_is_as_promised(
  citation: Citation,
  payments: [Payment],
  seen: Whereabouts,
  matches: [Match],
  city: City,
) {
  spec sightings = seen.sightings

  require matches == find_matches(citation, payments, seen, city)

  claim has_only_several_mistakes(citation, payments, sightings, city)
    == (not is_paid_for(at_least(matches, :trusted), citation.issued, city)
      and find_doubt(citation, matches, city) == :several_mistakes)

  prove every it in matches {
    if it.fit is not :other_cars { at_least(matches, :possible).has(it.payment) }
  }

  prove every it in matches {
    if it.fit is not :other_cars {
      payments.has(it.payment) and is_possible(it.payment, citation, sightings, city)
    }
  }

  prove every payment in payments {
    if is_possible(payment, citation, sightings, city) {
      at_least(matches, :possible).has(payment)
        and any it in matches { it.payment == payment and it.fit is not :other_cars }
    }
  }
}

// What can_forgive and heed_sightings ask of the stay is what the promises ask of the records.
proof fn possible_stay_is_as_promised(
  citation: Citation,
  payments: [Payment],
  seen: Whereabouts,
  matches: [Match],
  rules: ZoneRules,
  city: City,
) {
  spec sightings = seen.sightings

  require matches == find_matches(citation, payments, seen, city)
  require are_rules_for(citation, rules, city)

  claim if stay_at(at_least(matches, :possible), citation.issued, city) is some(stay) {
    is_too_long(stay, citation, rules, city)
      == stayed_too_long(:possible, citation, payments, sightings, city)
  }

  claim if stay_at(at_least(matches, :possible), citation.issued, city) is some(stay) {
    was_seen_too_early(stay, citation, seen, rules, city)
      == was_seen_overstaying(citation, payments, sightings, city)
  }

  claim if stay_at(at_least(matches, :possible), citation.issued, city) is some(stay) {
    has_disputed_session(stay, matches) == has_disputed_stay(citation, payments, sightings, city)
  }

  claim if stay_at(at_least(matches, :possible), citation.issued, city) is some(stay)
      and not has_disputed_session(stay, matches) {
    every payment in stay.payments {
      payments.has(payment) and is_undisputed(payment, citation, sightings, city)
    }
  }

  prove every minute: Int {
    has_paid(:possible, citation, payments, sightings, minute, city)
      == is_paid_for(at_least(matches, :possible), minute, city)
  }

  prove every it in matches {
    if it.fit is not :other_cars {
      payments.has(it.payment) and is_possible(it.payment, citation, sightings, city)
    }
  }

  prove every payment in payments {
    if is_possible(payment, citation, sightings, city) {
      at_least(matches, :possible).has(payment)
        and any it in matches { it.payment == payment and it.fit is not :other_cars }
    }
  }
}

pub proof fn forgiveness_changes_nothing_else(
  citation: Citation,
  payments: [Payment],
  seen: Whereabouts,
  city: City,
) {
  spec strict = city.without_forgiveness()
  claim decide(citation, payments, seen, strict)
    == unforgiven(decide(citation, payments, seen, city))
}
