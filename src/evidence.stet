// What the records show about one citation. The claims here tie these answers to the terms of
// promises.stet, so that the rules in decision.stet can be proved without looking at the records.
import ./city { City, OffenseKind }
import ./decision { Decision, Reason }
import ./matching { Fit, Match, Trust, at_least, find_matches, match_the_records }
import ./promises {
  has_disputed_stay, has_only_several_mistakes, has_paid, is_at_least, is_in_doubt, is_possible,
  is_trusted, is_undisputed, keeps_promises, needs_weighing, stayed_too_long,
  was_recently_elsewhere, was_seen_overstaying,
}
import ./records { Citation, Payment }
import ./stays { Stay, excused_by, in_order, is_paid_for, stay_at, visit_of }
import ./whereabouts { Whereabouts }

pub type Evidence {
  pub readonly citation: read Citation,
  pub readonly payments: [Payment],
  pub readonly whereabouts: read Whereabouts,
  pub readonly city: read City,
  matches: List<Match>,
}
  claim match_the_records(@matches, @citation, @payments, @whereabouts.sightings, @city)

pub fn Evidence.new(
  citation: Citation,
  payments: [Payment],
  whereabouts: Whereabouts,
  city: City,
) -> Evidence {
  matches = find_matches(citation, payments, whereabouts, city)
  Evidence { citation, payments, whereabouts, city, matches }
}

pub spec fn Evidence.justifies(self, decision: Decision) -> Bool {
  keeps_promises(decision, @citation, @payments, @whereabouts.sightings, @city)
}

pub spec fn Evidence.needs_weighing(self, kind: OffenseKind) -> Bool {
  needs_weighing(@citation, kind, @city)
}

pub spec fn Evidence.is_covered(self, trust: Trust) -> Bool {
  has_paid(trust, @citation, @payments, @whereabouts.sightings, @citation.issued, @city)
}

// Returns the stay that covers the ticket, counting just the sessions of this level.
pub fn Evidence.stay(self, trust: Trust) -> Stay? {
  spec sightings = @whereabouts.sightings
  claim (result is not none) == @is_covered(trust)
  claim if result is some(stay) {
    is_paid_for(stay.payments, @citation.issued, @city) and every payment in stay.payments {
      @payments.has(payment)
        and is_at_least(trust, payment, @citation, sightings, @city)
        and stay.began <= payment.start
    }
  }

  claim if result is some(stay) {
    @is_too_long(stay) == stayed_too_long(trust, @citation, @payments, sightings, @city)
  }

  claim if result is some(stay) {
    @was_seen_overstaying(stay)
      == was_seen_overstaying(trust, @citation, @payments, sightings, @city)
  }

  claim if result is some(stay) and trust is :correct { stay.is_uniform() }
  claim if result is some(stay) and @was_seen_overstaying(stay) { @is_too_long(stay) }
  claim if result is some(stay) and trust is :possible {
    @is_disputed(stay) == has_disputed_stay(@citation, @payments, sightings, @city)
  }

  claim if result is some(stay) and not @is_disputed(stay) {
    every payment in stay.payments { is_undisputed(payment, @citation, sightings, @city) }
  }

  sessions = at_least(@matches, trust)
  prove every payment: Payment {
    sessions.has(payment)
      == (@payments.has(payment) and is_at_least(trust, payment, @citation, sightings, @city))
  }

  prove every minute: Int {
    is_paid_for(sessions, minute, @city)
      == has_paid(trust, @citation, @payments, sightings, minute, @city)
  }

  prove every it in @matches {
    if it.fit is :disputed {
      @payments.has(it.payment)
        and is_possible(it.payment, @citation, sightings, @city)
        and not is_undisputed(it.payment, @citation, sightings, @city)
    }
  }

  stay_at(sessions, @citation.issued, @city)
}

pub fn Evidence.is_covered_by(self, fit: Fit) -> Bool {
  @matches.any(it => it.fit == fit and excused_by(it.payment, @city).has(@citation.issued))
}

// Returns the reason for a review, if a doubtful session covers the ticket.
pub fn Evidence.doubt(self) -> Reason? {
  spec sightings = @whereabouts.sightings
  claim (result is not none) == is_in_doubt(@citation, @payments, sightings, @city)
  claim has_only_several_mistakes(@citation, @payments, sightings, @city)
    == (result == :several_mistakes and not @is_covered(:trusted))

  if @is_covered_by(:disputed) { return :disputed_payment }
  if @is_covered_by(:unknown_zone) { return :unknown_payment_zone }
  if @is_covered_by(:several_mistakes) { return :several_mistakes }
  none
}

pub fn Evidence.is_too_long(self, stay: Stay) -> Bool {
  rules = @city.zones.get(@citation.zone) else return false
  limit = rules.max_stay_minutes else return false
  stay.is_over(limit, @citation.issued, rules.hours, @city)
}

// Says whether any of its sessions may be another car's.
pub fn Evidence.is_disputed(self, stay: Stay) -> Bool {
  @matches.any(it => it.fit is :disputed and stay.excused.has(it.payment.start))
}

// Tries each lower level in turn, and returns the first stay on which the car was seen overstaying.
pub fn Evidence.find_seen_overstay(self, below: Trust) -> Stay? {
  claim (result is not none) == any trust: Trust {
    Int(trust) > Int(below)
      and was_seen_overstaying(trust, @citation, @payments, @whereabouts.sightings, @city)
  }

  claim if result is some(stay) { stay.payments.size > 0 }

  for trust in Trust.all[Int(below) + 1..] {
    if @stay(trust) is some(stay) and @was_seen_overstaying(stay) { return stay }
  }

  none
}

// A car may be seen a grace period before its stay begins, so both grace periods are allowed.
fn Evidence.was_seen_overstaying(self, stay: Stay) -> Bool {
  claim result
    == (@city.zones.get(@citation.zone) is some(zone)
      and zone.max_stay_minutes is some(most)
      and any it in @whereabouts.sightings {
        it.plate == @citation.plate
          and it.zone == @citation.zone
          and stay.excused.start <= it.seen
          and zone.hours.charged_between(it.seen, @citation.issued)
            > Int(@city.grace_before) + most + @city.grace_after
      })

  rules = @city.zones.get(@citation.zone) else return false
  limit = rules.max_stay_minutes else return false
  times = @whereabouts.places(@citation.plate).filter_map(it => {
    if it.zone == @citation.zone { it.first_from(stay.excused.start) } else { none }
  })

  first_seen = times.min() else return false
  rules.hours.count(first_seen, @citation.issued)
    > Int(@city.grace_before) + limit + @city.grace_after
}

// A car that was in another zone this recently could have come since, and kept to the maximum stay.
pub fn Evidence.was_recently_elsewhere(self) -> Bool {
  claim result == was_recently_elsewhere(@citation, @whereabouts.sightings, @city)

  rules = @city.zones.get(@citation.zone) else return false
  limit = rules.max_stay_minutes else return false
  times = @whereabouts.places(@citation.plate).filter_map(it => {
    is_elsewhere = it.zone != @citation.zone and @city.zones.has(it.zone)
    if is_elsewhere { it.last_before(@citation.issued) } else { none }
  })

  last_seen = times.max() else return false
  rules.hours.count(last_seen, @citation.issued) <= Int(limit) + @city.grace_after
}

// Returns the cited plate's sessions at the time of the ticket, in any zone.
pub fn Evidence.paid_anywhere(self) -> List<Payment> {
  in_order(@payments.filter(payment => {
    payment.plate == @citation.plate and excused_by(payment, @city).has(@citation.issued)
  }))
}

// Of the trusted stays on the ticket's visit, returns the last to begin before the ticket, or else
// the first to begin after it.
pub fn Evidence.nearest_stay(self) -> Stay? {
  claim if result is some(stay) { stay.payments.size > 0 }
  claim if result is some(stay) and not @is_covered(:trusted) {
    every payment in stay.payments {
      if stay.began < @citation.issued {
        payment.end < @citation.issued
      } else {
        @citation.issued < payment.start
      }
    }
  }

  trusted = at_least(@matches, :trusted)
  prove if is_paid_for(trusted, @citation.issued, @city) { @is_covered(:trusted) }

  starts = trusted
    .filter(payment => visit_of(payment, @city).has(@citation.issued))
    .map(payment => payment.start)
  nearest = starts.filter(start => start < @citation.issued).max() else starts.min()
  stay_at(trusted, try nearest, @city)
}

// Returns the stay that covers the ticket with near matches that are known to be other cars'.
pub fn Evidence.other_cars_stay(self) -> Stay? {
  stay_at(
    @matches.filter(it => it.fit is :other_cars).map(it => it.payment),
    @citation.issued,
    @city,
  )
}

// Each level of trust takes in the one before it.
pub proof fn levels_nest(evidence: Evidence) {
  spec citation = evidence.citation
  spec payments = evidence.payments
  spec sightings = evidence.whereabouts.sightings
  spec city = evidence.city
  claim if evidence.is_covered(:correct) { evidence.is_covered(:trusted) }
  claim evidence.is_covered(:possible)
    == (evidence.is_covered(:trusted) or is_in_doubt(citation, payments, sightings, city))
  claim if evidence.is_covered(:trusted) {
    not has_only_several_mistakes(citation, payments, sightings, city)
  }

  claim if stayed_too_long(:trusted, citation, payments, sightings, city) {
    stayed_too_long(:possible, citation, payments, sightings, city)
  }

  claim if was_seen_overstaying(:trusted, citation, payments, sightings, city) {
    was_seen_overstaying(:possible, citation, payments, sightings, city)
  }

  prove every payment in payments {
    if is_trusted(payment, citation, sightings, city) {
      is_possible(payment, citation, sightings, city)
    }
  }
}
