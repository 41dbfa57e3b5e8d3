// Decides a whole file of citations.
import ./city { City }
import ./decision { Decision, decide, forgiveness_changes_nothing_else }
import ./matching { Trust }
import ./plates { near_matches_share_a_key }
import ./promises {
  has_disputed_stay, has_paid, is_backed, is_possible, is_trusted, is_undisputed, keeps_promises,
  stayed_too_long, unforgiven, was_seen_overstaying,
}
import ./records { Citation, Payment, Sighting }
import ./stays { is_in_force, is_paid_for }
import ./timeline { Timeline, are_between_gaps }
import ./whereabouts { Whereabouts }

pub data Ruling { citation: Citation, decision: Decision }

pub fn decide_all(
  citations: [Citation],
  payments: [Payment],
  sightings: [Sighting],
  city: City,
) -> List<Ruling> {
  claim never panics

  // Each citation gets exactly one outcome.
  claim result.map(ruling => ruling.citation) == citations
  claim every ruling in result {
    keeps_promises(ruling.decision, ruling.citation, payments, all_seen(citations, sightings), city)
  }

  // One session never gets two plates out of their tickets.
  claim every one in result {
    every other in result { not is_spent_twice(one, other, city) }
  }

  // A decision rests on just the records under its plate's key.
  claim every ruling in result {
    is_from_own_file(ruling, payments, citations.map(it => it.sighting()) + sightings, city)
  }

  seen = all_seen(citations, sightings)

  // The groups only borrow the payments, since a Timeline makes its own copies.
  borrowed: List<read Payment> = payments.map(it => it)
  payments_by_key = borrowed.group_by(payment => city.lookalikes.filing_key(payment.plate))
  seen_by_key = seen.group_by(sighting => city.lookalikes.filing_key(sighting.plate))
  var rulings = List<Ruling>(), files = Map<List<u8>, File>()
  for at, citation in citations {
    invariant rulings.map(ruling => ruling.citation) == citations[..at]
    invariant every ruling in rulings {
      keeps_promises(ruling.decision, ruling.citation, payments, seen, city)
    }

    invariant every ruling in rulings { is_from_own_file(ruling, payments, seen, city) }
    invariant every filed, file in files {
      File(filed_under(filed, payments_by_key), filed_under(filed, seen_by_key), city) returns _
        and identical(
          file,
          File(filed_under(filed, payments_by_key), filed_under(filed, seen_by_key), city),
        )
    }

    invariant every filed, file in files {
      file.holds(filed_under(filed, payments_by_key), filed_under(filed, seen_by_key), city)
    }

    key = city.lookalikes.filing_key(citation.plate)
    its_payments = filed_under(key, payments_by_key)
    its_sightings = filed_under(key, seen_by_key)
    proof borrowing_changes_no_group(citation, payments, city)
    prove identical(its_payments, payments_for(citation, payments, city))
    prove identical(its_sightings, sightings_for(citation, seen, city))
    file = files.get_or_insert_by(key, () => File(its_payments, its_sightings, city))
    decision = file.decide(citation, city)
    proof filing_hides_nothing(
      decision, citation, its_payments, payments, its_sightings, seen, city,
    )
    rulings.push(Ruling { citation, decision })
  }

  prove every one in rulings {
    every other in rulings { not is_spent_twice(one, other, city) }
  } by {
    prove citations.has(one.citation) and citations.has(other.citation)
    cited_cars_dont_share(one, other, payments, seen, city)
  }

  rulings
}

// The records under one key, which are put in order when a citation first needs them.
type File { timeline: Timeline, seen: Whereabouts }

spec fn File.holds(self, payments: [read Payment], sightings: [Sighting], city: City) -> Bool {
  @timeline.is_of(payments, city) and @seen.sightings == sightings
}

fn File.new(payments: [read Payment], sightings: [Sighting], city: City) -> File {
  claim result.holds(payments, sightings, city)

  File { timeline: Timeline(payments, city), seen: Whereabouts(sightings) }
}

fn File.decide(self, citation: Citation, city: City) -> Decision {
  claim every payments: List<Payment> {
    if @timeline.is_of(payments, city) {
      keeps_promises(result, citation, payments, @seen.sightings, city)
    }
  }

  nearby = @timeline.around(citation.issued, city)
  decision = decide(citation, nearby, @seen, city)
  prove every payments: List<Payment> {
    if @timeline.is_of(payments, city) {
      keeps_promises(decision, citation, payments, @seen.sightings, city)
    }
  } by {
    gaps_hide_nothing(decision, citation, nearby, payments, @seen.sightings, city)
  }

  decision
}

// No payment or sighting without a plate changes any ruling.
pub proof fn ignores_records_without_plates(
  citations: [Citation],
  payments: [Payment],
  sightings: [Sighting],
  city: City,
) {
  spec kept_payments = payments.filter(it => it.plate.text != "")
  spec kept_sightings = sightings.filter(it => it.plate.text != "")
  claim decide_all(citations, payments, sightings, city)
    == decide_all(citations, kept_payments, kept_sightings, city)

  whole = decide_all(citations, payments, sightings, city)
  kept = decide_all(citations, kept_payments, kept_sightings, city)
  spec cited = citations.map(it => it.sighting())
  prove every at, citation in citations { whole[at] == kept[at] } by {
    blanks_are_filed_apart(citation, cited, payments, sightings, city)
  }
}

// Without forgive_several_mistakes, a run gives the same rulings, except that each forgiven ticket
// goes to review with the same payments.
pub proof fn forgiveness_changes_no_other_ruling(
  citations: [Citation],
  payments: [Payment],
  sightings: [Sighting],
  city: City,
) {
  spec strict_city = city.without_forgiveness()

  // The condition leaves out only a run with too many sightings for a list to hold.
  claim if all_seen(citations, sightings) returns _ {
    decide_all(citations, payments, sightings, strict_city).map(it => it.decision)
      == decide_all(citations, payments, sightings, city).map(it => unforgiven(it.decision))
  }

  if not (all_seen(citations, sightings) returns _) { return }
  rulings = decide_all(citations, payments, sightings, city)
  strict = decide_all(citations, payments, sightings, strict_city)
  prove every at, citation in citations {
    strict[at].decision == unforgiven(rulings[at].decision)
  } by {
    spec its_payments = payments_for(citation, payments, city)
    spec its_sightings =
      sightings_for(citation, citations.map(it => it.sighting()) + sightings, city)
    spec file = File(its_payments, its_sightings, city)
    forgiveness_changes_nothing_else(
      citation,
      file.timeline.around(citation.issued, city),
      file.seen,
      city,
    )
  }
}

proof fn blanks_are_filed_apart(
  citation: Citation,
  cited: [Sighting],
  payments: [Payment],
  sightings: [Sighting],
  city: City,
) {
  claim if citation.plate.text != "" {
    payments_for(citation, payments.filter(it => it.plate.text != ""), city)
      == payments_for(citation, payments, city)
  }

  claim if citation.plate.text != "" {
    sightings_for(citation, cited + sightings.filter(it => it.plate.text != ""), city)
      == sightings_for(citation, cited + sightings, city)
  }

  if payments.size > 0 {
    blanks_are_filed_apart(citation, cited, payments[..payments.size - 1], sightings, city)
  }

  if sightings.size > 0 {
    blanks_are_filed_apart(citation, cited, payments, sightings[..sightings.size - 1], city)
  }
}

spec fn is_from_own_file(
  ruling: Ruling,
  payments: [Payment],
  seen: [Sighting],
  city: City,
) -> Bool {
  Ruling { citation, decision } = ruling
  its_payments = payments_for(citation, payments, city)
  its_sightings = sightings_for(citation, seen, city)
  if not (File(its_payments, its_sightings, city) returns _) { return false }
  file = File(its_payments, its_sightings, city)
  file.decide(citation, city) returns _ and file.decide(citation, city) == decision
}

spec fn as_borrowed(payments: [Payment]) -> [read Payment] { payments.map(it => it) }

proof fn borrowing_changes_no_group(citation: Citation, payments: [Payment], city: City) {
  claim as_borrowed(payments_for(citation, payments, city)) == as_borrowed(payments).filter(
    it => city.lookalikes.filing_key(it.plate) == city.lookalikes.filing_key(citation.plate)
  )

  if payments.size > 0 {
    borrowing_changes_no_group(citation, payments[..payments.size - 1], city)
  }
}

// The records that are filed under the cited plate's key.
spec fn payments_for(citation: Citation, payments: [Payment], city: City) -> [Payment] {
  payments.filter(
    it => city.lookalikes.filing_key(it.plate) == city.lookalikes.filing_key(citation.plate)
  )
}

spec fn sightings_for(citation: Citation, sightings: [Sighting], city: City) -> [Sighting] {
  sightings.filter(
    it => city.lookalikes.filing_key(it.plate) == city.lookalikes.filing_key(citation.plate)
  )
}

spec fn is_spent_twice(one: Ruling, other: Ruling, city: City) -> Bool {
  one.citation.plate != other.citation.plate and any payment in one.decision.payments {
    excuses(payment, one, city) and excuses(payment, other, city)
  }
}

spec fn excuses(payment: Payment, ruling: Ruling, city: City) -> Bool {
  ruling.decision.reason.outcome == :cancel
    and ruling.decision.payments.has(payment)
    and is_in_force(payment, ruling.citation.issued, city)
}

fn all_seen(citations: [Citation], sightings: [Sighting]) -> List<Sighting> {
  claim result == citations.map(it => it.sighting()) + sightings
  claim every sighting in sightings { result.has(sighting) }
  claim every citation in citations {
    result.has(Sighting { plate: citation.plate, zone: citation.zone, seen: citation.issued })
  }

  // A sighting that was made up could keep a mistake from being forgiven.
  claim every it in result {
    sightings.has(it) or any citation in citations {
      it == Sighting { plate: citation.plate, zone: citation.zone, seen: citation.issued }
    }
  }

  citations.map(citation => citation.sighting()) + sightings
}

fn filed_under<T>(key: [u8], groups: Map<List<u8>, List<T>>) -> [T] {
  group = groups.get(key) else return []
  group
}

// A decision that's right for the records under the plate's key is right for all the records.
proof fn filing_hides_nothing(
  decision: Decision,
  citation: Citation,
  its_payments: [Payment],
  payments: [Payment],
  its_sightings: [Sighting],
  sightings: [Sighting],
  city: City,
) {
  require every payment: Payment {
    its_payments.has(payment)
      == (payments.has(payment)
        and city.lookalikes.filing_key(payment.plate) == city.lookalikes.filing_key(citation.plate))
  }

  require every sighting: Sighting {
    its_sightings.has(sighting)
      == (sightings.has(sighting)
        and city.lookalikes.filing_key(sighting.plate)
          == city.lookalikes.filing_key(citation.plate))
  }

  require keeps_promises(decision, citation, its_payments, its_sightings, city)
  claim keeps_promises(decision, citation, payments, sightings, city)

  prove every payment in payments {
    if payment.plate == citation.plate
        or city.lookalikes.likeness(citation.plate, payment.plate) is not none {
      its_payments.has(payment)
    }
  } by {
    near_matches_share_a_key(city.lookalikes, citation.plate, payment.plate)
  }

  prove every payment in its_payments {
    every sighting in sightings {
      if sighting.plate == payment.plate
          or city.lookalikes.likeness(sighting.plate, payment.plate) is not none {
        its_sightings.has(sighting)
      }
    }
  }

  prove every payment in its_payments {
    is_trusted(payment, citation, sightings, city)
      == is_trusted(payment, citation, its_sightings, city)
  }

  prove every payment in its_payments {
    is_possible(payment, citation, sightings, city)
      == is_possible(payment, citation, its_sightings, city)
  }

  prove every payment in its_payments {
    is_undisputed(payment, citation, sightings, city)
      == is_undisputed(payment, citation, its_sightings, city)
  }

  prove every trust: Trust {
    every minute: Int {
      has_paid(trust, citation, payments, sightings, minute, city)
        == has_paid(trust, citation, its_payments, its_sightings, minute, city)
    }
  }

  prove was_seen_overstaying(:possible, citation, payments, sightings, city)
    == was_seen_overstaying(:possible, citation, its_payments, its_sightings, city)
}

// No stay crosses a minute that nothing covers, so the payments beyond one can't break a promise.
proof fn gaps_hide_nothing(
  decision: Decision,
  citation: Citation,
  nearby: [Payment],
  payments: [Payment],
  sightings: [Sighting],
  city: City,
) {
  require are_between_gaps(nearby, payments, citation.issued, city)
  require keeps_promises(decision, citation, nearby, sightings, city)
  claim keeps_promises(decision, citation, payments, sightings, city)

  prove every payment in nearby { payments.has(payment) }
  prove every payment in payments {
    if is_in_force(payment, citation.issued, city) { nearby.has(payment) }
  }

  prove every trust: Trust {
    stayed_too_long(trust, citation, payments, sightings, city)
      == stayed_too_long(trust, citation, nearby, sightings, city)
  }

  prove was_seen_overstaying(:possible, citation, payments, sightings, city)
    == was_seen_overstaying(:possible, citation, nearby, sightings, city)
  prove has_disputed_stay(citation, payments, sightings, city)
    == has_disputed_stay(citation, nearby, sightings, city)
}

// Each cited car was seen there, so it would dispute the other's use of a near match.
proof fn cited_cars_dont_share(
  one: Ruling,
  other: Ruling,
  payments: [Payment],
  seen: [Sighting],
  city: City,
) {
  require seen.has(one.citation.sighting()), seen.has(other.citation.sighting())
  require is_backed(one.decision, one.citation, payments, seen, city)
  require is_backed(other.decision, other.citation, payments, seen, city)
  claim not is_spent_twice(one, other, city)
}
