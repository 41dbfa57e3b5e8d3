// Decides a whole file of citations.
part proofs/batch

import ./city { City }
import ./decision { Decision, forgiveness_changes_nothing_else }
import ./filing {
  PlateGroup, filing_hides_nothing, group_by_plate, payments_under, sightings_under,
}
import ./promises { is_backed, keeps_promises, unforgiven }
import ./records { Citation, Payment, Sighting }
import ./stays { is_in_force }

pub data Ruling { citation: Citation, decision: Decision }

pub fn decide_all(
  citations: [Citation],
  payments: [Payment],
  sightings: [Sighting],
  city: City,
) -> List<Ruling> {
  claim never panics

  // Each citation gets exactly one outcome.
  claim result.map(ruling => ruling.citation) == citations
  claim every ruling in result {
    keeps_promises(ruling.decision, ruling.citation, payments, all_seen(citations, sightings), city)
  }

  // One session never gets two plates out of their tickets.
  claim every one in result {
    every other in result { not is_spent_twice(one, other, city) }
  }

  // A decision rests on just the records under its plate's key.
  claim every ruling in result {
    is_from_own_group(ruling, payments, all_seen(citations, sightings), city)
  }

  all_sightings = citations.map(citation => citation.sighting()) + sightings
  groups = group_by_plate(citations, payments, all_sightings, city)
  rulings = citations.map(citation => Ruling {
    citation,
    decision: groups[city.lookalikes.filing_key(citation.plate)].decide(citation, city),
  })

  proof own_groups_are_enough(rulings, payments, all_seen(citations, sightings), city)
  rulings
}

// Every citation counts as a sighting too.
spec fn all_seen(citations: [Citation], sightings: [Sighting]) -> [Sighting] {
  claim every sighting in sightings { result.has(sighting) }
  claim every citation in citations {
    result.has(Sighting { plate: citation.plate, zone: citation.zone, seen: citation.issued })
  }

  // A sighting that was made up could keep a mistake from being forgiven.
  claim every it in result {
    sightings.has(it) or any citation in citations {
      it == Sighting { plate: citation.plate, zone: citation.zone, seen: citation.issued }
    }
  }

  citations.map(citation => citation.sighting()) + sightings
}

spec fn is_spent_twice(one: Ruling, other: Ruling, city: City) -> Bool {
  one.citation.plate != other.citation.plate and any payment in one.decision.payments {
    excuses(payment, one, city) and excuses(payment, other, city)
  }
}

spec fn excuses(payment: Payment, ruling: Ruling, city: City) -> Bool {
  ruling.decision.reason.outcome == :cancel
    and ruling.decision.payments.has(payment)
    and is_in_force(payment, ruling.citation.issued, city)
}

spec fn is_from_own_group(
  ruling: Ruling,
  payments: [Payment],
  sightings: [Sighting],
  city: City,
) -> Bool {
  Ruling { citation, decision } = ruling
  key = city.lookalikes.filing_key(citation.plate)
  its_payments = payments_under(key, payments, city)
  its_sightings = sightings_under(key, sightings, city)
  if not (PlateGroup(its_payments, its_sightings, city) returns _) { return false }
  group = PlateGroup(its_payments, its_sightings, city)
  group.decide(citation, city) returns _ and group.decide(citation, city) == decision
}

// No payment or sighting without a plate changes any ruling.
pub proof fn ignores_records_without_plates(
  citations: [Citation],
  payments: [Payment],
  sightings: [Sighting],
  city: City,
) {
  spec kept_payments = payments.filter(it => not it.plate.is_missing())
  spec kept_sightings = sightings.filter(it => not it.plate.is_missing())
  claim decide_all(citations, payments, sightings, city)
    == decide_all(citations, kept_payments, kept_sightings, city)

  whole = decide_all(citations, payments, sightings, city)
  kept = decide_all(citations, kept_payments, kept_sightings, city)
  prove every at, citation in citations { whole[at] == kept[at] } by {
    blanks_are_filed_apart(citation, citations, payments, sightings, city)
  }
}

// Without forgive_several_mistakes, a run gives the same rulings, except that each forgiven ticket
// goes to review with the same payments.
pub proof fn forgiveness_changes_no_other_ruling(
  citations: [Citation],
  payments: [Payment],
  sightings: [Sighting],
  city: City,
) {
  spec strict_city = city.without_forgiveness()

  // The condition leaves out only a run with too many sightings for a list to hold.
  spec fits_in_a_list = all_seen(citations, sightings).size <= Size.max_items()
  claim if fits_in_a_list {
    decide_all(citations, payments, sightings, strict_city).map(it => it.decision)
      == decide_all(citations, payments, sightings, city).map(it => unforgiven(it.decision))
  }

  if not fits_in_a_list { return }
  rulings = decide_all(citations, payments, sightings, city)
  strict = decide_all(citations, payments, sightings, strict_city)
  prove every at, citation in citations {
    strict[at].decision == unforgiven(rulings[at].decision)
  } by {
    spec key = city.lookalikes.filing_key(citation.plate)
    spec its_sightings = sightings_under(key, all_seen(citations, sightings), city)
    spec group = PlateGroup(payments_under(key, payments, city), its_sightings, city)
    spec nearby = group.timeline.around(citation.issued, city)
    forgiveness_changes_nothing_else(citation, nearby, group.whereabouts, city)
  }
}
