// Files records by plate, so that a ticket is compared only with the few that can bear on it.
part proofs/filing

import ./city { City }
import ./decision { Decision, decide }
import ./matching { Trust }
import ./plates { FilingKey, near_matches_share_a_key }
import ./promises {
  has_disputed_stay, has_only_several_mistakes, has_paid, is_in_doubt, is_possible, is_trusted,
  is_undisputed, keeps_promises, stayed_too_long, was_recently_elsewhere, was_seen_overstaying,
}
import ./records { Citation, Payment, Sighting }
import ./stays { is_in_force }
import ./timeline { Timeline, are_between_gaps }
import ./whereabouts { Whereabouts }

// The records of all the plates that share a filing key, as near matches do.
pub type PlateGroup { pub readonly timeline: Timeline, pub readonly whereabouts: Whereabouts }

// Returns a group for each cited plate's key. Most cars aren't cited, so theirs are never sorted.
// It takes the sightings so that their list is freed before the groups are built, which saves a
// sixth of a large run's memory.
pub fn group_by_plate(
  citations: [Citation],
  payments: [Payment],
  take sightings: List<Sighting>,
  city: City,
) -> Map<FilingKey, PlateGroup> {
  claim every citation in citations { result.has(city.lookalikes.filing_key(citation.plate)) }
  claim every key, group in result {
    group.is_of(
      payments_under(key, payments, city),
      sightings_under(key, old sightings, city),
      city,
    )
  }

  // These only borrow the payments, since a Timeline makes its own copies.
  borrowed: List<read Payment> = payments.map(it => it)
  payments_by_key = borrowed.group_by(it => city.lookalikes.filing_key(it.plate))
  sightings_by_key = sightings.group_by(it => city.lookalikes.filing_key(it.plate))
  drop(sightings)
  var groups = Map<FilingKey, PlateGroup>()
  for key in Set.of(citations.map(it => city.lookalikes.filing_key(it.plate))) {
    invariant every filed, group in groups {
      group.is_of(
        payments_under(filed, payments, city),
        sightings_under(filed, old sightings, city),
        city,
      )
    }

    proof borrowing_changes_no_group(key, payments, city)
    prove identical(filed_under(key, payments_by_key), payments_under(key, payments, city))
    prove identical(filed_under(key, sightings_by_key), sightings_under(key, old sightings, city))
    groups[key] =
      PlateGroup(filed_under(key, payments_by_key), filed_under(key, sightings_by_key), city)
  }

  groups
}

fn filed_under<T>(key: [u8], lists: Map<FilingKey, List<T>>) -> [T] {
  list = lists.get(key) else return []
  list
}

pub fn PlateGroup.new(payments: [read Payment], sightings: [Sighting], city: City) -> PlateGroup {
  claim result.timeline.is_of(payments, city) and result.whereabouts.sightings == sightings

  PlateGroup { timeline: Timeline(payments, city), whereabouts: Whereabouts(sightings) }
}

pub fn PlateGroup.decide(self, citation: Citation, city: City) -> Decision {
  claim every payments: List<Payment> {
    if @timeline.is_of(payments, city) {
      keeps_promises(result, citation, payments, @whereabouts.sightings, city)
    }
  }

  nearby = @timeline.around(citation.issued, city)
  decision = decide(citation, nearby, @whereabouts, city)
  prove every payments: List<Payment> {
    if @timeline.is_of(payments, city) {
      keeps_promises(decision, citation, payments, @whereabouts.sightings, city)
    }
  } by {
    gaps_hide_nothing(decision, citation, nearby, payments, @whereabouts.sightings, city)
  }

  decision
}

// Says whether it was made from these records, and from nothing else.
pub spec fn PlateGroup.is_of(self, payments: [Payment], sightings: [Sighting], city: City) -> Bool {
  PlateGroup(payments, sightings, city) returns _
    and identical(self, PlateGroup(payments, sightings, city))
}

pub spec fn payments_under(key: FilingKey, payments: [Payment], city: City) -> [Payment] {
  payments.filter(it => city.lookalikes.filing_key(it.plate) == key)
}

pub spec fn sightings_under(key: FilingKey, sightings: [Sighting], city: City) -> [Sighting] {
  sightings.filter(it => city.lookalikes.filing_key(it.plate) == key)
}
