// Lemmas for the claims about a whole run.
part of batch

proof fn own_groups_are_enough(
  rulings: [Ruling],
  payments: [Payment],
  sightings: [Sighting],
  city: City,
) {
  // The prover can infer these, but only after a long search.
  require payments.size <= Size.max_items(), sightings.size <= Size.max_items()
  require every ruling in rulings {
    is_from_own_group(ruling, payments, sightings, city)
      and sightings.has(ruling.citation.sighting())
  }

  claim every ruling in rulings {
    keeps_promises(ruling.decision, ruling.citation, payments, sightings, city)
  } by {
    spec key = city.lookalikes.filing_key(ruling.citation.plate)
    filing_hides_nothing(
      ruling.decision,
      ruling.citation,
      payments_under(key, payments, city),
      payments,
      sightings_under(key, sightings, city),
      sightings,
      city,
    )
  }

  claim every one in rulings {
    every other in rulings { not is_spent_twice(one, other, city) }
  } by {
    cited_cars_dont_share(one, other, payments, sightings, city)
  }
}

// Each cited car was seen there, so it would dispute the other's use of a near match.
proof fn cited_cars_dont_share(
  one: Ruling,
  other: Ruling,
  payments: [Payment],
  sightings: [Sighting],
  city: City,
) {
  require sightings.has(one.citation.sighting()), sightings.has(other.citation.sighting())
  require is_backed(one.decision, one.citation, payments, sightings, city)
  require is_backed(other.decision, other.citation, payments, sightings, city)
  claim not is_spent_twice(one, other, city)
}

proof fn blanks_are_filed_apart(
  citation: Citation,
  citations: [Citation],
  payments: [Payment],
  sightings: [Sighting],
  city: City,
) {
  spec key = city.lookalikes.filing_key(citation.plate)
  claim if not citation.plate.is_missing() {
    payments_under(key, payments.filter(it => not it.plate.is_missing()), city)
      == payments_under(key, payments, city)
  }

  claim if not citation.plate.is_missing() {
    sightings_under(
      key,
      all_seen(citations, sightings.filter(it => not it.plate.is_missing())),
      city,
    ) == sightings_under(key, all_seen(citations, sightings), city)
  }

  if payments.size > 0 {
    blanks_are_filed_apart(citation, citations, payments[..payments.size - 1], sightings, city)
  }

  if sightings.size > 0 {
    blanks_are_filed_apart(citation, citations, payments, sightings[..sightings.size - 1], city)
  }
}
