// Generates small towns and their streets, and compares the decisions with a slow model.
import random
import ./decision { Outcome, Reason }
import ./helpers { at, city_from }
import ./letter
import ./model { Car, Charge, Limit, Listed, Place, Seen, Session, Shift, Ticket, Town, When }
import ./plates { Plate }

// The town keeps UTC, so its morning is 14:00 on a Thursday.
fn clock_of(minute: Int) -> Text { "{14 + minute / 60}:{(minute % 60).zero_pad(2)}" }

fn period_of(shift: Shift) -> Text {
  (from, to) = (clock_of(shift.first()), clock_of(shift.last() + 1))
  "\{\"days\": [\"thu\"], \"from\": \"{from}\", \"to\": \"{to}\"}"
}

// Writes the town's rules file, and reads it as the command does.
fn city_of(town: Town) -> City {
  zones = Place.all[..4].map(place => {
    var settings = List<Text>()
    if town.limits[Int(place)] is some(minutes) { settings.push("\"max_stay_minutes\": {minutes}") }
    periods = town.shifts[Int(place)].map(shift => period_of(shift))
    if not periods.is_empty() { settings.push("\"hours\": [{periods.join(", ")}]") }
    "\"{place.name}\": \{{settings.join(", ")}}"
  })

  neighbors = town.neighbors.map(((a, b)) => "[\"{a.name}\", \"{b.name}\"]")
  offenses = Charge.all[..3].map(
    it => "\"{it.name}\": \{\"kind\": \"{it.name}\", \"description\": \"parking\"}"
  )
  source = """
    \{
      "time_zone": "UTC",
      "grace_before_minutes": {town.grace_before},
      "grace_after_minutes": {town.grace_after},
      "same_visit_minutes": {town.same_visit},
      "forgive_several_mistakes": {town.is_forgiving},
      "lookalikes": [{if town.has_lookalikes { `"8B"` } else { "" }}],
      "holidays": [{if town.is_holiday { `"2027-01-07"` } else { "" }}],
      "zones": \{{zones.join(", ")}},
      "neighbors": [{neighbors.join(", ")}],
      "offenses": \{{offenses.join(", ")}}
    }
    """
  city_from(source)
}

const morning = at("08:00")

fn payment_of(session: Session) -> Payment {
  Payment {
    id: "P",
    source: :meter,
    plate: Plate(session.car.plate),
    zone: session.place.name.upper_ascii(),
    start: morning + session.start(),
    end: morning + session.end(),
  }
}

fn run(tickets: [Ticket], sessions: [Session], seen: [Seen], city: City) -> List<Ruling> {
  citations = tickets.map(ticket => Citation {
    id: "C",
    plate: Plate(ticket.car.plate),
    shown_plate: ticket.car.plate,
    zone: ticket.place.name.upper_ascii(),
    issued: morning + ticket.when.minute(),
    offense: ticket.charge.name.upper_ascii(),
  })

  sightings = seen.map(it => Sighting {
    plate: Plate(it.car.plate),
    zone: it.place.name.upper_ascii(),
    seen: morning + it.when.minute(),
  })

  decide_all(citations, sessions.map(session => payment_of(session)), sightings, city)
}

// README.md's table.
fn outcome_of(reason: Reason) -> Outcome {
  match reason {
    :paid | :mistyped_plate | :neighboring_zone | :forgiven_mistakes | :free_parking => :cancel
    :several_mistakes | :disputed_payment | :unclear_stay | :may_have_moved | :overstay_in_doubt =>
      :review
    :unknown_offense | :unknown_zone | :unknown_payment_zone | :no_plate | :overstay_in_free_time =>
      :review
    :unrelated_offense | :over_max_stay | :other_cars_payment | :overstay_stands => :uphold
    :expired | :paid_late | :other_zone | :no_payment => :uphold
  }
}

// Returns the reasons that came up.
fn check_street(town: Town, tickets: [Ticket], sessions: [Session], seen: [Seen]) -> List<Reason> {
  city = city_of(town)
  rulings = run(tickets, sessions, seen, city)
  everyone = seen + tickets.map(it => Seen { car: it.car, place: it.place, when: it.when })
  expect rulings.size == tickets.size
  for index, ticket in tickets {
    (decision, verdict) = (rulings[index].decision, town.verdict(ticket, sessions, everyone))
    expect (decision.reason, decision.reason.outcome)
      == (verdict.reason, outcome_of(verdict.reason))
    listed = verdict.sessions.map(session => payment_of(session))
    expect decision.payments.group_by(it => it) == listed.group_by(it => it)
    expect decision.payments.map(payment => payment.start).is_sorted()
  }

  // The order of the records makes no difference.
  expect run(tickets.reversed(), sessions.reversed(), seen.reversed(), city) == rulings.reversed()

  // Forgiveness changes only the reason, of a ticket for not paying that had several mistakes.
  if town.is_forgiving {
    strict = run(tickets, sessions, seen, city_of(Town { ..town, is_forgiving: false }))
    for index, ruling in rulings {
      if ruling == strict[index] { continue }
      expect tickets[index].charge is :unpaid and ruling.decision.reason is :forgiven_mistakes
      expect strict[index].decision == Decision { ..ruling.decision, reason: :several_mistakes }
    }
  }

  // One payment never gets two cars out of their tickets.
  var excused_car = Map<Payment, Plate>()
  for ruling in rulings {
    Ruling { citation, decision } = ruling
    if decision.reason.outcome is not :cancel { continue }
    for payment in decision.payments {
      if payment.start - town.grace_before <= citation.issued <= payment.end + town.grace_after {
        expect excused_car.get_or_insert(payment, citation.plate) == citation.plate
      }
    }
  }

  // Only a cancellation's sentence quotes another plate.
  for index, ruling in rulings {
    sentence = letter.sentence(ruling.citation, ruling.decision, city)
    expect sentence.ends_with(".")
    if ruling.decision.reason.outcome is :cancel { continue }
    others = Car.all.filter(car => car != tickets[index].car and car is not :unread)
    expect not others.any(car => sentence.contains(car.plate))
  }

  rulings.map(ruling => ruling.decision.reason)
}

// The settings of example/rules.json.
const example_town = Town {
  grace_before: 5,
  grace_after: 10,
  same_visit: 240,
  limits: [120, 120, 600, none],
  neighbors: [(:west, :middle), (:middle, :east)],
  has_lookalikes: true,
}

fn without_hours(town: Town) -> Town { Town { ..town, shifts: [[], [], [], []] } }

fn forgiving(town: Town) -> Town { Town { ..town, is_forgiving: true } }

test "a crowded street agrees with the model" (
  drawn: Town,
  tickets: List<Ticket>,
  sessions: List<Session>,
  seen: List<Seen>,
) {
  for town in [example_town, forgiving(example_town), drawn, without_hours(drawn)] {
    _ = check_street(town, tickets, sessions, seen)
  }
}

// With many cars about, nearly every near match is disputed.
test "a quiet street agrees with the model" (
  drawn: Town,
  first: Ticket,
  second: Ticket?,
  sessions: List<Session>,
) {
  tickets: List<Ticket> = if second is some(other) { [first, other] } else { [first] }
  for town in [example_town, forgiving(example_town), drawn, without_hours(drawn)] {
    _ = check_street(town, tickets, sessions, [])
  }
}

// Favors the first choices, which are the ones that can match.
fn pick<T: Copy>(edit rng: random.Rng, choices: [T]) -> T {
  choices[min(rng.below(choices.size), rng.below(choices.size))]
}

fn soon(edit rng: random.Rng, steps: Int) -> When {
  When { step: rng.below(steps), nudge: rng.below(16) }
}

fn hurried_town(edit rng: random.Rng) -> Town {
  var limits: [Limit?; 4] = [none; 4]
  for edit limit in limits {
    if rng.below(4) > 0 { limit = 1 + rng.below(20) }
  }

  var shifts: [List<Shift>; 4] = [[], [], [], []]
  for edit posted in shifts {
    posted =
      List.filled_by(rng.below(4), _ => Shift { one: soon(edit rng, 2), other: soon(edit rng, 2) })
  }

  listed: [Listed; 4] = [:west, :middle, :east, :far]
  Town {
    grace_before: rng.below(4),
    grace_after: rng.below(4),
    same_visit: u8(rng.below(8)),
    limits,
    neighbors: List.filled_by(rng.below(5), _ => (pick(edit rng, listed), pick(edit rng, listed))),
    has_lookalikes: rng.below(4) > 0,
    shifts,
    is_holiday: rng.below(10) == 0,
  }
}

// All happens within an hour, so a rule that's off by a minute soon shows.
test "hurried streets agree with the model, and give every reason" {
  var rng = random.new(1), counts = Map<Reason, Int>()
  for _ in 0..5000 {
    tickets = List.filled_by(1 + rng.below(3), _ => Ticket {
      car: pick(edit rng, Car.all),
      place: pick(edit rng, Place.all),
      when: soon(edit rng, 2),
      charge: pick(edit rng, Charge.all),
    })

    sessions = List.filled_by(rng.below(9), _ => Session {
      car: pick(edit rng, Car.all),
      place: pick(edit rng, Place.all),
      when: soon(edit rng, 2),
      length: soon(edit rng, 1),
    })

    seen = List.filled_by(rng.below(3), _ => Seen {
      car: pick(edit rng, Car.all),
      place: pick(edit rng, Place.all),
      when: soon(edit rng, 2),
    })

    drawn = hurried_town(edit rng)
    for town in [drawn, without_hours(drawn), forgiving(drawn), forgiving(without_hours(drawn))] {
      for reason in check_street(town, tickets, sessions, seen) { counts.increment(reason) }
    }
  }

  expect Reason.all.filter(reason => (counts.get(reason) else 0) < 20) == []
}
