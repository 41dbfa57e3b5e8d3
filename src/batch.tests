// Generates small, crowded streets, and compares the outcomes with a slow model of the README.
import ./decision { Outcome }
import ./helpers { at, example_city }
import ./letter
import ./plates { Plate }

// AB12 is one slip from each of the next two, and those are two slips from each other.
table Car   | plate: Str {
  plain     | "AB12"
  swapped   | "AB21"
  lookalike | "A812"
  stranger  | "BA12"
}

table Place | zone: Str | limit: Int? {
  west      | "101"     | 120
  middle    | "102"     | 120
  east      | "103"     | 600
  far       | "900"     | none
}

// Times are drawn in steps of 16 minutes, and nudged, so that they often land on a rule's edge.
type Step = Int where 0 <= it <= 24
type Nudge = Int where 0 <= it <= 15

data Session { car: Car, place: Place, step: Step, nudge: Nudge, steps: Step }
data Seen { car: Car, place: Place, step: Step, nudge: Nudge }
data Ticket { car: Car, place: Place, step: Step, nudge: Nudge, is_hydrant: Bool }

fn minute_of(step: Step, nudge: Nudge) -> Int { at("08:00") + 16 * step + nudge }
fn Session.start(self) -> Int { minute_of(@step, @nudge) }
fn Session.end(self) -> Int { @start() + 16 * (@steps + 1) }
fn Session.excuses(self, minute: Int) -> Bool { @start() - 5 <= minute <= @end() + 10 }

table plate_slips(car: Car, typed: Car) -> Int? {
  :plain     | :plain     => 0
  :swapped   | :swapped   => 0
  :lookalike | :lookalike => 0
  :stranger  | :stranger  => 0
  :stranger  | _          => none
  _          | :stranger  => none
  :plain     | _          => 1
  _          | :plain     => 1
  _          | _          => 2
}

fn is_close(a: Place, b: Place) -> Bool {
  a == b or (a is :middle and b is :west | :east) or (b is :middle and a is :west | :east)
}

// Returns 0 for the driver's own payment, 1 for a likely one and 2 for a doubtful one.
fn doubt(ticket: Ticket, session: Session, seen: [Seen]) -> Int? {
  if not is_close(ticket.place, session.place) { return none }
  var mistakes = (try plate_slips(ticket.car, session.car)) + Int(ticket.place != session.place)
  if ticket.car == session.car { return mistakes }
  for other in seen {
    if other.car == ticket.car or not is_close(other.place, session.place) { continue }
    is_then = session.start() - 245 <= minute_of(other.step, other.nudge) <= session.end() + 250
    if other.car == session.car and is_then { return none }
    if other.car == session.car or (is_then and plate_slips(other.car, session.car) is not none) {
      mistakes = 2
    }
  }

  min(mistakes, 2)
}

fn model(ticket: Ticket, sessions: [Session], seen: [Seen]) -> Outcome {
  if ticket.is_hydrant { return :uphold }
  issued = minute_of(ticket.step, ticket.nudge)
  for level in 0..=2 {
    usable = sessions.filter(session => doubt(ticket, session, seen) is some(n) and n <= level)
    if not usable.any(session => session.excuses(issued)) { continue }
    var first = issued, last = issued
    while usable.any(session => session.excuses(first - 1)) { first -= 1 }
    while usable.any(session => session.excuses(last + 1)) { last += 1 }
    if ticket.place.limit is some(limit) and issued > first + 5 + limit + 10 {
      stay = usable.filter(session => first <= session.start() <= last)
      kinds = Set.of(stay.map(session => (session.car, session.place)))
      return if kinds.size == 1 { :uphold } else { :review }
    }

    return if level == 2 { :review } else { :cancel }
  }

  :uphold
}

fn run(tickets: [Ticket], sessions: [Session], seen: [Seen]) -> List<Ruling> {
  citations = tickets.map(ticket => Citation {
    id: "C",
    plate: Plate(ticket.car.plate),
    zone: ticket.place.zone,
    issued: minute_of(ticket.step, ticket.nudge),
    offense: if ticket.is_hydrant { "HYDRANT" } else { "NOPAY" },
  })

  payments = sessions.map(session => Payment {
    id: "P",
    source: :meter,
    plate: Plate(session.car.plate),
    zone: session.place.zone,
    start: session.start(),
    end: session.end(),
  })

  sightings = seen.map(it => Sighting {
    plate: Plate(it.car.plate),
    zone: it.place.zone,
    seen: minute_of(it.step, it.nudge),
  })

  decide_all(citations, payments, sightings, example_city())
}

fn check_street(tickets: [Ticket], sessions: [Session], seen: [Seen]) {
  rulings = run(tickets, sessions, seen)
  everyone =
    seen + tickets.map(it => Seen { car: it.car, place: it.place, step: it.step, nudge: it.nudge })
  expect rulings.map(ruling => ruling.decision.reason.outcome)
    == tickets.map(ticket => model(ticket, sessions, everyone))

  // The order of the records makes no difference.
  expect run(tickets.reversed(), sessions.reversed(), seen.reversed()) == rulings.reversed()

  // One payment never gets two cars out of their tickets.
  var excused_car = Map<Payment, Plate>()
  for ruling in rulings {
    Ruling { citation, decision } = ruling
    if decision.reason.outcome is not :cancel { continue }
    for payment in decision.payments {
      if payment.start - 5 <= citation.issued <= payment.end + 10 {
        expect excused_car.get_or_insert(payment, citation.plate) == citation.plate
      }
    }
  }

  city = example_city()
  for ruling in rulings {
    expect letter.sentence(ruling.citation, ruling.decision, city).ends_with(".")
  }
}

test "a crowded street agrees with the model" (
  tickets: List<Ticket>,
  sessions: List<Session>,
  seen: List<Seen>,
) {
  check_street(tickets, sessions, seen)
}

// With many cars about, nearly every near match is disputed.
test "a quiet street agrees with the model" (
  first: Ticket,
  second: Ticket?,
  sessions: List<Session>,
) {
  check_street(if second is some(other) { [first, other] } else { [first] }, sessions, [])
}
