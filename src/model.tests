// A small town, and a slow model of how README.md and NOTES.md say that its tickets are decided.
// It shares only the names of the reasons with the program.
import ./decision { Reason }

// AB12 is one slip from each of the next two, and those are two slips from each other.
pub table Car | plate: Str {
  plain       | "AB12"
  swapped     | "AB21"
  lookalike   | "A812"
  stranger    | "BA12"
  unread      | ""
}

pub type Place = west | middle | east | far | unlisted
pub type Charge = unpaid | overstay | unrelated | unlisted

// Times are drawn in steps of 16 minutes, and nudged, so that they often land on a rule's edge.
pub type Step = Int where 0 <= it <= 24
pub type Nudge = Int where 0 <= it <= 15
pub data When { step: Step, nudge: Nudge }

pub fn When.minute(self) -> Int { 16 * @step + @nudge }

pub data Session { car: Car, place: Place, when: When, length: When }
pub data Seen { car: Car, place: Place, when: When }
pub data Ticket { car: Car, place: Place, when: When, charge: Charge }

pub fn Session.start(self) -> Int { @when.minute() }
pub fn Session.end(self) -> Int { @start() + @length.minute() + 1 }

pub type Listed = Place where it is not :unlisted
pub type Limit = Int where 1 <= it <= 600

// A zone charges at both of these minutes, and at all between them.
pub data Shift { one: When, other: When }

pub fn Shift.first(self) -> Int { min(@one.minute(), @other.minute()) }
pub fn Shift.last(self) -> Int { max(@one.minute(), @other.minute()) }

pub data Town {
  grace_before: Nudge,
  grace_after: Nudge,
  same_visit: u8,
  limits: [Limit?; 4],
  neighbors: List<(Listed, Listed)>,
  has_lookalikes: Bool,
  // A zone with no shifts has no `hours`.
  shifts: [List<Shift>; 4] = [[], [], [], []],
  is_holiday: Bool = false,
  is_forgiving: Bool = false,
}

fn Town.charges(self, place: Place, minute: Int) -> Bool {
  shifts = @shifts[Int(place)]
  shifts.is_empty() or (not @is_holiday and shifts.any(it => it.first() <= minute <= it.last()))
}

// Counts the cited zone's charged minutes, from this one up to the ticket's.
fn Town.used_since(self, start: Int, ticket: Ticket) -> Int {
  var used = 0
  for minute in start..ticket.when.minute() {
    if @charges(ticket.place, minute) { used += 1 }
  }

  used
}

pub data Verdict { reason: Reason, sessions: List<Session> = [] }

// `seen` has to include the cars that were cited.
pub fn Town.verdict(self, ticket: Ticket, sessions: [Session], seen: [Seen]) -> Verdict {
  own = @stay(@usable(:trusted, ticket, sessions, seen), ticket.when.minute())
  if ticket.charge is :unlisted { return Verdict { reason: :unknown_offense, sessions: own } }
  if ticket.charge is :unrelated { return Verdict { reason: :unrelated_offense, sessions: own } }
  if ticket.car is :unread { return Verdict { reason: :no_plate } }
  if ticket.place is :unlisted { return Verdict { reason: :unknown_zone, sessions: own } }
  if not @charges(ticket.place, ticket.when.minute()) {
    return Verdict {
      reason: if ticket.charge is :overstay { :overstay_in_free_time } else { :free_parking },
    }
  }

  var verdict = @if_covered(ticket, sessions, seen) else @if_uncovered(ticket, sessions, seen)
  if verdict.reason is :over_max_stay and @was_recently_elsewhere(ticket, seen) {
    verdict.reason = :may_have_moved
  }

  verdict = if ticket.charge is :unpaid {
    @after_forgiving(verdict, ticket, seen)
  } else {
    Verdict { ..verdict, reason: as_overstay(verdict.reason) }
  }

  is_let_off = verdict.reason is :paid | :mistyped_plate | :neighboring_zone | :forgiven_mistakes
    | :overstay_in_doubt
  if is_let_off and @was_seen_overstaying(:possible, ticket, sessions, seen) {
    whole = @stay(@usable(:possible, ticket, sessions, seen), ticket.when.minute())
    return Verdict { reason: :unclear_stay, sessions: whole }
  }

  verdict
}

fn Town.was_recently_elsewhere(self, ticket: Ticket, seen: [Seen]) -> Bool {
  limit = @limits[Int(ticket.place)] else return false
  seen
    .filter(it => it.car == ticket.car and it.place != ticket.place and it.place is not :unlisted)
    .map(it => it.when.minute())
    .any(then => then < ticket.when.minute() and @used_since(then, ticket) <= limit + @grace_after)
}

fn Town.after_forgiving(self, verdict: Verdict, ticket: Ticket, seen: [Seen]) -> Verdict {
  if not @is_forgiving or verdict.reason is not :several_mistakes { return verdict }
  for session in verdict.sessions {
    if @standing(ticket, session, seen) == :contested { return verdict }
    if @limits[Int(ticket.place)] is some(limit)
        and @used_since(session.start(), ticket) > limit + @grace_after {
      return verdict
    }
  }

  Verdict { ..verdict, reason: :forgiven_mistakes }
}

fn as_overstay(reason: Reason) -> Reason {
  match reason {
    :paid | :mistyped_plate | :neighboring_zone => :overstay_in_doubt
    :expired | :paid_late | :other_zone | :other_cars_payment | :no_payment => :overstay_stands
    else => reason
  }
}

fn Town.if_covered(self, ticket: Ticket, sessions: [Session], seen: [Seen]) -> Verdict? {
  issued = ticket.when.minute()
  covering = sessions
    .filter(session => @excuses(session, issued))
    .filter_map(session => @standing(ticket, session, seen))
  for level in [Level.correct, :trusted, :possible] {
    worst = covering.filter(it => it.level == level).max_by(it => Int(it)) else continue
    stay = @stay(@usable(level, ticket, sessions, seen), issued)
    began = stay.map(session => session.start()).min() else panic("a session covers the ticket")
    is_over = @limits[Int(ticket.place)] is some(limit)
      and @used_since(began, ticket) > limit + @grace_after
    if is_over and level is :trusted and covering.any(it => it.level is :possible) { continue }

    if level is :correct
        and not is_over
        and @was_seen_overstaying(:trusted, ticket, sessions, seen) {
      whole = @stay(@usable(:trusted, ticket, sessions, seen), issued)
      return Verdict { reason: :unclear_stay, sessions: whole }
    }

    is_mixed = Set.of(stay.map(session => (session.car, session.place))).size > 1
    if is_over and is_mixed { return Verdict { reason: :unclear_stay, sessions: stay } }
    is_blamed = is_over and level is not :possible
    return Verdict { reason: if is_blamed { :over_max_stay } else { worst.reason }, sessions: stay }
  }

  none
}

// Walks back from the ticket for as long as the car had a session, and looks for it there.
fn Town.was_seen_overstaying(
  self,
  level: Level,
  ticket: Ticket,
  sessions: [Session],
  seen: [Seen],
) -> Bool {
  limit = @limits[Int(ticket.place)] else return false
  counted = @usable(level, ticket, sessions, seen)
  times =
    seen.filter(it => it.car == ticket.car and it.place == ticket.place).map(it => it.when.minute())
  var minute = ticket.when.minute()
  while counted.any(session => @excuses(session, minute)) {
    if times.has(minute) and @used_since(minute, ticket) > @grace_before + limit + @grace_after {
      return true
    }

    minute -= 1
  }

  false
}

fn Town.if_uncovered(self, ticket: Ticket, sessions: [Session], seen: [Seen]) -> Verdict {
  issued = ticket.when.minute()
  elsewhere = sessions.filter(session => session.car == ticket.car and @excuses(session, issued))
  if not elsewhere.is_empty() { return Verdict { reason: :other_zone, sessions: elsewhere } }

  trusted = @usable(:trusted, ticket, sessions, seen)
  for (reason, direction) in [(Reason.expired, -1), (Reason.paid_late, 1)] {
    for distance in 1..=Int(@same_visit) {
      stay = @stay(trusted, issued + direction * distance)
      if not stay.is_empty() { return Verdict { reason, sessions: stay } }
    }
  }

  others = @stay(sessions.filter(it => @standing(ticket, it, seen) == :another_cars), issued)
  Verdict {
    reason: if others.is_empty() { :no_payment } else { :other_cars_payment },
    sessions: others,
  }
}

type Level = correct | trusted | possible | ruled_out

// If several sessions cover a ticket, the one that's lowest here gives the reason.
table Standing | level: Level | reason: Reason {
  correct      | :correct     | :paid
  wrong_zone   | :trusted     | :neighboring_zone
  wrong_plate  | :trusted     | :mistyped_plate
  wrong_twice  | :possible    | :several_mistakes
  unplaced     | :possible    | :unknown_payment_zone
  contested    | :possible    | :disputed_payment
  another_cars | :ruled_out   | :other_cars_payment
}

fn Town.usable(
  self,
  level: Level,
  ticket: Ticket,
  sessions: [Session],
  seen: [Seen],
) -> List<Session> {
  sessions.filter(
    session => @standing(ticket, session, seen) is some(it) and Int(it.level) <= Int(level)
  )
}

fn Town.standing(self, ticket: Ticket, session: Session, seen: [Seen]) -> Standing? {
  if not @may_be_close(ticket.place, session.place) { return none }
  slips = try plate_slips(ticket.car, session.car, @has_lookalikes)
  is_right_zone = ticket.place == session.place
  is_placed = @is_close(ticket.place, session.place)
  if slips == 0 {
    return if is_right_zone { :correct } else if is_placed { :wrong_zone } else { :unplaced }
  }

  there = seen.filter(it => it.car != ticket.car and @may_be_close(it.place, session.place))
  then = there.filter(it => @excuses(session, it.when.minute(), margin: @same_visit))
  if then.any(it => it.car == session.car and @is_close(it.place, session.place)) {
    return :another_cars
  }

  if there.any(it => it.car == session.car) { return :contested }
  if then.any(it => plate_slips(it.car, session.car, @has_lookalikes) is not none) {
    return :contested
  }

  if not is_placed { return :unplaced }
  if slips == 1 and is_right_zone { :wrong_plate } else { :wrong_twice }
}

table plate_slips(car: Car, typed: Car, has_lookalikes: Bool) -> Int? {
  :plain     | :plain     | _    => 0
  :swapped   | :swapped   | _    => 0
  :lookalike | :lookalike | _    => 0
  :stranger  | :stranger  | _    => 0
  :plain     | :swapped   | _    => 1
  :swapped   | :plain     | _    => 1
  :plain     | :lookalike | true => 1
  :lookalike | :plain     | true => 1
  :swapped   | :lookalike | true => 2
  :lookalike | :swapped   | true => 2
  _          | _          | _    => none
}

fn Town.is_close(self, a: Place, b: Place) -> Bool {
  a == b or @neighbors.any(((x, y)) => (x == a and y == b) or (x == b and y == a))
}

fn Town.may_be_close(self, a: Place, b: Place) -> Bool {
  a is :unlisted or b is :unlisted or @is_close(a, b)
}

fn Town.excuses(self, session: Session, minute: Int, margin: Int = 0) -> Bool {
  session.start() - @grace_before - margin <= minute <= session.end() + @grace_after + margin
}

// Walks out from this minute, one at a time, for as long as they're excused.
fn Town.stay(self, sessions: [Session], minute: Int) -> List<Session> {
  if not sessions.any(session => @excuses(session, minute)) { return [] }
  var first = minute, last = minute
  while sessions.any(session => @excuses(session, first - 1)) { first -= 1 }
  while sessions.any(session => @excuses(session, last + 1)) { last += 1 }
  sessions.filter(session => first <= session.start() <= last)
}
