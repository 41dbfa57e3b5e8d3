// Words a decision as one sentence to the driver.
import ./city { City, ZoneRules }
import ./decision { Decision }
import ./promises { can_be_worded }
import ./records { Citation, Payment, Time }
import ./stays

pub fn sentence(citation: Citation, decision: Decision, city: City) -> Text {
  proved require can_be_worded(decision, citation, city)
  claim never panics

  issued = city.format_clock("%B %-d, %Y at %-I:%M %p", citation.issued)
  offense = if city.offenses.get(citation.offense) is some(known) {
    " for {known.description}"
  } else {
    ""
  }

  verdict = match decision.reason.outcome {
    :cancel => "is canceled"
    :review => "will be reviewed by our staff"
    :uphold => "is upheld"
  }

  why = Letter { citation, decision, city }.explanation()
  "Citation {citation.id}, issued on {issued}{offense}, {verdict} because {why}."
}

// Only a cancellation can give away another driver's plate. Any other sentence is the same whatever
// plates its payments have.
pub proof fn keeps_plates_private(citation: Citation, one: Decision, other: Decision, city: City) {
  require can_be_worded(one, citation, city), can_be_worded(other, citation, city)
  require one.reason.outcome != :cancel, differ_only_in_plates(one, other)
  claim sentence(citation, one, city) == sentence(citation, other, city)

  prove one.payments.map(payment => payment.start) == other.payments.map(payment => payment.start)
  prove one.payments.map(payment => payment.end) == other.payments.map(payment => payment.end)
  prove one.payments.map(payment => payment.zone) == other.payments.map(payment => payment.zone)
  prove if city.zones.get(citation.zone) is some(rules) {
    stays.paid_minutes(one.payments, rules.hours) == stays.paid_minutes(other.payments, rules.hours)
  }

  (first, second) =
    (Letter { citation, decision: one, city }, Letter { citation, decision: other, city })
  prove first.start() == second.start() and first.end() == second.end()
  prove first.period() == second.period()
  prove first.zones_paid() == second.zones_paid()
  prove first.explanation() == second.explanation()
}

spec fn differ_only_in_plates(one: Decision, other: Decision) -> Bool {
  one.reason == other.reason
    and one.payments.size == other.payments.size
    and every i, payment in one.payments {
      payment == Payment { ..other.payments[i], plate: payment.plate }
    }
}

type Letter { citation: read Citation, decision: read Decision, city: read City }

fn Letter.explanation(self) -> Text {
  match @decision.reason {
    :paid => "you paid for zone {@citation.zone} {@period()}{@grace_note()}"
    :mistyped_plate | :neighboring_zone | :forgiven_mistakes =>
      "you paid for parking {@period()}{@grace_note()}, although {@mistakes()}"
    :free_parking => "no payment was required in zone {@citation.zone} at that time"
    :several_mistakes =>
      "a payment {@period()} may be yours, but it differs from the citation in more than one way"
    :disputed_payment =>
      "a payment {@period()} may be yours, but it may also belong to another vehicle"
    :unclear_stay => "the payments {@period()} may be yours, but if they were for one stay, it was over the maximum of {@max_stay()}"
    :may_have_moved => "the vehicle was seen in another zone during the paid stay, "
      + "so we need to check how long it was in zone {@citation.zone}"
    :unknown_offense => "we need to check whether a payment can apply to this offense"
    :unknown_zone => "we need to check the parking rules for that location"
    :unknown_payment_zone =>
      "a payment {@period()} may be yours, but we need to check which zone it was for"
    :no_plate => "it has no license plate that we can compare with our payment records"
    :overstay_in_doubt =>
      "the payment on record, {@period()}, does not show that the time limit had passed"
    :overstay_in_free_time => "parking in zone {@citation.zone} was free at that time, "
      + "so we need to check whether the time limit applied"
    :unrelated_offense => "paying for parking does not excuse this offense"
    :over_max_stay =>
      "zone {@citation.zone} has a maximum stay of {@max_stay()}, which payment cannot extend, "
        + "and the paid stay began at {@clock(@start())}"
    :overstay_stands => "our payment records do not show that the vehicle kept to the time limit"
    :other_zone => "your payment {@period()} was for zone {@zones_paid()}, which is not zone {@citation.zone} or next to it"
    :expired =>
      "the paid time had ended {duration(@citation.issued - @end())} earlier, at {@clock(@end())}"
    :paid_late => "the paid time did not begin until {duration(@start() - @citation.issued)} later, at {@clock(@start())}"
    :other_cars_payment => "we found no payment for plate {@citation.plate.text} at that time, and a payment under a similar plate belongs to another vehicle that was seen parked there"
    :no_payment =>
      "we found no payment for plate {@citation.plate.text} in zone {@citation.zone} at that time"
  }
}

fn Letter.period(self) -> Text {
  period = "from {@clock(@start())} to {@clock(@end())}"
  sessions = @decision.payments.size
  if sessions == 1 { return period }
  paid = stays.paid_minutes(@decision.payments, @zone_rules().hours)
  "{period} ({duration(paid)} of paid time in {sessions} sessions)"
}

fn Letter.grace_note(self) -> Text {
  is_running = @decision.payments.any(payment => payment.start <= @citation.issued <= payment.end)
  if is_running { "" } else { ", and the citation was issued within a grace period" }
}

// Only a cancellation quotes a typed plate, since otherwise it may be someone else's.
fn Letter.mistakes(self) -> Text {
  var plates = Set<Text>(), zones = Set<Text>()
  for payment in @decision.payments {
    if payment.plate != @citation.plate { plates.add(payment.plate.text) }

    // A code that the rules don't list isn't a neighbor, and may stand for the cited zone.
    if payment.zone != @citation.zone and @city.zones.has(payment.zone) { zones.add(payment.zone) }
  }

  var mistakes = List<Text>()
  if not plates.is_empty() {
    mistakes.push("plate {@citation.plate.text} was entered as {plates.keys().join(" and ")}")
  }

  if not zones.is_empty() {
    mistakes.push(
      "neighboring zone {zones.keys().join(" or ")} was chosen instead of zone {@citation.zone}"
    )
  }

  mistakes.join(" and ")
}

fn Letter.zones_paid(self) -> Text {
  Set.of(@decision.payments.map(payment => payment.zone)).keys().join(" or ")
}

fn Letter.start(self) -> Time {
  @decision.payments.map(payment => payment.start).min() else panic("this reason has payments")
}

fn Letter.end(self) -> Time {
  @decision.payments.map(payment => payment.end).max() else panic("this reason has payments")
}

fn Letter.zone_rules(self) -> read ZoneRules {
  @city.zones.get(@citation.zone) else panic("this reason has a known zone")
}

fn Letter.max_stay(self) -> Text {
  duration(@zone_rules().max_stay_minutes else panic("this reason has a maximum stay"))
}

// Leaves out the date if it's the citation's.
fn Letter.clock(self, time: Time) -> Text {
  is_same_day = @city.date_of(time) == @city.date_of(@citation.issued)
  clock = @city.format_clock("%-I:%M %p", time)
  if is_same_day { clock } else { "{clock} on {@city.format("%B %-d, %Y", time)}" }
}

fn duration(minutes: Int) -> Text {
  (hours, rest) =
    ((minutes / 60).with_noun("hour", "hours"), (minutes % 60).with_noun("minute", "minutes"))
  if minutes < 60 { rest } else if minutes % 60 == 0 { hours } else { "{hours} {rest}" }
}
