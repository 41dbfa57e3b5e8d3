// Decides one citation.
import ./city { City, OffenseKind, ZoneRules }
import ./records { Citation, Payment }
import ./stays { is_in_force, stay_at }

pub type Outcome = cancel | review | uphold

pub table Reason    | outcome: Outcome {
  paid              | :cancel
  unknown_offense   | :review
  unknown_zone      | :review
  no_plate          | :review
  overstay_in_doubt | :review
  unrelated_offense | :uphold
  over_max_stay     | :uphold
  overstay_stands   | :uphold
  no_payment        | :uphold
}

// The payments are those that bear on the reason, in order of their start.
pub data Decision { reason: Reason, payments: List<Payment> = [] }

pub fn decide(citation: Citation, payments: [Payment], city: City) -> Decision {
  // Payment never excuses another offense.
  claim if is_for(citation, :unrelated, city) { result.reason.outcome == :uphold }
  claim if result.reason.outcome == :cancel { is_for(citation, :unpaid, city) }

  // A driver who paid correctly has the ticket canceled, exactly if the stay was short enough.
  claim if is_for(citation, :unpaid, city)
      and city.zones.get(citation.zone) is some(rules)
      and has_paid(citation, payments, citation.issued, city) {
    result.reason.outcome
      == if has_overstayed(citation, payments, rules, city) { :uphold } else { :cancel }
  }

  // Nothing is canceled without a payment for that time and place.
  claim if result.reason.outcome == :cancel { has_paid(citation, payments, citation.issued, city) }

  offense = city.offenses.get(citation.offense)
    else return without_weighing(:unknown_offense, citation, payments, city)
  if offense.kind is :unrelated {
    return without_weighing(:unrelated_offense, citation, payments, city)
  }

  if citation.plate.is_missing() { return Decision { reason: :no_plate } }
  rules = city.zones.get(citation.zone)
    else return without_weighing(:unknown_zone, citation, payments, city)
  weighed = weigh(citation, payments, rules, city)
  match offense.kind {
    :unpaid => weighed
    else => Decision { reason: for_overstay(weighed.reason), payments: weighed.payments }
  }
}

// The payments can't decide this citation, but whoever reads it will want to see the driver's own.
fn without_weighing(
  reason: Reason,
  citation: Citation,
  payments: [Payment],
  city: City,
) -> Decision {
  stay = stay_at(own_payments(citation, payments), citation.issued, city)
    else return Decision { reason }
  Decision { reason, payments: stay.payments }
}

fn weigh(citation: Citation, payments: [Payment], rules: ZoneRules, city: City) -> Decision {
  stay = stay_at(own_payments(citation, payments), citation.issued, city)
    else return Decision { reason: :no_payment }
  is_over = rules.max_stay_minutes is some(limit) and stay.is_over(limit, citation.issued, city)
  Decision { reason: if is_over { :over_max_stay } else { :paid }, payments: stay.payments }
}

fn own_payments(citation: Citation, payments: [Payment]) -> List<Payment> {
  payments.filter(payment => {
    payment.plate == citation.plate
      and not payment.plate.is_missing()
      and payment.zone == citation.zone
  })
}

// Payments can't show when a car arrived, so they can only cast doubt on a ticket for overstaying.
fn for_overstay(reason: Reason) -> Reason {
  match reason.outcome {
    :cancel => :overstay_in_doubt
    :review => reason
    :uphold => if reason is :over_max_stay { reason } else { :overstay_stands }
  }
}

spec fn is_for(citation: Citation, kind: OffenseKind, city: City) -> Bool {
  city.offenses.get(citation.offense) is some(offense) and offense.kind == kind
}

// Says whether this minute was paid for under the cited plate, in the cited zone.
spec fn has_paid(citation: Citation, payments: [Payment], minute: Int, city: City) -> Bool {
  citation.plate.text.size > 0 and any payment in payments {
    payment.plate == citation.plate
      and payment.zone == citation.zone
      and is_in_force(payment, minute, city)
  }
}

// Says whether the car's sessions ran without a break for longer than the limit and both graces.
spec fn has_overstayed(
  citation: Citation,
  payments: [Payment],
  rules: ZoneRules,
  city: City,
) -> Bool {
  limit = rules.max_stay_minutes else return false
  allowed = Int(city.grace_before) + Int(limit) + Int(city.grace_after)
  every minute in citation.issued - allowed - 1..=citation.issued {
    has_paid(citation, payments, minute, city)
  }
}
