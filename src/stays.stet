// A stay is a run of sessions with no minute between them at which a ticket would be fair.
import ./city { City }
import ./coverage { Span, all_minutes }
import ./hours { Hours }
import ./records { Payment, Time }

// The payments are in order of their start, and `began` is the first one's.
pub data Stay { began: Time, excused: Span, payments: List<Payment> }

// Says whether the session was running at this minute, or within a grace period of it.
pub spec fn is_in_force(payment: Payment, minute: Int, city: City) -> Bool {
  payment.start - city.grace_before <= minute <= payment.end + city.grace_after
}

pub spec fn is_paid_for(payments: [Payment], minute: Int, city: City) -> Bool {
  any payment in payments { is_in_force(payment, minute, city) }
}

pub spec fn is_during_visit(payment: Payment, minute: Int, city: City) -> Bool {
  payment.start - minute <= Int(city.grace_before) + city.same_visit
    and minute - payment.end <= Int(city.grace_after) + city.same_visit
}

// Returns the minutes that a session excuses, which include the last minute of its grace period.
pub fn excused_by(payment: Payment, city: City) -> Span {
  Span { start: payment.start - city.grace_before, end: payment.end + city.grace_after + 1 }
}

// Returns the minutes that are close enough to a session to be part of the same visit.
pub fn visit_of(payment: Payment, city: City) -> Span {
  claim every minute: Int { result.has(minute) == is_during_visit(payment, minute, city) }

  excused = excused_by(payment, city)
  Span { start: excused.start - city.same_visit, end: excused.end + city.same_visit }
}

// Returns the stay that these payments make around this minute.
pub fn stay_at(payments: [Payment], minute: Time, city: City) -> Stay? {
  claim (result is not none) == is_paid_for(payments, minute, city)
  claim if result is some(stay) {
    stay.excused.start <= minute < stay.excused.end
      and (every inside in stay.excused.start..stay.excused.end {
        is_paid_for(payments, inside, city)
      })
      and not is_paid_for(payments, stay.excused.start - 1, city)
      and not is_paid_for(payments, stay.excused.end, city)
      and stay.began == stay.excused.start + city.grace_before
  }

  claim if result is some(stay) {
    is_paid_for(stay.payments, minute, city) and every payment in stay.payments {
      payments.has(payment) and stay.excused.has(payment.start)
    }
  }

  excused = try coverage.stretch_at(payments.map(payment => excused_by(payment, city)), minute)
  Stay {
    began: excused.start + city.grace_before,
    excused,
    payments: in_order(payments.filter(payment => excused.has(payment.start))),
  }
}

// The maximum runs from the start of the first session, and is followed by the usual grace period.
// Only charged minutes count toward either.
pub fn Stay.is_over(self, max_stay: u32, minute: Time, hours: Hours, city: City) -> Bool {
  hours.count(@began, minute) > Int(max_stay) + city.grace_after
}

// Says whether all of its sessions are for one plate and zone.
pub fn Stay.is_uniform(self) -> Bool {
  first = @payments.first() else return true
  @payments.all(payment => payment.plate == first.plate and payment.zone == first.zone)
}

// Every field is in the key, so that the order of the input doesn't show in the output.
pub fn in_order(payments: [Payment]) -> List<Payment> {
  payments.sorted_by(
    it => (it.start, it.end, it.id[..], Int(it.source), it.plate.text[..], it.zone[..])
  )
}

pub fn paid_minutes(payments: [Payment], hours: Hours) -> Int {
  claim result == all_minutes().count(minute => {
    hours.is_charged(minute) and any payment in payments { payment.start <= minute < payment.end }
  })

  hours.count_within(payments.map(payment => Span { start: payment.start, end: payment.end }))
}
