// Files payments by time, so that a ticket isn't compared with a whole year's.
import ./city { City }
import ./coverage { Span, are_apart, covers }
import ./records { Payment, Time }
import ./stays { excused_by, is_paid_for }

// The stretches are the minutes that any of the payments excuses.
pub type Timeline { payments: List<Payment>, stretches: List<Span> }
  claim are_apart(@stretches)
  claim every j in 0..@payments.size {
    every i in 0..j { @payments[i].start <= @payments[j].start }
  }

pub spec fn Timeline.is_of(self, payments: [Payment], city: City) -> Bool {
  (every payment: Payment { @payments.has(payment) == payments.has(payment) })
    and every minute: Int {
      covers(@stretches, minute) == is_paid_for(payments, minute, city)
    }
}

// Says whether the nearby payments are just those between two gaps, one on each side of this
// minute.
pub spec fn are_between_gaps(
  nearby: [Payment],
  payments: [Payment],
  minute: Int,
  city: City,
) -> Bool {
  any from: Int {
    any to: Int {
      from <= minute <= to
        and not is_paid_for(payments, from, city)
        and not is_paid_for(payments, to, city)
        and every payment: Payment {
          nearby.has(payment) == (payments.has(payment) and from <= payment.start < to)
        }
    }
  }
}

pub fn Timeline.new(payments: [read Payment], city: City) -> Timeline {
  claim result.is_of(payments, city)

  var sorted: List<Payment> = payments.map(it => copy it)
  sorted.sort_by_int(it => it.start)
  stretches = coverage.join(sorted.map(it => excused_by(it, city)))
  Timeline { payments: sorted, stretches }
}

// Returns the payments that can bear on a ticket at this minute. Those are the sessions of the same
// visit, and all that may join them in a stay.
pub fn Timeline.around(self, minute: Time, city: City) -> [Payment] {
  from self
  claim every payments: List<Payment> {
    if @is_of(payments, city) { are_between_gaps(result, payments, minute, city) }
  }

  (earliest, latest) = (minute - city.same_visit, minute + city.same_visit)
  gap_before = if @stretch_at(earliest) is some(stretch) { stretch.start - 1 } else { earliest }
  gap_after = if @stretch_at(latest) is some(stretch) { stretch.end } else { latest }
  @payments[@count_before(gap_before)..@count_before(gap_after)]
}

fn Timeline.stretch_at(self, minute: Int) -> Span? {
  claim (result is not none) == covers(@stretches, minute)
  claim if result is some(stretch) {
    stretch.has(minute)
      and not covers(@stretches, stretch.start - 1)
      and not covers(@stretches, stretch.end)
  }

  next = try @stretches.get(@stretches.partition_point(it => it.end <= minute))
  if next.start <= minute { next } else { none }
}

fn Timeline.count_before(self, minute: Int) -> Int {
  claim 0 <= result <= @payments.size
  claim every at, payment in @payments { (at < result) == (payment.start < minute) }

  @payments.partition_point(it => it.start < minute)
}
