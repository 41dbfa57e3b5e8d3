// Files payments by time, so that a ticket isn't compared with a whole year's.
import ./city { City }
import ./coverage { Span, are_apart }
import ./records { Payment, Time }
import ./stays { excused_by }

// The stretches are the minutes that any of the payments excuses.
pub type Timeline { payments: List<Payment>, stretches: List<Span> }
  claim are_apart(@stretches)

pub fn Timeline.new(payments: [read Payment], city: City) -> Timeline {
  var sorted: List<Payment> = payments.map(it => copy it)
  sorted.sort_by_int(it => it.start)
  stretches = coverage.join(sorted.map(it => excused_by(it, city)))
  Timeline { payments: sorted, stretches }
}

// Returns the payments that can bear on a ticket at this minute. Those are the sessions of the same
// visit, and all that may join them in a stay.
pub fn Timeline.around(self, minute: Time, city: City) -> [Payment] {
  from self

  (earliest, latest) = (minute - city.same_visit, minute + city.same_visit)
  gap_before = if @stretch_at(earliest) is some(stretch) { stretch.start - 1 } else { earliest }
  gap_after = if @stretch_at(latest) is some(stretch) { stretch.end } else { latest }
  @payments[@count_before(gap_before)..@count_before(gap_after)]
}

fn Timeline.stretch_at(self, minute: Int) -> Span? {
  next = try @stretches.get(@stretches.partition_point(it => it.end <= minute))
  if next.start <= minute { next } else { none }
}

fn Timeline.count_before(self, minute: Int) -> Int {
  @payments.partition_point(it => it.start < minute)
}
