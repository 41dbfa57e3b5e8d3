// Stretches of time, in whole minutes, and how they join into continuous coverage.

// Minutes since 1970, in UTC. The range has room for any date, with any grace period added.
pub const minute_limit = 1 << 40
pub type Minute = Int where -minute_limit <= it <= minute_limit

// Runs from `start` up to, but not including, `end`.
pub data Span { start: Minute, end: Minute } where start < end

pub fn Span.has(self, minute: Int) -> Bool { @start <= minute < @end }

pub spec fn covers(spans: [Span], minute: Int) -> Bool {
  any span in spans { span.start <= minute < span.end }
}

pub spec fn are_apart(spans: [Span]) -> Bool {
  every j in 0..spans.size {
    every i in 0..j { spans[i].end < spans[j].start }
  }
}

// Joins the spans that overlap or touch, and returns the results in order.
pub fn join(spans: [Span]) -> List<Span> {
  claim every minute: Int { covers(result, minute) == covers(spans, minute) }
  claim are_apart(result)

  sorted = spans.sorted_by(span => span.start)
  var joined = List<Span>()
  for at, span in sorted {
    invariant every minute: Int { covers(joined, minute) == covers(sorted[..at], minute) }
    invariant every done in joined {
      every i in at..sorted.size { done.start <= sorted[i].start }
    }

    if joined.last() is some(last) and span.start <= last.end {
      joined[joined.size - 1] = Span { start: last.start, end: max(last.end, span.end) }
    } else {
      joined.push(span)
    }
  }

  joined
}

// Returns the whole unbroken stretch of coverage that includes this minute.
pub fn stretch_at(spans: [Span], minute: Minute) -> Span? {
  claim (result is not none) == covers(spans, minute)
  claim if result is some(stretch) {
    stretch.start <= minute < stretch.end
      and (every inside in stretch.start..stretch.end { covers(spans, inside) })
      and not covers(spans, stretch.start - 1)
      and not covers(spans, stretch.end)
  }

  join(spans).first_where(stretch => stretch.has(minute))
}

pub spec fn all_minutes() -> [Int] { range_list(-minute_limit, minute_limit) }
