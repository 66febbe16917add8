// Stretches of time, and the gaps between them.
import json { Json }

// The recorder tells times apart to the millisecond.
pub const resolution = 1ms

// The times from `start` up to, but not including, `end`.
pub data Span is Json { start: Moment, end: Moment }

pub fn Span.has(self, time: Moment) -> Bool { @start <= time < @end }
pub fn Span.is_empty(self) -> Bool { @end <= @start }
pub fn Span.length(self) -> Duration { @end - @start }

pub fn Span.overlaps(self, other: Span) -> Bool {
  claim every time: Moment {
    if @has(time) and other.has(time) { result }
  }

  claim if result {
    @has(max(@start, other.start)) and other.has(max(@start, other.start))
  }

  max(@start, other.start) < min(@end, other.end)
}

// Returns the shortest span that contains both.
pub fn Span.joined(self, other: Span) -> Span {
  Span { start: min(@start, other.start), end: max(@end, other.end) }
}

pub spec fn is_in(spans: [Span], time: Moment) -> Bool {
  any span in spans { span.start <= time < span.end }
}

// Returns the parts of `window` that aren't in any of `present`, in order.
pub fn gaps(window: Span, present: [Span]) -> List<Span> {
  claim every time: Moment {
    is_in(result, time) == (window.has(time) and not is_in(present, time))
  }

  // Each gap is given once and whole.
  claim every gap in result { gap.start < gap.end }
  claim every i in 1..result.size { result[i - 1].end < result[i].start }

  var found = List<Span>(), reached = window.start
  in_order = present.sorted_by(span => span.start)
  for at, span in in_order {
    invariant every time: Moment {
      is_in(found, time) == (window.has(time) and time < reached and not is_in(in_order, time))
    }

    invariant every time: Moment {
      if reached <= time < window.end { not is_in(in_order[..at], time) }
    }

    if not span.overlaps(window) { continue }
    if reached < span.start { found.push(Span { start: reached, end: span.start }) }
    reached = max(reached, span.end)
  }

  if reached < window.end { found.push(Span { start: reached, end: window.end }) }
  found
}
