// Which times of an incident's window have readings.
import json { Json }
import ./spans { Span, gaps, is_in }

pub data Coverage is Json {
  covered: List<Span>,
  missing: List<Span>,
  pending: List<Span>,  // times that the recorder hasn't settled yet
}

// Divides a window by whether its times are in `present`.
pub fn Coverage.of(window: Span, present: [Span], settled: Moment) -> Coverage {
  claim every time: Moment {
    is_in(result.covered, time) == (window.start <= time < window.end and is_in(present, time))
  }

  claim every time: Moment {
    is_in(result.missing, time)
      == (window.start <= time < window.end and time < settled and not is_in(present, time))
  }

  claim every time: Moment {
    is_in(result.pending, time)
      == (window.start <= time < window.end and time >= settled and not is_in(present, time))
  }

  Coverage {
    covered: gaps(window, gaps(window, present)),
    missing: gaps(Span { ..window, end: min(window.end, settled) }, present),
    pending: gaps(Span { ..window, start: max(window.start, settled) }, present),
  }
}
