// What's remembered of an incident that was deleted for space. One that goes for `collect` or by
// hand is said to be removed, and leaves no record.
import json { Json }
import ./faults { Severity }
import ./incidents { Incident }
import ./spans { Span }

pub data Deletion {
  opened: Moment,  // the time that names the incident
  time: Moment,    // when it went
  severity: Severity,
  message: Text,
  fault_count: Int,
  window: Span,
}

pub Deletion is Json { is_saved = true }

pub fn Deletion.of(incident: Incident, time: Moment) -> Deletion {
  Deletion {
    opened: incident.opened,
    time,
    severity: incident.worst.severity,
    message: incident.worst.message,
    fault_count: incident.fault_count,
    window: incident.window,
  }
}

pub fn Deletion.line(self) -> Text { "{json.encode(self)}\n" }

pub fn size_of(all: [Deletion]) -> Int { all.sum(deletion => deletion.line().size) }

// Returns how many of the oldest have to go for the rest to fit in `bytes`. The newest never does.
pub fn excess(all: [Deletion], bytes: Int) -> Int {
  claim result == 0 or 0 < result < all.size

  var used = 0
  for at, deletion in reverse all {
    used += deletion.line().size
    if used > bytes { return min(at + 1, all.size - 1) }
  }

  0
}

// Returns each incident's last deletion, in order of time, and those of one time in the order
// given. An interrupted run may have recorded one twice, and then the first record stands.
pub fn once_each(all: [Deletion]) -> List<Deletion> {
  claim every deletion in result { all.has(deletion) }
  claim every deletion in all { result.any(kept => kept.opened == deletion.opened) }
  claim are_distinct(result)

  in_order = all.sorted_by(deletion => deletion.time)
  due = last_times(in_order)
  var kept = List<Deletion>(), seen = Set<Moment>()
  for at, deletion in in_order {
    invariant every earlier in kept { seen.has(earlier.opened) and all.has(earlier) }
    invariant every opened in seen { kept.any(earlier => earlier.opened == opened) }
    invariant every earlier in in_order[..at] {
      seen.has(earlier.opened) or due.get(earlier.opened) != earlier.time
    }

    if due.get(deletion.opened) != deletion.time or seen.has(deletion.opened) { continue }
    seen.add(deletion.opened)
    kept.push(deletion)
  }

  kept
}

// The time of the last deletion in `all` for each incident, by when that was opened.
fn last_times(all: [Deletion]) -> Map<Moment, Moment> {
  claim every deletion in all { has_time_from(all, result, deletion.opened) }

  var times = Map<Moment, Moment>()
  for deletion in all { times[deletion.opened] = deletion.time }

  times
}

spec fn has_time_from(all: [Deletion], times: Map<Moment, Moment>, opened: Moment) -> Bool {
  any last in all { last.opened == opened and times.get(opened) == last.time }
}

pub spec fn are_distinct(all: [Deletion]) -> Bool {
  every j, later in all {
    every i in 0..j { all[i].opened != later.opened }
  }
}

test "a deletion that's recorded twice keeps its place, and a later one moves it" {
  window = Span { start: Moment.epoch(), end: Moment.epoch() }
  all = [(2, 5, "a"), (1, 5, "b"), (2, 5, "again"), (3, 7, "c"), (4, 6, "d"), (1, 8, "e")].map(
    ((opened, time, message)) => Deletion {
      opened: Moment.from_ms(opened),
      time: Moment.from_ms(time),
      severity: :info,
      message,
      fault_count: 1,
      window,
    }
  )
  expect once_each(all).map(deletion => copy deletion.message) == ["a", "d", "c", "e"]
}
