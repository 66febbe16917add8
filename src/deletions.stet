// What's remembered of an incident that was deleted for space.
import json { Json }
import ./faults { Severity }
import ./incidents { Incident }
import ./spans { Span }

pub data Deletion {
  opened: Moment,  // the time that names the incident
  time: Moment,    // when it went
  severity: Severity,
  message: Text,
  fault_count: Int,
  window: Span,
}

pub Deletion is Json { is_saved = true }

pub fn Deletion.of(incident: Incident, time: Moment) -> Deletion {
  Deletion {
    opened: incident.opened,
    time,
    severity: incident.worst.severity,
    message: incident.worst.message,
    fault_count: incident.fault_count,
    window: incident.window,
  }
}

pub fn Deletion.line(self) -> Text { "{json.encode(self)}\n" }

pub fn size_of(all: [Deletion]) -> Int { all.sum(deletion => deletion.line().size) }

// Returns how many of the oldest have to go for the rest to fit in `bytes`. The newest never does.
pub fn excess(all: [Deletion], bytes: Int) -> Int {
  var used = 0
  for at, deletion in reverse all {
    used += deletion.line().size
    if used > bytes { return min(at + 1, all.size - 1) }
  }

  0
}

// Returns each incident's last deletion, in order of time, and those of one time in the order
// given. An interrupted run may have recorded one twice, and then the first record stands.
pub fn once_each(all: [Deletion]) -> List<Deletion> {
  var last = Map<Moment, Int>()  // the position in `all`, by when the incident was opened
  for at, deletion in all {
    if last.get(deletion.opened) is some(earlier) and all[earlier].time >= deletion.time {
      continue
    }

    last[deletion.opened] = at
  }

  last.values().sorted_by(at => (all[at].time, at)).map(at => copy all[at])
}
