// What's remembered of an incident that was deleted for space.
import json { Json }
import ./faults { Severity }
import ./incidents { Incident }
import ./spans { Span }

pub data Deletion {
  opened: Moment,  // the time that names the incident
  time: Moment,    // when it went
  severity: Severity,
  message: Text,
  fault_count: Int,
  window: Span,
}

pub Deletion is Json { is_saved = true }

pub fn Deletion.of(incident: Incident, time: Moment) -> Deletion {
  Deletion {
    opened: incident.opened,
    time,
    severity: incident.worst.severity,
    message: incident.worst.message,
    fault_count: incident.fault_count,
    window: incident.window,
  }
}

pub fn Deletion.line(self) -> Text { "{json.encode(self)}\n" }
