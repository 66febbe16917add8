// An incident that's being collected, as it stood at one time. The recorder may extend it or delete
// it at any point, and nothing here holds it back.
import error
import io
import ./disk/logs { FaultLog }
import ./disk/source { Source }
import ./disk/store { Mark }
import ./incidents { Incident }
import ./segments { Segment }
import ./snapshot { Snapshot }

// The incident went in any way: deleted for space, collected by another run, or taken by hand.
pub data Gone {}

pub Gone is Shown {
  fn text(self) -> LogLine { "it was deleted before it had all been read" }
}

pub type Original {
  pub readonly source: Source,
  pub readonly incident: Incident,
  pub readonly is_finished: Bool,
  pub readonly log: FaultLog,
  pub readonly segments: List<Segment>,
  unsealed: List<Moment>,  // when each of the ring's unsealed segments began
}

pub fn Original.read(source: Source, opened: Moment) -> Original {
  // One bad read of run.json mustn't make a finished incident pass for a waiting one.
  snapshot = Snapshot.of(source, is_strict: true)
  unsealed = if source is :recorder(store) { store.open_starts() } else { [] }
  log = source.read_log(opened) else fail Gone {}
  var incident = log.incident() else fail error.other("none of its faults can be read")
  pins = source.pins(opened) catch io.Error { reason: :missing, .. } { fail Gone {} }
  for segment in pins { incident.add_pin(segment) }

  // A deletion takes the log first. So if that's still there, the listing left no segment out.
  if not source.shelf().has_incident(opened) { fail Gone {} }
  segments = snapshot.segments_of(incident)
  Original {
    source,
    is_finished: incident.is_over(snapshot.settled),
    incident,
    log,
    segments,
    unsealed,
  }
}

pub fn Original.opened(self) -> Moment { @incident.opened }

// A recorder goes on without an interrupted segment that it can't read, and may pin it at a later
// start. All that's known of its end is that it comes before the next segment.
pub fn Original.awaits_unreadable_segment(self) -> Bool {
  window = @incident.window
  @unsealed.any(start => {
    start < window.end and not @segments.any(next => start < next.start <= window.start)
  })
}

// Returns none if the segment is there and can't be read.
pub fn Original.read_segment(self, segment: Segment) -> List<u8>? {
  contents: List<u8>? = @source.read_segment(@opened(), segment) catch e {
    if e.reason is :missing { fail Gone {} }
    Log.line("passed over {e}")
    none
  }

  if not @source.shelf().has_incident(@opened()) { fail Gone {} }
  contents
}

pub fn Original.mark(self) -> Mark {
  Mark { log_size: @log.contents.size, pin_count: @incident.pins.size }
}
