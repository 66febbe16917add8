// Describes the incidents in a folder. It takes no lock, so it works beside a running recorder.
import json { Json }
import printf
import ./coverage { Coverage }
import ./faults { Severity }
import ./incidents { Incident }
import ./segments { Segment }
import ./spans { Span }
import ./store { Store }

type State = waiting | finished

data Summary is Json {
  name: Text,
  state: State,
  severity: Severity,
  message: Text,  // that of the worst fault
  faults: Int,
  window: Span,
  coverage: Coverage,
}

// How far the recorder had got when this command began. A segment is pinned before run.json passes
// it, and before it leaves the ring. So if those two are read first, and the pins afterward, no
// segment can slip by and be reported as missing.
type Snapshot { store: Store, settled: Moment, ring: List<Segment> }

fn Snapshot.of(top: Path) -> Snapshot {
  store = Store.at(top)
  settled = store.last_run().settled
  ring = store.ring()
  Snapshot { store, settled, ring }
}

// The ring counts too, since the recorder may have died before it could pin.
fn Snapshot.segments_of(self, incident: Incident) -> List<Segment> {
  all = incident.pins.keys() + @ring.filter(segment => incident.lacks(segment))
  all.sorted_by(segment => segment.start)
}

// Reads every segment, so that the coverage is that of the bytes on the disk.
fn Snapshot.summary(self, incident: Incident) -> Summary {
  present = @segments_of(incident)
    .filter_map(segment => segment.verified(try @store.read_segment(incident.opened, segment)))
  Summary {
    name: incidents.name(incident.opened),
    state: if incident.is_over(@settled) { :finished } else { :waiting },
    severity: incident.worst.severity,
    message: incident.worst.message,
    faults: incident.fault_count,
    window: incident.window,
    coverage: Coverage.of(incident.window, present, @settled),
  }
}

fn Summary.lines(self) -> List<Text> {
  count = @faults.with_noun("fault", "faults")
  message = printf.replace_control_chars(@message)
  var lines: List<Text> = ["{@name}  {@severity.name}  {@state.name}  {count}  {message}"]
  lines.push(span_line("window", @window))

  parts = @coverage.covered.map(span => (span.start, span_line("covered", span)))
    + @coverage.missing.map(span => (span.start, span_line("missing", span)))
    + @coverage.pending.map(span => (span.start, span_line("pending", span)))
  for (_, line) in parts.sorted_by(part => part.0) { lines.push(line) }
  lines
}

fn span_line(label: Str, span: Span) -> Text {
  "  {label.pad_end(7)}  {span.start} to {span.end}  {span.length()}"
}

pub fn list(top: Path, as_json: Bool) {
  snapshot = Snapshot.of(top)
  for opened in snapshot.store.incident_folders() {
    summary = snapshot.summary(snapshot.store.read_incident(opened) else continue)

    // It may have been deleted while its segments were being read.
    if not snapshot.store.has_incident(opened) { continue }
    Console.print(if as_json { json.encode(summary) } else { summary.lines().join("\n") })
  }
}
