// Describes the incidents in a folder. It takes no lock, so it works beside a running recorder.
import error
import io
import json { Json }
import printf
import ./coverage { Coverage }
import ./deletion_record
import ./deletions { Deletion }
import ./disk/failures { is_taken_away }
import ./disk/shelf { Link, Shelf }
import ./disk/source { Source }
import ./faults { Fault, Severity }
import ./incidents { Incident }
import ./segments { Batch, Segment }
import ./snapshot { Snapshot }
import ./spans { Span }

type State = waiting | finished

data Summary is Json {
  name: Text,
  state: State,
  severity: Severity,
  message: Text,  // that of the worst fault
  faults: Int,
  window: Span,
  coverage: Coverage,
  clock_offset_ms: Int?,  // how far ahead the system's date was, if it was a second or more out
}

// Reads every segment and passes on its contents, so that the coverage is that of the bytes on the
// disk, and of those that the caller saw. Fails with :missing if the incident goes meanwhile.
fn summarize<E>(
  snapshot: Snapshot,
  incident: Incident,
  visit: fn(Segment, [u8]) fails E,
) -> Summary {
  // Readings that have been taken away are never called missing.
  claim if succeeds {
    every segment in snapshot.segments_of(incident) {
      Source.read_segment(_, incident.opened, segment) returned _
    }
  }

  claim if succeeds {
    after Source.read_segment(_) returned _ { Shelf.has_incident(_, incident.opened) returned true }
  }

  // A deletion takes the log first. So if that's still there, the listing left no segment out.
  snapshot.source.shelf().fail_if_gone(incident.opened)
  var present = List<Span>()
  for segment in snapshot.segments_of(incident) {
    contents = snapshot.source.read_segment(incident.opened, segment) else {
      snapshot.source.shelf().fail_if_gone(incident.opened)
      continue
    }

    visit(segment, contents)
    if segment.verified(contents) is some(span) { present.push(span) }
  }

  snapshot.source.shelf().fail_if_gone(incident.opened)
  Summary {
    name: incidents.name(incident.opened),
    state: if incident.is_over(snapshot.settled) { :finished } else { :waiting },
    severity: incident.worst.severity,
    message: incident.worst.message,
    faults: incident.fault_count,
    window: incident.window,
    coverage: Coverage.of(incident.window, present, snapshot.settled),
    clock_offset_ms: clock_offset(incident.worst)?.ms(),
  }
}

fn clock_offset(fault: Fault) -> Duration? {
  offset = (try fault.system_date) - fault.time
  if offset.abs() >= 1s { offset } else { none }
}

fn Summary.lines(self) -> List<Text> {
  var lines: List<Text> = [headline(@name, @severity, @state.name, @faults, @message)]
  if @clock_offset_ms is some(ms) {
    direction = if ms > 0 { "ahead of" } else { "behind" }
    lines.push("  clock    the system's date was {ms.abs() * 1ms} {direction} these times")
  }

  lines.push(span_line("window", @window))

  parts = @coverage.covered.map(span => (span.start, span_line("covered", span)))
    + @coverage.missing.map(span => (span.start, span_line("missing", span)))
    + @coverage.pending.map(span => (span.start, span_line("pending", span)))
  for (_, line) in parts.sorted_by(part => part.0) { lines.push(line) }
  lines
}

fn headline(name: Str, severity: Severity, state: Str, fault_count: Int, message: Str) -> Text {
  count = fault_count.with_noun("fault", "faults")
  "{name}  {severity.name}  {state}  {count}  {printf.replace_control_chars(message)}"
}

fn span_line(label: Str, span: Span) -> Text {
  "  {label.pad_end(7)}  {span.start} to {span.end}  {span.length()}"
}

pub fn list(top: Path, as_json: Bool) {
  claim before Source.read_incident(_, _) { Snapshot.of returned _ }

  snapshot = Snapshot.of(Source.open(top))
  for opened in snapshot.source.shelf().incident_folders() {
    summary = {
      incident = snapshot.source.read_incident(opened) else continue
      summarize(snapshot, incident, (_, _) => {})
    } catch e {
      match e {
        Link(link) => Log.line("{link}")
        io.Error(failure) => if failure.reason is not :missing { fail failure }
      }

      continue
    }

    Console.print(if as_json { json.encode(summary) } else { summary.lines().join("\n") })
  }
}

data DeletedSummary is Json {
  name: Text,
  severity: Severity,
  message: Text,
  faults: Int,
  window: Span,
  deleted: Moment,
}

fn DeletedSummary.of(deletion: Deletion) -> DeletedSummary {
  DeletedSummary {
    name: incidents.name(deletion.opened),
    severity: deletion.severity,
    message: deletion.message,
    faults: deletion.fault_count,
    window: deletion.window,
    deleted: deletion.time,
  }
}

fn DeletedSummary.line(self) -> Text {
  headline(@name, @severity, "deleted {@deleted}", @faults, @message)
}

pub fn list_deleted(top: Path, as_json: Bool) {
  source = Source.open(top)
  for opened in source.shelf().incident_folders() {
    source.shelf().refuse_link(opened) catch e { Log.line("{e}") }
  }

  for deletion in deletion_record.shown(source) {
    summary = DeletedSummary.of(deletion)
    Console.print(if as_json { json.encode(summary) } else { summary.line() })
  }
}

pub fn export(top: Path, name: Str) {
  claim before Source.read_incident(_, _) { Snapshot.of returned _ }

  snapshot = Snapshot.of(Source.open(top))
  opened = incidents.opened_from_name(name) else fail no_incident(name)
  was_there = snapshot.source.shelf().has_incident(opened)
  removed = error.other("incident {name} was removed during the export")
  print_incident(snapshot, opened) catch e {
    match e {
      Link(_) if was_there => fail removed
      io.Error(failure) if was_there and is_taken_away(failure, during: :rereading) => fail removed
      io.Error { reason: :missing, .. } => fail why_absent(snapshot.source, opened)
      else => fail e
    }
  }
}

// Prints an incident's faults, then the readings in its window, and last what `list` says of it.
fn print_incident(snapshot: Snapshot, opened: Moment) {
  incident = snapshot.source.read_incident(opened) else fail why_absent(snapshot.source, opened)
  io.with_stdout(add => {
    snapshot.source.open_log(opened).each_fault(fault => {
      message = printf.replace_control_chars(fault.message)
      add("# {fault.time} FAULT {fault.severity.name} {message}\n")
    })

    summary = summarize(snapshot, incident, (segment, contents) => {
      _ = segments.read_batches(segment.start, contents, batch => {
        if incident.window.has(batch.time) { add(stamped(batch)) }
      })

      snapshot.source.shelf().refuse_link(opened)  // A slow reader may have kept this waiting.
    })

    for line in summary.lines() { add("# {line}\n") }
  })
}

fn why_absent(source: Source, opened: Moment) -> error.Error {
  name = incidents.name(opened)
  match deletion_record.shown(source).first_where(deletion => deletion.opened == opened) {
    some(deletion) => error.other("incident {name} was deleted for space at {deletion.time}")
    none => no_incident(name)
  }
}

fn no_incident(name: Str) -> error.Error { error.other("there's no incident named {name}") }

// Puts the time in front of each reading.
fn stamped(batch: Batch) -> List<u8> {
  stamp = "{batch.time} "
  var out = List<u8>()
  for reading in (batch.readings.strip_suffix("\n") else batch.readings).split('\n') {
    out.extend(stamp)
    out.extend(reading)
    out.push('\n')
  }

  out
}
