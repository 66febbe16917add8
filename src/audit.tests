// Reads back what `list` and `export` say. Times here are milliseconds.
import json
import time
import server/scenarios { HostProcess, checkpoint, run_command, wait }
import ./files { text_of }
import ./scene { incident_folders }

pub data Reading { time: Int, number: Int }
pub data Stretch { start: Int, end: Int }

pub fn Stretch.has(self, at: Int) -> Bool { @start <= at < @end }

pub fn is_in(stretches: [Stretch], at: Int) -> Bool { stretches.any(each => each.has(at)) }

// A stretch only begins or ends at one of these times, so to look at them is to look at every time.
pub fn turning_points(stretches: [Stretch]) -> List<Int> {
  Set.of(stretches.flat_map(each => [each.start, each.end])).keys()
}

pub const severities: [Str; 4] = ["info", "warning", "error", "critical"]

// An incident, as `list --json` gives it.
pub data Listed {
  name: Text,
  is_finished: Bool,
  severity: Text,
  message: Text,
  faults: Int,
  window: Stretch,
  covered: List<Stretch>,
  missing: List<Stretch>,
  pending: List<Stretch>,
}

pub fn Listed.stretches(self) -> List<Stretch> { [@window] + @covered + @missing + @pending }

pub fn now() -> Int { checkpoint().at }
fn ms(node: json.Node) -> Int { node.decode<Moment>().ms() }

fn stretch(node: json.Node) -> Stretch {
  Stretch { start: ms(node.at("start")), end: ms(node.at("end")) }
}

pub fn listed() -> List<Listed> { listed_in("box") }

pub fn listed_in(folder: Str) -> List<Listed> {
  result = run_command("list {folder} --json")
  expect result.exit_code == 0
  result.stdout.lines().map(line => {
    incident = json.parse(line)
    coverage = incident.at("coverage")
    Listed {
      name: incident.at("name").text(),
      is_finished: incident.at("state").text() == "finished",
      severity: incident.at("severity").text(),
      message: incident.at("message").text(),
      faults: incident.at("faults").int(),
      window: stretch(incident.at("window")),
      covered: coverage.at("covered").items().map(span => stretch(span)),
      missing: coverage.at("missing").items().map(span => stretch(span)),
      pending: coverage.at("pending").items().map(span => stretch(span)),
    }
  })
}

// An incident, as `list --deleted --json` gives it.
pub data Deleted {
  name: Text,
  severity: Text,
  message: Text,
  faults: Int,
  window: Stretch,
  time: Int,
}

pub fn Listed.deleted_at(self, time: Int) -> Deleted {
  Deleted {
    name: @name,
    severity: @severity,
    message: @message,
    faults: @faults,
    window: @window,
    time,
  }
}

pub fn deleted() -> List<Deleted> {
  result = run_command("list box --deleted --json")
  expect result.exit_code == 0
  result.stdout.lines().map(line => {
    incident = json.parse(line)
    Deleted {
      name: incident.at("name").text(),
      severity: incident.at("severity").text(),
      message: incident.at("message").text(),
      faults: incident.at("faults").int(),
      window: stretch(incident.at("window")),
      time: ms(incident.at("deleted")),
    }
  })
}

pub fn deleted_names() -> List<Text> { deleted().map(gone => copy gone.name) }

pub fn deleted_text() -> Text {
  result = run_command("list box --deleted")
  expect result.exit_code == 0
  result.stdout
}

pub fn exported(incident: Listed) -> List<Reading> {
  result = run_command("export box {incident.name}")
  expect result.exit_code == 0
  result.stdout.lines().filter_map(line => {
    (stamp, some(number)) = line.cut_text(" r ") else return none
    Reading { time: (try time.parse(stamp)).ms(), number: try number.to_int() }
  })
}

pub fn crash_times() -> List<Int> {
  incident_folders()
    .flat_map(folder => text_of("{folder}/faults.jsonl").lines().map(line => json.parse(line)))
    .filter(fault => fault.at("is_crash").bool())
    .map(fault => ms(fault.at("time")))
    .sorted()
}

// What has to hold of any incident, whatever has been lost.
pub fn check_is_truthful(incident: Listed, sent: [Reading]) {
  parts = incident.covered + incident.missing + incident.pending
  for at in turning_points(incident.stretches()) {
    expect parts.count(part => part.has(at)) == if incident.window.has(at) { 1 } else { 0 }
  }

  if incident.is_finished { expect incident.pending.is_empty() }

  // It has every reading from the times that it calls covered, once and in order, and no strays.
  kept = exported(incident)
  expect kept.all(reading => incident.window.has(reading.time))
  expect kept == sent.filter(reading => is_in(incident.covered, reading.time) or kept.has(reading))
}

// Returns the time that the recorder should give the line. Its end is sent shortly after the rest,
// which wakes the recorder, so that it doesn't arrive while the recorder is busy with the disk.
pub fn send_line(recorder: HostProcess, line: Str) -> Int {
  recorder.type_text(line)
  wait(200ms)
  sent_at = now()
  recorder.type_text("\n")
  wait(800ms)
  sent_at
}
