// The `collect` command, which deals with a folder's incidents one at a time.
import io
import system
import ./copying { Outcome }
import ./faults { Severity }
import ./incidents
import ./original { Deleted, Original }
import ./store { Collection, Store }

// An incident has no severity if its faults can't be read.
data Entry { opened: Moment, severity: Severity? }

// Returns false if any incident failed.
pub fn run(folder: Path, dest_folder: Path, at_least: Severity) -> Bool {
  source = Store.open_source(folder)
  entries = entries_in(source, at_least)
  dest = Collection.open_or_make(dest_folder, source)
  dest.tidy()
  var has_failed = false
  for entry in entries {
    (severity, outcome) = collect_one(source, dest, entry)
    name = incidents.name(entry.opened)
    io.write_stdout("{name}  {severity?.name else "unknown"}  {outcome.name}\n")
    if outcome is :failed { has_failed = true }
  }

  not has_failed
}

// The most severe come first, and of equals the oldest.
fn entries_in(source: Store, at_least: Severity) -> List<Entry> {
  source.incident_folders()
    .filter_map(opened => entry_for(source, opened))
    .filter(entry => (entry.severity else at_least).rank >= at_least.rank)
    .sorted_by(entry => (-(entry.severity?.rank else -1), entry.opened))
}

fn entry_for(source: Store, opened: Moment) -> Entry? {
  // The failure is reported if it comes again at the incident's turn.
  log = source.read_log(opened) catch _ { return Entry { opened, severity: none } }
  Entry { opened, severity: (try log).faults.max_by(fault => fault.severity.rank)?.severity }
}

// Also returns the incident's severity, which a fault may have raised since the run began.
fn collect_one(source: Store, dest: Collection, entry: Entry) -> (Severity?, Outcome) {
  var severity = entry.severity
  outcome: Outcome = {
    original = Original.read(source, entry.opened)
    severity = original.incident.worst.severity
    if original.is_finished { copying.copy_to(dest, original) } else { :waiting }
  } catch e {
    Log.line("incident {incidents.name(entry.opened)} failed: {system.unquoted_line("{e}")}")
    dest.copies.clear_scratch() catch left { Log.line("passed over {left}") }
    :failed
  }

  (severity, outcome)
}
