// The `collect` command, which deals with a folder's incidents one at a time.
import io
import system
import ./control
import ./copying { Outcome }
import ./disk/dest { Dest }
import ./disk/source { Source }
import ./faults { Severity }
import ./incidents
import ./original { Gone, Original }

// An incident has no severity if its faults can't be read.
data Entry { opened: Moment, severity: Severity? }

data Result { severity: Severity?, outcome: Outcome, is_removed: Bool = false }

// Returns false if any incident failed.
pub fn run(folder: Path, dest_folder: Path, at_least: Severity, removes: Bool) -> Bool {
  claim if not removes { take_out never called and finish_removals never called }

  (source, _lock) = Source.open_to_collect(folder, will_change: removes)
  entries = entries_in(source, at_least)
  dest = Dest.open_or_make(dest_folder, source)
  dest.copies.tidy()
  if removes { finish_removals(source) }

  var has_failed = false
  for entry in entries {
    result = collect_one(source, dest, entry, removes)
    io.write_stdout(result.line(entry.opened))
    if result.outcome is :failed { has_failed = true }
  }

  not has_failed
}

fn Result.line(self, opened: Moment) -> Text {
  removed = if @is_removed { " removed" } else { "" }
  "{incidents.name(opened)}  {@severity?.name else "unknown"}  {@outcome.name}{removed}\n"
}

// The most severe come first, and of equals the oldest.
fn entries_in(source: Source, at_least: Severity) -> List<Entry> {
  source.shelf()
    .incident_folders()
    .filter_map(opened => entry_for(source, opened))
    .filter(entry => (entry.severity else at_least).rank >= at_least.rank)
    .sorted_by(entry => (-(entry.severity?.rank else -1), entry.opened))
}

fn entry_for(source: Source, opened: Moment) -> Entry? {
  // The failure is reported if it comes again at the incident's turn.
  log = source.read_log(opened) catch _ { return Entry { opened, severity: none } }
  Entry { opened, severity: (try log).incident()?.worst.severity }
}

fn collect_one(source: Source, dest: Dest, entry: Entry, removes: Bool) -> Result {
  // A waiting incident is left alone, and so is its copy.
  claim before copying.copy_to(_, original) { original.is_finished }
  claim before take_out(original) { original.is_finished }

  var severity = entry.severity
  {
    original = Original.read(source, entry.opened)
    severity = original.incident.worst.severity  // A fault may have raised it since the run began.
    if not original.is_finished { return Result { severity, outcome: :waiting } }
    outcome = copying.copy_to(dest, original)
    Result { severity, outcome, is_removed: removes and check_and_remove(dest, original) }
  } catch e {
    Log.line("incident {incidents.name(entry.opened)} failed: {system.unquoted_line("{e}")}")
    dest.copies.clear_scratch() catch left { Log.line("passed over {left}") }
    Result { severity, outcome: :failed }
  }
}

// Returns false if a fault has joined the incident, or it has gone by itself.
fn check_and_remove(dest: Dest, original: Original) -> Bool {
  claim before take_out(taken) { copying.check(dest, taken) returned _ }

  copying.check(dest, original) catch Gone(_) { return false }
  take_out(original)
}

// A recorder may be waiting to start, so this mustn't touch DEST or print.
fn take_out(original: Original) -> Bool {
  (opened, mark) = (original.opened(), original.mark())
  match original.source {
    :recorder(store) => {
      store.while_stopped(() => store.remove_collected(opened, mark))
        else control.request_removal(store.top, opened, mark)
    }
    :collection(copies) => {
      copies.remove_copy(opened)
      true
    }
  }
}

// Clears away what an interrupted removal left. A recorder does that itself when it starts.
fn finish_removals(source: Source) {
  match source {
    :recorder(store) => {
      _ = store.while_stopped(() => store.finish_removals()) catch e { Log.line("passed over {e}") }
    }
    :collection(copies) => copies.tidy()
  }
}
