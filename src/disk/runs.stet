// run.json, which says how far the latest run got.
part of store

pub data Run {
  // This stays true if the recorder dies, which is how the next one finds out.
  is_running: Bool,
  // The recorder was alive at this time, and had sealed and pinned every reading from before it.
  settled: Moment,
  timeline: Timeline? = none,
}

pub Run is Json { is_saved = true }

// What run.json says. Only reading or saving that file gives one, so other modules can't mistake
// how far a run has got for how far the next one would know that it had.
pub type SavedRun { pub readonly run: Run }

fn Store.run_file(self) -> Path { "{@top}/run.json" }

// A bad sector counts as damage, unless `is_strict`.
pub fn Store.last_run(self, is_strict: Bool = false) -> SavedRun {
  SavedRun { run: @read_run(is_strict) }
}

fn Store.read_run(self, is_strict: Bool) -> Run {
  contents = io.read(@run_file()) catch e {
    if e.reason is :missing { return Run { is_running: false, settled: Moment.epoch() } }
    if e.reason is :other and not is_strict { return unknown_run() }
    fail e
  }

  json.decode<Run>(contents) catch _ { unknown_run() }
}

fn unknown_run() -> Run {
  Log.line("run.json is damaged, so the last run counts as a crash")
  Run { is_running: true, settled: Moment.epoch() }
}

pub fn Store.save_run(self, run: Run) -> SavedRun {
  claim if succeeds {
    result.run == run and io.save(@run_file(), json.encode(run), durable: true) returned _
  }

  io.save(@run_file(), json.encode(run))
  SavedRun { run }
}
