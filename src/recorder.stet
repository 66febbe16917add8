// Writes readings to segments, and keeps the folder in step with the catalog.
import system
import ./catalog { Catalog }
import ./faults { Fault, Report }
import ./incidents
import ./segments { Batch, Segment }
import ./spans { Span, resolution }
import ./store { OpenSegment, Run, Store }

// A power cut loses at most about this much of the latest readings.
const sync_interval = 1s

pub data Settings { before: Duration, after: Duration, segment: Duration, silence: Duration }

pub type Recorder {
  store: Store,
  settings: Settings,
  catalog: Catalog,
  saved_run: Run,  // what run.json says
  open: OpenSegment? = none,
  // Faults that are in the catalog and not yet on the disk, by when their incident was opened.
  unsaved: Map<Moment, List<Fault>> = Map(),
  next_checkpoint: Moment = Moment.epoch(),
}

// Picks up where the last run left off, however that ended.
pub fn Recorder.load(take store: Store, settings: Settings) -> Recorder {
  store.tidy()
  for start in store.unsealed() { _ = store.salvage(start) }

  var catalog = Catalog.new()
  for segment in store.ring() { catalog.add_segment(segment) }
  for opened in store.incident_folders() {
    catalog.add_incident(store.read_incident(opened) else continue)
  }

  saved_run = store.last_run()
  Recorder { store, settings, catalog, saved_run }
}

// The last time that earlier runs are known to have been alive.
pub fn Recorder.latest_time(self) -> Moment {
  times =
    @catalog.ring.map(segment => segment.end) + @catalog.incidents.map(incident => incident.latest)
  max(times.max() else @saved_run.settled, @saved_run.settled)
}

// Begins this run, at a time after `latest_time`. If the last one died, that becomes a fault.
pub fn Recorder.start(edit self, now: Moment) {
  died = @latest_time()

  // A run that's killed between saving this fault and saving run.json has already recorded it.
  is_recorded = @catalog.incidents.any(incident => incident.latest_crash == died)
  if @saved_run.is_running and not is_recorded {
    report = Report { severity: :error, message: "unclean stop; the recorder restarted at {now}" }
    @add_fault(Fault { ..@fault_at(died, report), is_crash: true })
  }

  @checkpoint(now)
}

// Takes the readings that have just arrived, which may be none, and does whatever is due.
pub fn Recorder.step(edit self, now: Moment, readings: [u8]) {
  for report in faults.reports_in(readings) { @add_fault(@fault_at(now, report)) }
  if @open is some(open) and @due_end(open, now, not readings.is_empty()) is some(end) {
    @seal(end)
  }

  if not readings.is_empty() { @write(Batch { time: now, readings }) }

  // A fault often comes just before the power fails, so it doesn't wait for the next sync.
  has_faults = not @unsaved.is_empty()
  if edit @open is some(open) and (has_faults or now - open.synced_at >= sync_interval) {
    open.sync(now)
  }

  if has_faults { @secure_incidents() }
  if now >= @next_checkpoint { @checkpoint(now) }
}

pub fn Recorder.stop(edit self, now: Moment) {
  if @open is some(open) { @seal(open.last_reading + resolution) }
  @checkpoint(now, is_running: false)
}

fn Recorder.fault_at(self, time: Moment, report: Report) -> Fault {
  window = Span { start: time - @settings.before, end: time + @settings.after }
  Fault { time, severity: report.severity, message: report.message, window }
}

fn Recorder.add_fault(edit self, fault: Fault) {
  position = @catalog.add_fault(fault)
  @unsaved.get_or_insert(@catalog.incidents[position].opened, []).push(fault)
}

// Returns where the open segment ends, if it's time to seal it. While readings keep coming, each
// segment ends just where the next starts. A silence is left out of both, and so shows as a gap.
fn Recorder.due_end(self, open: OpenSegment, now: Moment, has_readings: Bool) -> Moment? {
  if now - open.last_reading > @settings.silence { return open.last_reading + resolution }
  if has_readings and now - open.start >= @settings.segment { now } else { none }
}

fn Recorder.write(edit self, batch: Batch) {
  if @open is none { @open = @store.begin_segment(batch.time) }
  if edit @open is some(open) { open.add(batch) }
}

fn Recorder.seal(edit self, end: Moment) {
  open = @open.take() else return
  @catalog.add_segment(@store.seal(open, end))
  @next_checkpoint = end
}

// Saves each incident's new faults, and pins the segments that it lacks.
fn Recorder.secure_incidents(edit self) {
  for position in 0..@catalog.incidents.size {
    @save_faults(@catalog.incidents[position].opened)
    @pin(position)
  }
}

fn Recorder.save_faults(edit self, opened: Moment) {
  new_faults = @unsaved.get(opened) else return
  @store.save_faults(opened, new_faults)
  count = system.unquoted_line(new_faults.size.with_noun("fault", "faults"))
  Log.line("recorded {count} in incident {incidents.name(opened)}")
  _ = @unsaved.swap_remove(opened)
}

fn Recorder.pin(edit self, position: Int) {
  lacking = @catalog.unpinned(position)
  if lacking.is_empty() { return }
  @store.pin(@catalog.incidents[position].opened, lacking)
  @catalog.add_pins(position, lacking)
}

// Pins, then records how far the run has got, and only then deletes.
fn Recorder.checkpoint(edit self, now: Moment, is_running: Bool = true) {
  @secure_incidents()
  run = Run { is_running, settled: @open?.start else now }
  if run != @saved_run {
    @store.save_run(run)
    @saved_run = run
  }

  while @catalog.expired_segment(@horizon()) is some(segment) { @discard(segment) }
  @next_checkpoint = now + @settings.segment
}

// No fault to come can reach back past this time. It goes by run.json and not by the clock, because
// a crash may be dated as early as that.
fn Recorder.horizon(self) -> Moment { @saved_run.settled - @settings.before }

fn Recorder.discard(edit self, segment: Segment) {
  proved require @catalog.is_safe_to_discard(segment)

  @store.remove_from_ring(segment)
  @catalog.drop_segment(segment)
}
