// Writes readings to segments, and keeps the folder in step with the catalog.
import ./catalog { Catalog }
import ./segments { Batch, Segment }
import ./spans { resolution }
import ./store { OpenSegment, Store }

// A power cut loses at most about this much of the latest readings.
const sync_interval = 1s

pub data Settings { before: Duration, segment: Duration, silence: Duration }

pub type Recorder {
  store: Store,
  settings: Settings,
  catalog: Catalog,
  open: OpenSegment? = none,
  next_checkpoint: Moment = Moment.epoch(),
}

pub fn Recorder.load(take store: Store, settings: Settings) -> Recorder {
  var catalog = Catalog.new()
  for segment in store.ring() { catalog.add_segment(segment) }
  Recorder { store, settings, catalog }
}

// The time that earlier runs had reached.
pub fn Recorder.latest_time(self) -> Moment {
  @catalog.ring.map(segment => segment.end).max() else Moment.epoch()
}

// Takes the readings that have just arrived, which may be none, and does whatever is due.
pub fn Recorder.step(edit self, now: Moment, readings: [u8]) {
  if @open is some(open) and @due_end(open, now, not readings.is_empty()) is some(end) {
    @seal(end)
  }

  if not readings.is_empty() { @write(Batch { time: now, readings }) }
  if edit @open is some(open) and now - open.synced_at >= sync_interval { open.sync(now) }
  if now >= @next_checkpoint { @checkpoint(now) }
}

pub fn Recorder.stop(edit self, now: Moment) {
  if @open is some(open) { @seal(open.last_reading + resolution) }
  @checkpoint(now)
}

// Returns where the open segment ends, if it's time to seal it. While readings keep coming, each
// segment ends just where the next starts. A silence is left out of both, and so shows as a gap.
fn Recorder.due_end(self, open: OpenSegment, now: Moment, has_readings: Bool) -> Moment? {
  if now - open.last_reading > @settings.silence { return open.last_reading + resolution }
  if has_readings and now - open.start >= @settings.segment { now } else { none }
}

fn Recorder.write(edit self, batch: Batch) {
  if @open is none { @open = @store.begin_segment(batch.time) }
  if edit @open is some(open) { open.add(batch) }
}

fn Recorder.seal(edit self, end: Moment) {
  open = @open.take() else return
  @catalog.add_segment(@store.seal(open, end))
  @next_checkpoint = end
}

fn Recorder.checkpoint(edit self, now: Moment) {
  while @catalog.expired_segment(now - @settings.before) is some(segment) { @discard(segment) }
  @next_checkpoint = now + @settings.segment
}

fn Recorder.discard(edit self, segment: Segment) {
  @store.remove_from_ring(segment)
  @catalog.drop_segment(segment)
}
