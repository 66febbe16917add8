// Writes readings to the open segment, and hands sealed segments and faults to the archive.
import error
import io
import ./archive { Archive }
import ./disk/store { Mark, OpenSegment, Run }
import ./faults { Report }
import ./segments { Batch }
import ./spans { resolution }
import ./timeline { Timeline }

// A power cut loses at most about this much of the latest readings.
const sync_interval = 1s

// A segment is sealed early at this size, or at an eighth of the space allowed, so that a flood of
// readings can still be deleted a little at a time.
const max_segment_bytes = 16 << 20

pub data Pace { segment: Duration, silence: Duration } where silence > 0s

pub type Recorder {
  archive: Archive,
  pace: Pace,
  timeline: Timeline,
  open: OpenSegment? = none,
  next_checkpoint: Moment,
  last_dropped: Moment? = none,  // set while readings are being dropped
}

pub fn Recorder.start(take archive: Archive, pace: Pace) -> Recorder {
  timeline = Timeline.start(archive.saved.run.timeline, archive.past())
  now = timeline.now()
  archive.note_restart(now)
  var recorder = Recorder { archive, pace, timeline, next_checkpoint: now }
  recorder.checkpoint(now)
  recorder
}

// Takes the readings and the reports that have just arrived, which may be none, and does whatever
// is due. If there were faults and they've been saved, returns when their incident was opened.
pub fn Recorder.step(edit self, readings: [u8], reports: [Report] = []) -> Moment? {
  now = @timeline.now()
  opened = @archive.add_faults(now, faults.reports_in(readings) + reports)
  @update_segment(now, readings) catch io.Error { reason: :full, .. } { @abandon_segment(now) }
  if now >= @next_checkpoint or @archive.has_unsaved_faults() or @archive.is_behind {
    @checkpoint(now)
  }

  if opened is none or @archive.has_unsaved_faults() { return none }

  // If their incident was removed before they were saved, they're in a new one.
  @archive.incident_at(now) else opened
}

pub fn Recorder.release(edit self, opened: Moment, mark: Mark) -> Bool {
  // One that has been put back first gets the readings that only other incidents still have.
  if @archive.look_for_returned() { @checkpoint(@timeline.now()) }
  @archive.release(opened, mark)
}

pub fn Recorder.stop(edit self) {
  now = @timeline.now()
  if @open is some(open) {
    @seal(open.last_reading + resolution) catch io.Error { reason: :full, .. } {
      @abandon_segment(now)
    }
  }

  @checkpoint(now, is_running: false)
  if @archive.is_behind {
    fail error.other("the disk is full, so the latest work wasn't saved")
  }
}

fn Recorder.update_segment(edit self, now: Moment, readings: [u8]) {
  if @open is some(open) and @due_end(open, now, not readings.is_empty()) is some(end) {
    @seal(end)
  }

  if not readings.is_empty() { @write(Batch { time: now, readings }) }

  // A fault often comes just before the power fails, so it doesn't wait for the next sync.
  is_urgent = @archive.has_unsaved_faults()
  if edit @open is some(open) and (is_urgent or now - open.synced_at >= sync_interval) {
    open.sync(now)
  }
}

// Returns where the open segment ends, if it's time to seal it. While readings keep coming, each
// segment ends just where the next starts. A silence is left out of both, and so shows as a gap.
fn Recorder.due_end(self, open: OpenSegment, now: Moment, has_readings: Bool) -> Moment? {
  // A segment's times include those of all its readings, and no silence.
  claim if result is some(end) and now >= open.last_reading { open.last_reading < end }
  claim if now - open.last_reading > @pace.silence { result == open.last_reading + resolution }

  if now - open.last_reading > @pace.silence { return open.last_reading + resolution }
  if not has_readings or now == open.last_reading { return none }
  is_full = open.size() >= min(max_segment_bytes, @archive.retention.max_bytes / 8)
  if is_full or now - open.start >= @pace.segment { now } else { none }
}

fn Recorder.write(edit self, batch: Batch) {
  // A batch is written or noted as dropped, and nothing is written in the millisecond of a drop.
  claim if succeeds { OpenSegment.add returned _ or @last_dropped == batch.time }
  claim if old @last_dropped == batch.time { OpenSegment.add never called }

  // A segment that began in the millisecond of a dropped batch would claim to cover that batch.
  if @last_dropped == batch.time { return }
  if @archive.is_behind or not @make_room(segments.max_header_bytes + batch.readings.size) {
    return @drop(batch.time)
  }

  if @open is none { @open = @archive.store.begin_segment(batch.time) }
  if edit @open is some(open) { open.add(batch) }
  if @last_dropped.take() is not none { Log.line("recording again at {batch.time}") }
}

fn Recorder.make_room(edit self, added_bytes: Int) -> Bool {
  @archive.make_room(@timeline, @open_size(), @open_size() + added_bytes)
}

fn Recorder.open_size(self) -> Int { @open?.size() else 0 }

// Ends the open segment before a batch that's lost, so that the loss shows as a gap.
fn Recorder.drop(edit self, now: Moment) {
  @note_dropped(now)
  if @open is some(open) {
    @seal(open.last_reading + resolution, is_cut: open.last_reading == now)
  }
}

// After a failed write, only the file can say what it has, just as after a crash.
fn Recorder.abandon_segment(edit self, now: Moment) {
  @note_dropped(now)
  @open = none
  @archive.note_failed_write(@timeline)
  @next_checkpoint = now
}

fn Recorder.note_dropped(edit self, now: Moment) {
  if @last_dropped is none { Log.line("out of space, so readings are dropped from {now}") }
  @last_dropped = now
}

fn Recorder.seal(edit self, end: Moment, is_cut: Bool = false) {
  open = @open.take() else return
  @archive.add_segment(@archive.store.seal(open, end, is_cut))
  @next_checkpoint = Moment.epoch()
}

fn Recorder.checkpoint(edit self, now: Moment, is_running: Bool = true) {
  run = Run { is_running, settled: @open?.start else now, timeline: @timeline }
  @archive.checkpoint(@timeline, run, @open_size())
  _ = @make_room(0)  // Faults are saved whether or not they fit, so they may have passed the limit.
  @next_checkpoint = now + @pace.segment
}
