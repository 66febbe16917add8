// The sealed segments and the incidents. This keeps the folder in step with the catalog.
part room, stock

import io
import system
import ./allowance { Allowance }
import ./catalog { Catalog }
import ./deletion_record { DeletionRecord }
import ./deletions { Deletion }
import ./disk/failures { is_taken_away }
import ./disk/shelf { Link, Occupant, Shelf }
import ./disk/source { Source }
import ./disk/store { Mark, Run, SavedRun, Store }
import ./faults { Fault, Report }
import ./incidents
import ./segments { Segment }
import ./spans { Span, resolution }
import ./timeline { Past, Timeline }
import ./usage { SavedLog, on_disk }

// If files go missing this often during one save, then it's more than an unlucky removal.
const max_removals = 10

pub data Retention {
  before: Duration,
  after: Duration,
  longest: Duration,
  max_bytes: Int,
  min_bytes: Int? = none,
}

pub type Archive {
  pub readonly store: Store,
  pub readonly retention: Retention,
  catalog: Catalog,
  stock: Stock = Stock {},
  deletion_record: DeletionRecord,
  pub readonly saved: SavedRun,
  // Every reading from before this time is in a sealed segment.
  settled: Moment,
  stranded: List<Segment>,  // interrupted segments, which the next checkpoint seals
  // Faults that are in the catalog and not yet on the disk, by when their incident was opened.
  unsaved: Map<Moment, List<Fault>> = Map(),
  // Whether the disk was too full for the last checkpoint.
  pub readonly is_behind: Bool = false,
  allowance: Allowance = Allowance.new(),
}

// Picks up where the last run left off, however that ended.
pub fn Archive.load(take store: Store, retention: Retention) -> Archive {
  claim if succeeds { Store.tidy returned _ and result.retention == retention }

  store.tidy()
  var catalog = Catalog.new()
  for segment in store.ring() { catalog.add_segment(segment) }
  saved = store.last_run()
  stranded = store.find_stranded()
  var archive = Archive {
    store,
    retention,
    catalog,
    deletion_record: DeletionRecord.load(store, retention.max_bytes),
    saved,
    settled: saved.run.settled,
    stranded,
  }

  _ = archive.read_into_catalog(store.shelf.survey(store.shelf.incident_folders()))
  archive.refill_ring()
  archive
}

// The last time that a recorder is known to have been alive.
fn Archive.latest_time(self) -> Moment {
  var latest = @saved.run.settled
  for segment in @catalog.ring + @stranded { latest = max(latest, segment.end) }
  for incident in @catalog.incidents { latest = max(latest, incident.latest) }
  latest
}

pub fn Archive.past(self) -> Past {
  alive = @latest_time()
  var end = alive + @retention.after  // A crash's window would end here.
  for incident in @catalog.incidents { end = max(end, incident.window.end) }
  Past {
    alive,
    last_deletion: @deletion_record.latest_time(),
    in_reach_until: end + @retention.before,
  }
}

// If the last run died, that becomes a fault.
pub fn Archive.note_restart(edit self, now: Moment) {
  // A clean stop becomes no fault, and a crash no more than one.
  claim if not (old @saved).run.is_running { Archive.add_fault never called }
  claim Archive.add_fault.calls.size <= 1

  // The crash isn't dated so early that cleanup could have taken some of its window.
  claim before Archive.add_fault(_, fault) {
    fault.time >= (old @saved).run.settled
      and fault.window.start == fault.time - (old @retention).before
  }

  died = @latest_time()

  // A run that's killed between saving this fault and saving run.json has already recorded it.
  is_recorded = @catalog.incidents.any(incident => incident.latest_crash == died)
  if @saved.run.is_running and not is_recorded {
    report = Report { severity: :error, message: "unclean stop; the recorder restarted at {now}" }

    // An incident can come and go without run.json moving on from its time.
    taken = @store.shelf.times_in_names().filter(opened => not @catalog.usage.has_log(opened))
    time = @deletion_record.unused_time(died, taken)
    _ = @add_fault(Fault { ..@fault_at(time, report), is_crash: true })
  }
}

// The faults protect their segments at once, and are saved at the next checkpoint. They all have
// the same window, and so the same incident. Returns when that was opened.
pub fn Archive.add_faults(edit self, now: Moment, reports: [Report]) -> Moment? {
  if reports.is_empty() { return none }
  system_date = Clock.now()
  @take_stock()
  var opened: Moment? = none
  for report in reports {
    opened = @add_fault(Fault { ..@fault_at(now, report), system_date })
  }

  opened
}

fn Archive.fault_at(self, time: Moment, report: Report) -> Fault {
  // Cleanup has left all of the window, even if the fault is the earliest that could still come.
  claim every segment: Segment {
    if time >= @saved.run.settled and @is_out_of_reach(segment) {
      segment.end <= result.window.start
    }
  }

  window = Span { start: time - @retention.before, end: time + @retention.after }
  Fault { time, severity: report.severity, message: report.message, window }
}

fn Archive.add_fault(edit self, fault: Fault) -> Moment {
  // No incident takes a fault from --longest or more after its first, so each comes to an end.
  claim if @retention.longest > 0s {
    result <= fault.time and fault.time - result < @retention.longest
  }

  position = @catalog.add_fault(fault, @retention.longest)
  opened = @catalog.incidents[position].opened
  @unsaved.get_or_insert(opened, []).push(fault)
  opened
}

// Removes an incident that has been collected. Returns false if a fault has joined it since it had
// this mark, even one that's still held, or if it has gone.
pub fn Archive.release(edit self, opened: Moment, mark: Mark) -> Bool {
  claim if (old @unsaved).has(opened) { Store.remove_incident never called }
  claim before Store.remove_incident(_, removed) { removed == opened }

  if @unsaved.has(opened) or not @store.remove_collected(opened, mark) { return false }
  Log.line("removed incident {incidents.name(opened)}, which has been collected")
  @take_stock()
  true
}

// Returns when the newest incident that could have a fault from this time was opened.
pub fn Archive.incident_at(self, time: Moment) -> Moment? {
  @catalog.incidents.last_where(
    incident => incident.opened <= time and incident.window.has(time)
  )?.opened
}

pub fn Archive.has_unsaved_faults(self) -> Bool { not @unsaved.is_empty() }

pub fn Archive.add_segment(edit self, segment: Segment) { @catalog.add_segment(segment) }

// Saves the faults and pins their segments, then records how far the run has got, and only then
// deletes.
pub fn Archive.checkpoint(edit self, clock: Timeline, run: Run, open_size: Int) {
  // Unless the disk is full, the ring is left with nothing older than --before.
  claim if succeeds and not @is_behind {
    @saved.run == run and every segment in @catalog.ring { not @is_out_of_reach(segment) }
  }

  // Nothing is cleaned up before a fresh look for incidents that have been put back.
  claim before Archive.expire(_) { Shelf.incident_folders returned _ }

  @settled = run.settled
  @update_deletion_record()
  @take_stock()
  loop {
    @is_behind = not @save_or_give_up(clock, run, open_size)

    // One may have been put back while that waited for the disk.
    if @catalog.expired_segment(@horizon()) is none or not @look_for_returned() { break }
  }

  while @catalog.expired_segment(@horizon()) is some(segment) { @expire(segment) }
}

// The record's size is counted here, so that a deletion never raises the count.
fn Archive.update_deletion_record(edit self) {
  @deletion_record.catch_up(@store)
  @catalog.set_deletion_record_bytes(@deletion_record.counted_bytes())
}

// Returns false if the disk is still full when nothing is left to delete.
fn Archive.save_or_give_up(edit self, clock: Timeline, run: Run, open_size: Int) -> Bool {
  claim before Archive.delete_victim(_) { Archive.save failed io.Error { reason: :full, .. } }
  claim before Archive.delete_for_space(archive, _, _) { not archive.is_within_min_size(open_size) }
  claim before Catalog.victim(_) { has_looked_again() }
  claim if succeeds and result { @saved.run == run and @catalog.is_all_pinned() }

  var removals = 0
  loop {
    @save(run) catch e {
      if e.reason is :full {
        if @look_for_returned() or @delete_victim(clock, open_size) is not none { continue }
        return false
      }

      // An engineer may take an incident away at any point in the save.
      if not is_taken_away(e, during: :saving) or removals == max_removals { fail e }
      removals += 1
      @take_stock()
      continue
    }

    return true
  }
}

// If this fails partway, the next call carries on from there.
fn Archive.save(edit self, run: Run) {
  claim if succeeds { @saved.run == run and @catalog.is_all_pinned() }

  while @stranded.first() is some(segment) {
    @store.seal_stranded(segment)
    @catalog.add_segment(segment)
    _ = @stranded.remove(0)
  }

  for position in 0..@catalog.incidents.size {
    // The incidents so far are owed nothing, which is what `save_run` asks of them all.
    invariant every done in 0..position {
      @catalog.has_all_pins(done) and not @unsaved.has(@catalog.incidents[done].opened)
    }

    @save_faults(@catalog.incidents[position].opened)
    @pin(position)
  }

  @save_run(run)
}

// The next run and `list` take it that all is done up to the time in run.json. So that's saved only
// once every interrupted segment is sealed, every fault is saved and every pin is made.
fn Archive.save_run(edit self, run: Run) {
  proved require @stranded.is_empty() and @catalog.is_all_pinned()
  proved require every incident in @catalog.incidents { not @unsaved.has(incident.opened) }

  if run != @saved.run { @saved = @store.save_run(run) }
}

fn Archive.save_faults(edit self, opened: Moment) {
  // Faults stop being owed to the disk only by being saved, even if this fails.
  claim if (old @unsaved).get(opened) is some(owed) and not @unsaved.has(opened) {
    Store.save_faults(_, opened, owed) returned _
  }

  new_faults = @unsaved.get(opened) else return
  @store.save_faults(opened, new_faults, are_first: not @catalog.usage.has_log(opened))
  count = system.unquoted_line(new_faults.size.with_noun("fault", "faults"))
  Log.line("recorded {count} in incident {incidents.name(opened)}")
  _ = @unsaved.swap_remove(opened)
  @note_log(opened, @store.shelf.log_stat(opened))
}

fn Archive.pin(edit self, position: Int) {
  require 0 <= position < @catalog.incidents.size
  claim if succeeds { @catalog.has_all_pins(position) }

  // The catalog counts a segment as pinned only once it's been linked.
  claim before Catalog.add_pins(known, at, pinned) {
    Store.pin(_, known.incidents[at].opened, pinned) returned _
  }

  lacking = @catalog.unpinned(position)
  if lacking.is_empty() { return }
  @store.pin(@catalog.incidents[position].opened, lacking)
  @catalog.add_pins(position, lacking)
}

// No fault to come can reach back past this time. It goes by run.json and not by the clock, because
// a crash may be dated as early as that.
fn Archive.horizon(self) -> Moment { @saved.run.settled - @retention.before }

// The segment ended at least --before ahead of the time in run.json.
spec fn Archive.is_out_of_reach(self, segment: Segment) -> Bool {
  segment.end <= @saved.run.settled - @retention.before
}

// Cleans up a segment that nothing needs any more.
fn Archive.expire(edit self, segment: Segment) {
  proved require @catalog.is_safe_to_discard(segment) and @is_out_of_reach(segment)
  claim if (old @catalog).is_all_pinned() { @catalog.is_all_pinned() }

  @discard(segment)
}

fn Archive.discard(edit self, segment: Segment) {
  proved require @catalog.is_safe_to_discard(segment)

  @store.remove_from_ring(segment)
  @catalog.drop_segment(segment)
}
