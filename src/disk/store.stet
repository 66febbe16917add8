// The recorder's folder. This is the only module that touches it.
//
//     run.json                             how far the latest run got
//     deleted.jsonl                        what was deleted for space (see deletion_files.stet)
//     socket                               where faults are reported (see control.stet)
//     ring/START.open                      the segment that's being written
//     ring/START-END-SIZE.seg              the recent segments
//     incidents/NAME/faults.jsonl          an incident's faults, one to a line
//     incidents/NAME/START-END-SIZE.seg    hard links to the segments in its window
//
// An incident exists for as long as its faults.jsonl does. A collection, which is the DEST of
// `collect`, is read in the same way (see collection.stet). A NAME that's a symbolic link is no
// incident, and is never followed (see symlinks.stet).
part collection, deletion_files, symlinks

import error
import file_changes
import file_details
import io
import json { Json }
import unix { FileControl, FileInfo }
import ../deletions { Deletion }
import ../faults { Fault }
import ../incidents { Incident }
import ../segments { Batch, Segment }
import ../timeline { Timeline }

const log_name = "faults.jsonl"

// A recorder that's starting holds the gate only until it can be asked by its socket.
const gate_patience = 5s

pub data Run {
  // This stays true if the recorder dies, which is how the next one finds out.
  is_running: Bool,
  // The recorder was alive at this time, and had sealed and pinned every reading from before it.
  settled: Moment,
  timeline: Timeline? = none,
}

pub Run is Json { is_saved = true }

// What run.json says. Only reading or saving that file gives one, so other modules can't mistake
// how far a run has got for how far the next one would know that it had.
pub type SavedRun { pub readonly run: Run }

pub type Store { pub readonly top: Path, pub readonly is_collection: Bool = false }

pub fn Store.at(top: Path) -> Store { Store { top } }

// For the commands that take either a recorder's folder or a collection.
pub fn Store.open(top: Path) -> Store { Store { top, is_collection: io.exists(copies_in(top)) } }

fn Store.run_file(self) -> Path { "{@top}/run.json" }
fn Store.ring_folder(self) -> Path { "{@top}/ring" }
fn Store.ring_file(self, segment: Segment) -> Path { "{@ring_folder()}/{segment.name()}" }
fn Store.open_file(self, start: Moment) -> Path { "{@ring_folder()}/{segments.open_name(start)}" }

fn Store.incidents_folder(self) -> Path {
  if @is_collection { copies_in(@top) } else { "{@top}/incidents" }
}

fn Store.folder_of(self, opened: Moment) -> Path {
  "{@incidents_folder()}/{incidents.name(opened)}"
}

fn Store.fault_log(self, opened: Moment) -> Path { "{@folder_of(opened)}/{log_name}" }

fn Store.pin_file(self, opened: Moment, segment: Segment) -> Path {
  "{@folder_of(opened)}/{segment.name()}"
}

// Keeps other recorders out, and makes the folders. The kernel releases the lock however this
// process ends, so it's never stale. Returns it with the gate, to be dropped after the start.
pub fn Store.lock(self) -> (io.Lock, io.Lock?) {
  if not io.exists(@top) { io.make_folders(@top) }
  gate = @wait_at_gate(forever)
  lock = io.lock("{@top}/", 0s) catch e {
    if e.reason is :busy { @refuse_collection() }
    fail e
  }

  // `collect` makes a collection only under the same lock.
  @refuse_collection()
  io.make_folders(@ring_folder())
  io.make_folders(@incidents_folder())
  (lock, gate)
}

// The recorder's lock is taken only while this one is held. `collect` keeps both for as long as it
// stands in for a recorder, so one that starts meanwhile waits here, and isn't turned away.
fn Store.wait_at_gate(self, wait: Duration) -> io.Lock? {
  if not io.exists(@ring_folder()) { return none }
  io.lock("{@ring_folder()}/", wait)
}

// Returns none if a recorder is running. Otherwise none starts until `work` is done.
pub fn Store.while_stopped<T: Plain>(self, work: fn() -> T fails io.Error) -> T? {
  _gate = @wait_at_gate(gate_patience)
  _lock = io.lock("{@top}/", 0s) catch io.Error { reason: :busy, .. } { return none }
  work()
}

fn Store.refuse_collection(self) {
  if Store.open(@top).is_collection {
    fail error.other("{@top.display()} has collected incidents, so it can't be recorded in")
  }
}

// It still counts if it has lost its ring, or if its first run never saved run.json.
pub fn Store.is_recorders(self) -> Bool {
  not @is_collection
    and io.exists(@incidents_folder())
    and (io.exists(@ring_folder()) or io.exists(@run_file()))
}

// Clears away what a killed run left half made. Whatever else it wrote may only be in the page
// cache, so that's synced before this run relies on it.
pub fn Store.tidy(self) {
  claim if succeeds { io.sync_tree(@top) returned _ }
  claim never uses io.remove_tree
  claim before io.Folder.remove_tree(_, name, _) {
    last Store.is_half_made(_, opened) returned true and name == incidents.name(opened)
  }

  _ = file_changes.remove_temps(@top)
  for opened in @incident_folders() {
    if @is_half_made(opened) { @remove_folder(opened) }
  }

  // It's denied if a folder is swapped for a link just as it gets there.
  io.sync_tree(@top) catch io.Error { reason: :denied, .. } { io.sync_tree(@top) }
}

// Whether the folder is known to have neither a log nor a tombstone.
fn Store.is_half_made(self, opened: Moment) -> Bool {
  claim if succeeds and result { io.exists(@fault_log(opened)) returned false }

  // It goes by the listing too, since an incident that's away for a moment also has no log.
  {
    not @is_link(opened)
      and not io.exists(@fault_log(opened))
      and io.list_names(@folder_of(opened))
        .all(name => name != log_name and Tombstone.from_name(opened, name) is none)
  } catch e {
    if e.reason is :missing or is_unreadable(e) { false } else { fail e }
  }
}

// A bad sector counts as damage, unless `is_strict`.
pub fn Store.last_run(self, is_strict: Bool = false) -> SavedRun {
  SavedRun { run: @read_run(is_strict) }
}

fn Store.read_run(self, is_strict: Bool) -> Run {
  contents = io.read(@run_file()) catch e {
    if e.reason is :missing { return Run { is_running: false, settled: Moment.epoch() } }
    if e.reason is :other and not is_strict { return unknown_run() }
    fail e
  }

  json.decode<Run>(contents) catch _ { unknown_run() }
}

fn unknown_run() -> Run {
  Log.line("run.json is damaged, so the last run counts as a crash")
  Run { is_running: true, settled: Moment.epoch() }
}

pub fn Store.save_run(self, run: Run) -> SavedRun {
  claim if succeeds {
    result.run == run and io.save(@run_file(), json.encode(run), durable: true) returned _
  }

  io.save(@run_file(), json.encode(run))
  SavedRun { run }
}

// Returns none if the file system doesn't say, as ramfs doesn't.
pub fn Store.free_bytes(self) -> Int? {
  match FileInfo.disk_space(@top) {
    :ok(space) => if space.total == 0 { none } else { space.available }
    :failed(reason) => fail io.error(@top, reason)
  }
}

pub fn Store.ring(self) -> List<Segment> { segments_in(@ring_folder()) }

fn segments_in(folder: Path) -> List<Segment> {
  io.list_names(folder).filter_map(name => Segment.from_name(name)).sorted_by(found => found.start)
}

// The segment that's being written.
pub type OpenSegment {
  file: io.Appender,
  pub readonly start: Moment,
  pub readonly last_reading: Moment,
  pub readonly synced_at: Moment,
}

pub fn Store.begin_segment(self, start: Moment) -> OpenSegment {
  file = io.open_appender(@open_file(start), wait: 0s)
  OpenSegment { file, start, last_reading: start, synced_at: start }
}

pub fn OpenSegment.size(self) -> Size { @file.size }

pub fn OpenSegment.add(edit self, batch: Batch) {
  @file.add(segments.encode(@start, batch))
  @last_reading = batch.time
}

pub fn OpenSegment.sync(edit self, now: Moment) {
  @file.sync()
  @synced_at = now
}

// Gives an open segment its final name, once its contents are on the disk.
pub fn Store.seal(self, take open: OpenSegment, end: Moment, is_cut: Bool) -> Segment {
  // A durable rename syncs too, but only the appender's sync cuts back what a failure leaves.
  claim before io.rename(_, _, durable) { durable and io.Appender.sync returned _ }
  claim if succeeds {
    io.rename(@open_file(result.start), @ring_file(result)) returned _
  }

  open.file.sync()
  segment = Segment { start: open.start, end, size: open.size(), is_cut }
  io.rename(@open_file(segment.start), @ring_file(segment))
  segment
}

// Finds the segments whose writing was interrupted, and returns what's intact of each. It removes
// any that has nothing intact, and leaves one that can't be read for a later try. It needs no space
// on the disk.
pub fn Store.find_stranded(self) -> List<Segment> {
  var found = List<Segment>()
  for start in @open_starts() {
    contents = read_or_pass_over(@open_file(start)) else continue
    match segments.salvage(start, contents) {
      some(segment) => found.push(segment)
      none => io.remove(@open_file(start))
    }
  }

  found
}

// When each of the segments that haven't been sealed began.
pub fn Store.open_starts(self) -> List<Moment> {
  if @is_collection { return [] }
  io.list_names(@ring_folder()).filter_map(name => segments.start_from_open_name(name))
}

pub fn Store.seal_stranded(self, segment: Segment) {
  claim if succeeds {
    io.rename(@open_file(segment.start), @ring_file(segment), durable: true) returned _
  }

  io.open_to_write(@open_file(segment.start), create: false).resize(segment.size)
  io.rename(@open_file(segment.start), @ring_file(segment))
}

// This isn't synced. If a power cut brings the segment back, it's only removed again.
pub fn Store.remove_from_ring(self, segment: Segment) {
  io.remove(@ring_file(segment), durable: false)
}

// Returns the times that name the incidents' folders, in order.
pub fn Store.incident_folders(self, skipped: Set<Text> = Set()) -> List<Moment> {
  io.list_names(@incidents_folder()).filter_map(name => {
    if skipped.has(name) { none } else { incidents.opened_from_name(name) }
  })
}

// Unlike `incident_folders`, this counts a name such as NAME.keep, which may be changed back.
pub fn Store.times_in_names(self) -> List<Moment> {
  io.list_names(@incidents_folder()).filter_map(name => {
    incidents.opened_from_name(name.first_bytes(incidents.name_size))
  })
}

// One that has been put out of reach, or behind a link, counts as taken away.
pub fn Store.has_incident(self, opened: Moment) -> Bool {
  @incidents_to_read().exists(log_of(opened)) catch io.Error {
    reason: :missing | :denied | :link,
    ..,
  } {
    false
  }
}

pub fn Store.fail_if_gone(self, opened: Moment) {
  if not @has_incident(opened) { fail io.error(@fault_log(opened), :missing) }
}

// One that has just been removed takes no space.
fn Store.fault_log_size(self, opened: Moment) -> Size { @occupant(opened)?.log_size() else 0 }

// What's under an incident's name, unless that's a plain file or a folder with no log.
pub type Occupant = log(io.Stat) | link | unreadable

pub fn Occupant.log_size(self) -> Size {
  if self is :log(stat) { stat.size } else { 0 }
}

pub fn Store.occupant(self, opened: Moment) -> Occupant? {
  occupant_in(@incidents_to_read(), opened)
}

pub fn Store.survey(self, names: [Moment]) -> Map<Moment, Occupant> {
  folder = @incidents_to_read()
  Map.of_pairs(names.filter_map(opened => (opened, try occupant_in(folder, opened))))
}

fn occupant_in(folder: io.Folder, opened: Moment) -> Occupant? {
  stat = folder.stat(log_of(opened)) catch e {
    if e.reason is :link { return :link }
    if is_unreadable(e) { return :unreadable }
    fail e
  }

  if stat is some(log) and log.kind is :file | :link { :log(log) } else { none }
}

// This changes when an incident comes or goes.
pub fn Store.incidents_stat(self) -> io.Stat? { io.stat(@incidents_folder()) }

// Neither `cp` nor `mv` syncs, and a power cut mustn't take back what the recorder now relies on.
pub fn Store.sync_returned(self, opened: Moment) {
  {
    io.sync_tree(@folder_of(opened))
    io.sync(@incidents_folder())
  } catch io.Error { reason: :missing | :denied | :full, .. } {}
}

fn Store.open_log(self, opened: Moment) -> io.File {
  @refuse_link(opened)
  if not @is_collection { return io.open(@fault_log(opened)) }
  io.open("{@update_folder(opened)}/{log_name}") catch io.Error { reason: :missing, .. } {
    io.open(@fault_log(opened))
  }
}

pub fn Store.each_fault<E>(self, opened: Moment, visit: fn(Fault) fails E | io.Error) {
  @open_log(opened).each_line(line => {
    if parse_fault(opened, line) is some(fault) { visit(fault) }
  })
}

// A crash can tear the line of a fault that wasn't yet recorded, so a line that can't be read is
// reported and passed over.
fn parse_fault(opened: Moment, line: [u8]) -> Fault? {
  json.decode<Fault>(line) catch _ {
    Log.line("incident {incidents.name(opened)} has a fault that can't be read")
    return none
  }
}

// An incident's log as it is on the disk, with any damage, and the faults that can be read in it.
pub data FaultLog { contents: List<u8>, faults: List<Fault> }

// Returns none if the incident is gone.
pub fn Store.read_log(self, opened: Moment) -> FaultLog? {
  file = @open_log(opened) catch io.Error { reason: :missing, .. } { return none }
  contents = file.read_all()
  lines = contents.split('\n').filter(line => not line.is_empty())
  faults = lines.filter_map(line => parse_fault(opened, line))
  FaultLog { contents, faults }
}

pub fn Store.pins(self, opened: Moment) -> List<Segment> {
  if not @is_collection { return segments_in(@folder_of(opened)) }
  updated = segments_in(@update_folder(opened)) catch io.Error { reason: :missing, .. } { [] }
  Set.of(updated + segments_in(@folder_of(opened))).keys()
}

// Where a segment may be before it's in the incident's folder.
fn Store.first_place(self, opened: Moment, segment: Segment) -> Path {
  if @is_collection { "{@update_folder(opened)}/{segment.name()}" } else { @ring_file(segment) }
}

// Returns none if the incident has no fault that can be read. Fails with :missing if it's gone.
pub fn Store.read_incident(self, opened: Moment) -> Incident? {
  @read_existing_incident(opened) catch io.Error(e) {
    if e.reason is :missing { fail e }
    pass_over(e)
  }
}

fn Store.read_existing_incident(self, opened: Moment) -> Incident? {
  var incident = try incident_in(@open_log(opened), opened)
  for segment in @pins(opened) { incident.add_pin(segment) }
  incident
}

// Returns what a log's faults make, with no pins.
fn incident_in(log: io.File, opened: Moment) -> Incident? {
  var found: Incident? = none
  log.each_line(line => {
    fault = parse_fault(opened, line) else return
    if edit found is some(known) { known.extend(fault) } else { found = Incident.of(opened, fault) }
  })

  if found is none {
    Log.line("incident {incidents.name(opened)} has no readable fault, so it's left alone")
  }

  found
}

// Reads one of an incident's segments. Returns none if it's unreadable, and fails with :missing if
// it's gone. It looks in the ring first, since a segment never leaves that until it's pinned.
pub fn Store.read_segment(self, opened: Moment, segment: Segment) -> List<u8>? {
  claim before io.read(path, _) {
    @is_collection or identical(path, @ring_file(segment)) or io.read(@ring_file(segment)) failed _
  }

  claim if succeeds and result is none { io.read(@pin_file(opened, segment)) called }

  pin = @pin_file(opened, segment)
  io.read(@first_place(opened, segment)) catch e {
    if e.reason is :missing { return read_existing(pin) }
    return pass_over<List<u8>>(e) else read_or_pass_over(pin)
  }
}

// Returns none if the file is unreadable, as a link to nowhere is.
fn read_existing(path: Path) -> List<u8>? {
  io.read(path) catch e {
    if e.reason is :missing and not is_link(path) { fail e }
    return pass_over(e)
  }
}

fn read_or_pass_over(path: Path) -> List<u8>? {
  io.read(path) catch e { return pass_over(e) }
}

// A bad sector under one file, or its permissions, mustn't hide the other incidents or keep the
// recorder from starting.
fn is_unreadable(failure: io.Error) -> Bool { failure.reason is :other | :denied }

fn pass_over<T>(failure: io.Error) -> T? {
  if failure.reason is :missing | :link { return none }
  if not is_unreadable(failure) { fail failure }
  Log.line("passed over {failure}")
  none
}

// The first faults are saved whole, so that a crash can't leave an incident that has none. Later
// ones fail with :missing if the incident has been removed, since its pins have gone with it.
pub fn Store.save_faults(self, opened: Moment, new_faults: [Fault], are_first: Bool) {
  claim if succeeds {
    io.Folder.append_lines(_, log_of(opened)) returned _
      or io.Folder.save(_, log_of(opened), durable: true) returned _
  }

  // The faults that are already there are never written over.
  claim never uses io.save
  claim before io.Folder.save(_) { are_first and Store.has_incident(_, opened) returned false }

  // Faults that are taken off the disk again are never reported as saved.
  claim if succeeds { io.Folder.remove never called and io.remove never called }

  lines = new_faults.map(fault => "{json.encode(fault)}\n").join("")
  removed = io.error(@fault_log(opened), :missing)
  folder = @incidents_to_edit()
  if @has_incident(opened) {
    folder.append_lines(log_of(opened), lines)
    if are_first or @fault_log_size(opened) != lines.size { return }

    // The log has only these faults, so it was removed just before, and appending made a new one.
    folder.remove(log_of(opened))
    fail removed
  }

  if not are_first { fail removed }
  folder.make_folders(incidents.name(opened))
  folder.save(log_of(opened), lines) catch e {
    // A save reports the loss of its temporary file as :busy.
    fail if e.reason is :busy and not @has_incident(opened) { removed } else { e }
  }
}

// Links segments of the ring into an incident's folder. The links are durable when this returns.
pub fn Store.pin(self, opened: Moment, wanted: [Segment]) {
  claim if succeeds { link_all(_, _, wanted) returned _ }
  claim before link_all(from, to, _) {
    any io.Folder.open_to_edit(path) returned ring {
      identical(path, @ring_folder()) and identical(ring, from)
    }
      and any io.Folder.subfolder(_, name) returned folder {
        name == incidents.name(opened) and identical(folder, to)
      }
  }

  folder = @incidents_to_edit().subfolder(incidents.name(opened))
  link_all(io.Folder.open_to_edit(@ring_folder()), folder, wanted)
}

fn link_all(from: io.Folder, to: io.Folder, wanted: [Segment]) {
  claim if succeeds {
    every segment in wanted { link_one(from, to, segment) returned _ }
  }

  claim if succeeds {
    after link_one(_, _, _) returned _ { io.Folder.sync(to, "") returned _ }
  }

  claim if succeeds { io.Folder.sync(to, "") returned _ }

  for segment in wanted { link_one(from, to, segment) }
  to.sync()
}

fn link_one(from: io.Folder, to: io.Folder, segment: Segment) {
  claim if succeeds {
    any FileControl.link_in(old_folder, old_name, new_folder, new_name) returned answer {
      identical(old_folder, from.handle)
        and identical(new_folder, to.handle)
        and old_name == segment.name().bytes
        and new_name == old_name
        and answer is :done | :failed(:exists)
    }
  }

  name = segment.name()
  match FileControl.link_in(from.handle, name, to.handle, name) {
    :done | :failed(:exists) => {}  // An earlier try may have got this far.
    :failed(reason) => fail to.error(name, reason)
  }
}

// Links an incident's segments into the ring. The recorder has to start even if this can't be done.
pub fn Store.return_to_ring(self, opened: Moment, pinned: [Segment]) {
  for segment in pinned {
    file_details.make_hard_link(@pin_file(opened, segment), @ring_file(segment)) catch e {
      if e.reason is not :exists { Log.line("passed over {e}") }
    }
  }

  io.sync(@ring_folder()) catch io.Error { reason: :full, .. } {}
}

// The log goes first, so that a crash can't leave an incident that has lost some of its segments.
pub fn Store.remove_incident(self, opened: Moment) {
  claim never uses io.remove_tree
  claim before io.Folder.remove_tree(_) {
    io.Folder.remove(_, log_of(opened), durable: true) returned _
  }

  @incidents_to_edit().remove(log_of(opened))
  @remove_folder(opened)
}

// How much an incident had when it was read. Its log and its pins are only ever added to.
pub data Mark { log_size: Int, pin_count: Int }

// Removes an incident that has been collected, unless it has changed or gone since it was read.
// Only the holder of the recorder's lock may call this, so that no fault can come in between.
pub fn Store.remove_collected(self, opened: Moment, mark: Mark) -> Bool {
  claim before Store.remove_incident(_, removed) {
    Store.fault_log_size(_, removed) returned mark.log_size
      and any Store.pins(_, listed) returned pins {
        listed == removed and pins.size == mark.pin_count
      }
  }

  if @fault_log_size(opened) != mark.log_size or @pins(opened).size != mark.pin_count {
    return false
  }

  @remove_incident(opened)
  true
}

// Removes the folders that an interrupted removal left with no log.
pub fn Store.finish_removals(self) {
  claim before Store.remove_incident(_, opened) { last Store.is_half_made(_, opened) returned true }

  for opened in @incident_folders() {
    if @is_half_made(opened) { @remove_incident(opened) }
  }

  io.sync(@incidents_folder())  // An earlier run may have done all but this.
}
