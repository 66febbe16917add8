// The recorder's folder.
//
//     run.json                             how far the latest run got
//     deleted.jsonl                        what was deleted for space (see deletion_files.stet)
//     socket                               where faults are reported (see control.stet)
//     ring/START.open                      the segment that's being written
//     ring/START-END-SIZE.seg              the recent segments
//     incidents/NAME/faults.jsonl          an incident's faults, one to a line
//     incidents/NAME/START-END-SIZE.seg    hard links to the segments in its window
//
// An incident exists for as long as its faults.jsonl does. A collection, which is the DEST of
// `collect`, is read in the same way (see collection.stet). A NAME that's a symbolic link is no
// incident, and is never followed (see symlinks.stet).
part collection, deletion_files, locks, removals, ring, runs, saving, symlinks

import error
import file_changes
import file_details
import io
import json { Json }
import unix { FileControl, FileInfo }
import ../deletions { Deletion }
import ../faults { Fault }
import ../incidents { Incident }
import ../segments { Batch, Segment }
import ../timeline { Timeline }
import ./failures { is_taken_away, is_unreadable, pass_over, read_or_pass_over }

const log_name = "faults.jsonl"

pub type Store { pub readonly top: Path, pub readonly is_collection: Bool = false }

pub fn Store.at(top: Path) -> Store { Store { top } }

// For the commands that take either a recorder's folder or a collection.
pub fn Store.open(top: Path) -> Store { Store { top, is_collection: io.exists(copies_in(top)) } }

fn Store.incidents_folder(self) -> Path {
  if @is_collection { copies_in(@top) } else { "{@top}/incidents" }
}

fn Store.folder_of(self, opened: Moment) -> Path {
  "{@incidents_folder()}/{incidents.name(opened)}"
}

fn Store.fault_log(self, opened: Moment) -> Path { "{@folder_of(opened)}/{log_name}" }

fn Store.pin_file(self, opened: Moment, segment: Segment) -> Path {
  "{@folder_of(opened)}/{segment.name()}"
}

// It still counts if it has lost its ring, or if its first run never saved run.json.
pub fn Store.is_recorders(self) -> Bool {
  not @is_collection
    and io.exists(@incidents_folder())
    and (io.exists(@ring_folder()) or io.exists(@run_file()))
}

// Returns none if the file system doesn't say, as ramfs doesn't.
pub fn Store.free_bytes(self) -> Int? {
  match FileInfo.disk_space(@top) {
    :ok(space) => if space.total == 0 { none } else { space.available }
    :failed(reason) => fail io.error(@top, reason)
  }
}

fn segments_in(folder: Path) -> List<Segment> {
  io.list_names(folder).filter_map(name => Segment.from_name(name)).sorted_by(found => found.start)
}

// Returns the times that name the incidents' folders, in order.
pub fn Store.incident_folders(self, skipped: Set<Text> = Set()) -> List<Moment> {
  io.list_names(@incidents_folder()).filter_map(name => {
    if skipped.has(name) { none } else { incidents.opened_from_name(name) }
  })
}

// Unlike `incident_folders`, this counts a name such as NAME.keep, which may be changed back.
pub fn Store.times_in_names(self) -> List<Moment> {
  io.list_names(@incidents_folder()).filter_map(name => {
    incidents.opened_from_name(name.first_bytes(incidents.name_size))
  })
}

// One that has been put out of reach, or behind a link, counts as taken away.
pub fn Store.has_incident(self, opened: Moment) -> Bool {
  @incidents_to_read().exists(log_of(opened)) catch io.Error {
    reason: :missing | :denied | :link,
    ..,
  } {
    false
  }
}

pub fn Store.fail_if_gone(self, opened: Moment) {
  if not @has_incident(opened) { fail io.error(@fault_log(opened), :missing) }
}

// One that has just been removed takes no space.
fn Store.fault_log_size(self, opened: Moment) -> Size { @occupant(opened)?.log_size() else 0 }

// What's under an incident's name, unless that's a plain file or a folder with no log.
pub type Occupant = log(io.Stat) | link | unreadable

pub fn Occupant.log_size(self) -> Size {
  if self is :log(stat) { stat.size } else { 0 }
}

pub fn Store.occupant(self, opened: Moment) -> Occupant? {
  occupant_in(@incidents_to_read(), opened)
}

pub fn Store.survey(self, names: [Moment]) -> Map<Moment, Occupant> {
  folder = @incidents_to_read()
  Map.of_pairs(names.filter_map(opened => (opened, try occupant_in(folder, opened))))
}

fn occupant_in(folder: io.Folder, opened: Moment) -> Occupant? {
  stat = folder.stat(log_of(opened)) catch e {
    if e.reason is :link { return :link }
    if is_unreadable(e) { return :unreadable }
    fail e
  }

  if stat is some(log) and log.kind is :file | :link { :log(log) } else { none }
}

// This changes when an incident comes or goes.
pub fn Store.incidents_stat(self) -> io.Stat? { io.stat(@incidents_folder()) }

// Neither `cp` nor `mv` syncs, and a power cut mustn't take back what the recorder now relies on.
pub fn Store.sync_returned(self, opened: Moment) {
  {
    io.sync_tree(@folder_of(opened))
    io.sync(@incidents_folder())
  } catch e {
    // A full disk mustn't keep it from being taken in, as it may be the one to delete.
    if not is_taken_away(e, during: :syncing) and e.reason is not :full { fail e }
  }
}

fn Store.open_log(self, opened: Moment) -> io.File {
  @refuse_link(opened)
  if not @is_collection { return io.open(@fault_log(opened)) }
  io.open("{@update_folder(opened)}/{log_name}") catch io.Error { reason: :missing, .. } {
    io.open(@fault_log(opened))
  }
}

pub fn Store.each_fault<E>(self, opened: Moment, visit: fn(Fault) fails E | io.Error) {
  @open_log(opened).each_line(line => {
    if parse_fault(opened, line) is some(fault) { visit(fault) }
  })
}

// A crash can tear the line of a fault that wasn't yet recorded, so a line that can't be read is
// reported and passed over.
fn parse_fault(opened: Moment, line: [u8]) -> Fault? {
  json.decode<Fault>(line) catch _ {
    Log.line("incident {incidents.name(opened)} has a fault that can't be read")
    return none
  }
}

// An incident's log as it is on the disk, with any damage, and the faults that can be read in it.
pub data FaultLog { contents: List<u8>, faults: List<Fault> }

// Returns none if the incident is gone.
pub fn Store.read_log(self, opened: Moment) -> FaultLog? {
  file = @open_log(opened) catch io.Error { reason: :missing, .. } { return none }
  contents = file.read_all()
  lines = contents.split('\n').filter(line => not line.is_empty())
  faults = lines.filter_map(line => parse_fault(opened, line))
  FaultLog { contents, faults }
}

pub fn Store.pins(self, opened: Moment) -> List<Segment> {
  if not @is_collection { return segments_in(@folder_of(opened)) }
  updated = segments_in(@update_folder(opened)) catch io.Error { reason: :missing, .. } { [] }
  Set.of(updated + segments_in(@folder_of(opened))).keys()
}

// Where a segment may be before it's in the incident's folder.
fn Store.first_place(self, opened: Moment, segment: Segment) -> Path {
  if @is_collection { "{@update_folder(opened)}/{segment.name()}" } else { @ring_file(segment) }
}

// Returns none if the incident has no fault that can be read. Fails with :missing if it's gone.
pub fn Store.read_incident(self, opened: Moment) -> Incident? {
  @read_existing_incident(opened) catch io.Error(e) {
    if e.reason is :missing { fail e }
    pass_over(e)
  }
}

fn Store.read_existing_incident(self, opened: Moment) -> Incident? {
  var incident = try incident_in(@open_log(opened), opened)
  for segment in @pins(opened) { incident.add_pin(segment) }
  incident
}

// Returns what a log's faults make, with no pins.
fn incident_in(log: io.File, opened: Moment) -> Incident? {
  var found: Incident? = none
  log.each_line(line => {
    fault = parse_fault(opened, line) else return
    if edit found is some(known) { known.extend(fault) } else { found = Incident.of(opened, fault) }
  })

  if found is none {
    Log.line("incident {incidents.name(opened)} has no readable fault, so it's left alone")
  }

  found
}

// Reads one of an incident's segments. Returns none if it's unreadable, and fails with :missing if
// it's gone. It looks in the ring first, since a segment never leaves that until it's pinned.
pub fn Store.read_segment(self, opened: Moment, segment: Segment) -> List<u8>? {
  claim before io.read(path, _) {
    @is_collection or identical(path, @ring_file(segment)) or io.read(@ring_file(segment)) failed _
  }

  claim if succeeds and result is none { io.read(@pin_file(opened, segment)) called }

  pin = @pin_file(opened, segment)
  io.read(@first_place(opened, segment)) catch e {
    if e.reason is :missing { return read_existing(pin) }
    return pass_over<List<u8>>(e) else read_or_pass_over(pin)
  }
}

// Returns none if the file is unreadable, as a link to nowhere is.
fn read_existing(path: Path) -> List<u8>? {
  io.read(path) catch e {
    if e.reason is :missing and not is_link(path) { fail e }
    return pass_over(e)
  }
}
