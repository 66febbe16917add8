// The recorder's folder.
//
//     run.json                             how far the latest run got
//     deleted.jsonl                        what was deleted for space (see deletion_files.stet)
//     socket                               where faults are reported (see control.stet)
//     ring/START.open                      the segment that's being written
//     ring/START-END-SIZE.seg              the recent segments
//     incidents/NAME/                      an incident's log and its pins (see shelf.stet)
//
// A collection, which is the DEST of `collect`, is read in the same way (see collection.stet).
part collection, deletion_files, locks, removals, ring, runs, saving

import error
import file_changes
import file_details
import io
import json { Json }
import unix { FileControl, FileInfo }
import ../deletions { Deletion }
import ../faults { Fault }
import ../incidents { Incident }
import ../segments { Batch, Segment }
import ../timeline { Timeline }
import ./failures { is_taken_away, is_unreadable, pass_over, read_or_pass_over }
import ./logs { FaultLog, OpenLog }
import ./shelf { Leftover, Link, Shelf, Tombstone, file_no_follow, is_link, log_name, segments_in }

pub type Store {
  pub readonly top: Path,
  pub readonly shelf: Shelf,
  pub readonly is_collection: Bool = false,
}

pub fn Store.at(top: Path) -> Store { Store { top, shelf: Shelf.at("{top}/incidents") } }

fn Store.of_copies(top: Path) -> Store {
  Store { top, shelf: Shelf.at(copies_in(top)), is_collection: true }
}

// For the commands that take either a recorder's folder or a collection.
pub fn Store.open(top: Path) -> Store {
  if io.exists(copies_in(top)) { Store.of_copies(top) } else { Store.at(top) }
}

// It still counts if it has lost its ring, or if its first run never saved run.json.
pub fn Store.is_recorders(self) -> Bool {
  not @is_collection
    and io.exists(@shelf.path)
    and (io.exists(@ring_folder()) or io.exists(@run_file()))
}

// Returns none if the file system doesn't say, as ramfs doesn't.
pub fn Store.free_bytes(self) -> Int? {
  match FileInfo.disk_space(@top) {
    :ok(space) => if space.total == 0 { none } else { space.available }
    :failed(reason) => fail io.error(@top, reason)
  }
}

// Neither `cp` nor `mv` syncs, and a power cut mustn't take back what the recorder now relies on.
pub fn Store.sync_returned(self, opened: Moment) {
  @shelf.sync_incident(opened) catch e {
    // A full disk mustn't keep it from being taken in, as it may be the one to delete.
    if not is_taken_away(e, during: :syncing) and e.reason is not :full { fail e }
  }
}

pub fn Store.open_log(self, opened: Moment) -> OpenLog {
  @shelf.refuse_link(opened)
  in_place = @shelf.file_following_link(opened, log_name)
  if not @is_collection { return OpenLog.of(io.open(in_place), opened) }
  file = io.open("{@update_folder(opened)}/{log_name}") catch io.Error { reason: :missing, .. } {
    io.open(in_place)
  }

  OpenLog.of(file, opened)
}

// Returns none if the incident is gone.
pub fn Store.read_log(self, opened: Moment) -> FaultLog? {
  log = @open_log(opened) catch io.Error { reason: :missing, .. } { return none }
  log.read_whole()
}

pub fn Store.pins(self, opened: Moment) -> List<Segment> {
  if not @is_collection { return segments_in(@shelf.folder_following_link(opened)) }
  updated = segments_in(@update_folder(opened)) catch io.Error { reason: :missing, .. } { [] }
  Set.of(updated + segments_in(@shelf.folder_following_link(opened))).keys()
}

// Where a segment may be before it's in the incident's folder.
fn Store.first_place(self, opened: Moment, segment: Segment) -> Path {
  if @is_collection { "{@update_folder(opened)}/{segment.name()}" } else { @ring_file(segment) }
}

// Returns none if the incident has no fault that can be read. Fails with :missing if it's gone.
pub fn Store.read_incident(self, opened: Moment) -> Incident? {
  @read_existing_incident(opened) catch io.Error(e) {
    if e.reason is :missing { fail e }
    pass_over(e)
  }
}

fn Store.read_existing_incident(self, opened: Moment) -> Incident? {
  var incident = try @open_log(opened).incident()
  for segment in @pins(opened) { incident.add_pin(segment) }
  incident
}

// Reads one of an incident's segments. Returns none if it's unreadable, and fails with :missing if
// it's gone. It looks in the ring first, since a segment never leaves that until it's pinned.
pub fn Store.read_segment(self, opened: Moment, segment: Segment) -> List<u8>? {
  claim before io.read(path, _) {
    @is_collection or identical(path, @ring_file(segment)) or io.read(@ring_file(segment)) failed _
  }

  claim if succeeds and result is none {
    io.read(@shelf.file_following_link(opened, segment.name())) called
  }

  pin = @shelf.file_following_link(opened, segment.name())
  io.read(@first_place(opened, segment)) catch e {
    if e.reason is :missing { return read_existing(pin) }
    return pass_over<List<u8>>(e) else read_or_pass_over(pin)
  }
}

// Returns none if the file is unreadable, as a link to nowhere is.
fn read_existing(path: Path) -> List<u8>? {
  io.read(path) catch e {
    if e.reason is :missing and not is_link(path) { fail e }
    return pass_over(e)
  }
}
