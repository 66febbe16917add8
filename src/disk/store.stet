// The recorder's folder.
//
//     run.json                             how far the latest run got
//     deleted.jsonl                        what was deleted for space (see deletion_files.stet)
//     socket                               where faults are reported (see control.stet)
//     ring/START.open                      the segment that's being written
//     ring/START-END-SIZE.seg              the recent segments
//     incidents/NAME/                      an incident's log and its pins (see shelf.stet)
part deletion_files, locks, removals, ring, runs, saving

import error
import file_changes
import file_details
import io
import json { Json }
import unix { FileControl, FileInfo }
import ../deletions { Deletion }
import ../faults { Fault }
import ../incidents
import ../segments { Batch, Segment }
import ../timeline { Timeline }
import ./collection { Collection }
import ./failures { is_taken_away, is_unreadable, pass_over, read_or_pass_over }
import ./logs { OpenLog }
import ./shelf { Leftover, Shelf, Tombstone, file_no_follow, log_name, segments_in }

pub type Store { pub readonly top: Path, pub readonly shelf: Shelf }

pub fn Store.at(top: Path) -> Store { Store { top, shelf: Shelf.at("{top}/incidents") } }

// It still counts if it has lost its ring, or if its first run never saved run.json.
internal fn Store.exists(self) -> Bool {
  io.exists(@shelf.path) and (io.exists(@ring_folder()) or io.exists(@run_file()))
}

// Returns none if the file system doesn't say, as ramfs doesn't.
pub fn Store.free_bytes(self) -> Int? {
  match FileInfo.disk_space(@top) {
    :ok(space) => if space.total == 0 { none } else { space.available }
    :failed(reason) => fail io.error(@top, reason)
  }
}

// Neither `cp` nor `mv` syncs, and a power cut mustn't take back what the recorder now relies on.
pub fn Store.sync_returned(self, opened: Moment) {
  @shelf.sync_incident(opened) catch e {
    // A full disk mustn't keep it from being taken in, as it may be the one to delete.
    if not is_taken_away(e, during: :syncing) and e.reason is not :full { fail e }
  }
}

internal fn Store.open_log(self, opened: Moment) -> io.File {
  io.open(@shelf.file_following_link(opened, log_name))
}

internal fn Store.read_segment(self, opened: Moment, segment: Segment) -> List<u8>? {
  // It looks in the ring first, since a segment never leaves that until it's pinned.
  claim before io.read(path, _) {
    identical(path, @ring_file(segment)) or io.read(@ring_file(segment)) failed _
  }

  @shelf.read_segment(opened, segment, first_place: @ring_file(segment))
}
