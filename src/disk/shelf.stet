// A shelf is a folder of incidents, which is FOLDER/incidents or DEST/moments-copies.
//
//     NAME/faults.jsonl          an incident's log, which has its faults, one to a line
//     NAME/START-END-SIZE.seg    the segments in its window
//
// An incident exists for as long as its log does. Engineers keep one as NAME.keep, and may make
// NAME a symbolic link to that at any time. A link is no incident, and nothing is changed through
// it. So there are two ways to name an incident's files, and only reads and syncs use the one that
// follows a link.
part occupants

import io
import ../incidents
import ../segments { Segment }
import ./failures { pass_over, read_or_pass_over }

internal const log_name = "faults.jsonl"

pub type Shelf { internal readonly path: Path }

internal fn Shelf.at(path: Path) -> Shelf { Shelf { path } }

internal fn Shelf.folder_following_link(self, opened: Moment) -> Path {
  "{@path}/{incidents.name(opened)}"
}

internal fn Shelf.file_following_link(self, opened: Moment, name: Str) -> Path {
  "{@folder_following_link(opened)}/{name}"
}

// This is for the calls of the open shelf, which fail with :link if NAME is one.
internal fn file_no_follow(opened: Moment, name: Str) -> Text { "{incidents.name(opened)}/{name}" }

internal fn Shelf.open_to_read(self) -> io.Folder { io.Folder.open_to_read(@path) }
internal fn Shelf.open_to_edit(self) -> io.Folder { io.Folder.open_to_edit(@path) }

// This changes when an incident comes or goes.
pub fn Shelf.stat(self) -> io.Stat? { io.stat(@path) }

// Returns the times that name the incidents' folders, in order.
pub fn Shelf.incident_folders(self) -> List<Moment> {
  io.list_names(@path).filter_map(name => incidents.opened_from_name(name))
}

// Unlike `incident_folders`, this counts a name such as NAME.keep, which may be changed back.
pub fn Shelf.times_in_names(self) -> List<Moment> {
  io.list_names(@path).filter_map(name => {
    incidents.opened_from_name(name.first_bytes(incidents.name_size))
  })
}

internal fn segments_in(folder: Path) -> List<Segment> {
  io.list_names(folder).filter_map(name => Segment.from_name(name)).sorted_by(found => found.start)
}

internal fn Shelf.segments_of(self, opened: Moment) -> List<Segment> {
  segments_in(@folder_following_link(opened))
}

// Reads a segment that may be on its way from `first_place` to the incident's folder, and so looks
// there first. Returns none if it's unreadable, and fails with :missing if it's gone.
internal fn Shelf.read_segment(
  self,
  opened: Moment,
  segment: Segment,
  first_place: Path,
) -> List<u8>? {
  claim if succeeds and result is none {
    io.read(@file_following_link(opened, segment.name())) called
  }

  last_place = @file_following_link(opened, segment.name())
  io.read(first_place) catch e {
    if e.reason is :missing { return read_existing(last_place) }
    return pass_over<List<u8>>(e) else read_or_pass_over(last_place)
  }
}

// Returns none if the file is unreadable, as a link to nowhere is.
fn read_existing(path: Path) -> List<u8>? {
  io.read(path) catch e {
    if e.reason is :missing and not is_link(path) { fail e }
    return pass_over(e)
  }
}

internal fn Shelf.sync_incident(self, opened: Moment) {
  io.sync_tree(@folder_following_link(opened))
  io.sync(@path)
}

internal fn Shelf.remove_folder(self, opened: Moment) {
  if @is_link(opened) { return }
  @open_to_edit().remove_tree(incidents.name(opened)) catch e {
    if not @is_link(opened) { fail e }
  }
}
