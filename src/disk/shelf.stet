// A shelf is a folder of incidents, which is FOLDER/incidents or DEST/moments-copies.
//
//     NAME/faults.jsonl          an incident's log, which has its faults, one to a line
//     NAME/START-END-SIZE.seg    the segments in its window
//
// An incident exists for as long as its log does. Engineers keep one as NAME.keep, and may make
// NAME a symbolic link to that at any time. A link is no incident, and nothing is changed through
// it. So there are two ways to name an incident's files, and only reads and syncs use the one that
// follows a link.
import io
import ../incidents
import ../segments { Segment }
import ./failures { is_unreadable }

internal const log_name = "faults.jsonl"

pub type Shelf { internal readonly path: Path }

internal fn Shelf.at(path: Path) -> Shelf { Shelf { path } }

internal fn Shelf.folder_following_link(self, opened: Moment) -> Path {
  "{@path}/{incidents.name(opened)}"
}

internal fn Shelf.file_following_link(self, opened: Moment, name: Str) -> Path {
  "{@folder_following_link(opened)}/{name}"
}

// This is for the calls of the open shelf, which fail with :link if NAME is one.
internal fn file_no_follow(opened: Moment, name: Str) -> Text { "{incidents.name(opened)}/{name}" }

internal fn Shelf.open_to_read(self) -> io.Folder { io.Folder.open_to_read(@path) }
internal fn Shelf.open_to_edit(self) -> io.Folder { io.Folder.open_to_edit(@path) }

// This changes when an incident comes or goes.
pub fn Shelf.stat(self) -> io.Stat? { io.stat(@path) }

// Returns the times that name the incidents' folders, in order.
pub fn Shelf.incident_folders(self, skipped: Set<Text> = Set()) -> List<Moment> {
  io.list_names(@path).filter_map(name => {
    if skipped.has(name) { none } else { incidents.opened_from_name(name) }
  })
}

// Unlike `incident_folders`, this counts a name such as NAME.keep, which may be changed back.
pub fn Shelf.times_in_names(self) -> List<Moment> {
  io.list_names(@path).filter_map(name => {
    incidents.opened_from_name(name.first_bytes(incidents.name_size))
  })
}

// What's under an incident's name, unless that's a plain file or a folder with no log.
pub type Occupant = log(io.Stat) | link | unreadable

pub fn Occupant.log_size(self) -> Size {
  if self is :log(stat) { stat.size } else { 0 }
}

fn occupant_in(folder: io.Folder, opened: Moment) -> Occupant? {
  stat = folder.stat(file_no_follow(opened, log_name)) catch e {
    if e.reason is :link { return :link }
    if is_unreadable(e) { return :unreadable }
    fail e
  }

  if stat is some(log) and log.kind is :file | :link { :log(log) } else { none }
}

pub fn Shelf.occupant(self, opened: Moment) -> Occupant? { occupant_in(@open_to_read(), opened) }

pub fn Shelf.survey(self, names: [Moment]) -> Map<Moment, Occupant> {
  folder = @open_to_read()
  Map.of_pairs(names.filter_map(opened => (opened, try occupant_in(folder, opened))))
}

// One that has just been removed takes no space.
internal fn Shelf.log_size(self, opened: Moment) -> Size { @occupant(opened)?.log_size() else 0 }

// One that has been put out of reach, or behind a link, counts as taken away.
pub fn Shelf.has_incident(self, opened: Moment) -> Bool {
  @open_to_read().exists(file_no_follow(opened, log_name)) catch io.Error {
    reason: :missing | :denied | :link,
    ..,
  } {
    false
  }
}

pub fn Shelf.fail_if_gone(self, opened: Moment) {
  if not @has_incident(opened) {
    fail io.error(@file_following_link(opened, log_name), :missing)
  }
}

pub data Link { opened: Moment }

pub Link is Shown {
  fn text(self) -> LogLine { "incident {incidents.name(@opened)} is a link" }
}

internal fn is_link(path: Path) -> Bool { io.stat_no_follow(path)?.kind == :link }
internal fn Shelf.is_link(self, opened: Moment) -> Bool { is_link(@folder_following_link(opened)) }

pub fn Shelf.refuse_link(self, opened: Moment) {
  if @is_link(opened) { fail Link { opened } }
}

internal fn segments_in(folder: Path) -> List<Segment> {
  io.list_names(folder).filter_map(name => Segment.from_name(name)).sorted_by(found => found.start)
}

internal fn Shelf.sync_incident(self, opened: Moment) {
  io.sync_tree(@folder_following_link(opened))
  io.sync(@path)
}

internal fn Shelf.remove_folder(self, opened: Moment) {
  if @is_link(opened) { return }
  @open_to_edit().remove_tree(incidents.name(opened)) catch e {
    if not @is_link(opened) { fail e }
  }
}
