// What's under an incident's name. A look for its log gives an Occupant. If there's no log, a
// listing of the folder may give a Leftover.
part of shelf

pub type Occupant =
  | log(io.Stat)  // an incident
  | link
  | unreadable  // a folder that may or may not have a log
  | no_log      // nothing, a plain file, or a folder with no log

// A bad sector is a failure here, since to take an incident for gone could mean writing over it.
fn occupant_in(shelf: io.Folder, opened: Moment) -> Occupant {
  stat = shelf.stat(file_no_follow(opened, log_name)) catch e {
    if e.reason is :link { return :link }
    if e.reason is :denied { return :unreadable }
    fail e
  }

  if stat is some(log) { :log(log) } else { :no_log }
}

fn Shelf.occupant(self, opened: Moment) -> Occupant {
  shelf = @open_to_read() catch io.Error { reason: :missing | :denied, .. } { return :unreadable }
  occupant_in(shelf, opened)
}

// One that has been put out of reach, or behind a link, counts as taken away.
pub fn Shelf.has_incident(self, opened: Moment) -> Bool { @occupant(opened) is :log(_) }

pub fn Shelf.fail_if_gone(self, opened: Moment) {
  if not @has_incident(opened) {
    fail io.error(@file_following_link(opened, log_name), :missing)
  }
}

// Returns the occupants that the recorder should read or report. One of them mustn't stop it, so a
// bad sector counts as unreadable, and a log that's a pipe or a folder is left out.
pub fn Shelf.survey(self, names: [Moment]) -> Map<Moment, Occupant> {
  shelf = @open_to_read()
  Map.of_pairs(names.filter_map(opened => {
    occupant = occupant_in(shelf, opened) catch io.Error { reason: :other, .. } { :unreadable }
    match occupant {
      :no_log => none
      :log(log) if log.kind is not :file | :link => none
      :log(_) | :link | :unreadable => some((opened, occupant))
    }
  }))
}

pub fn Occupant.log_stat(self) -> io.Stat? {
  if self is :log(stat) { stat } else { none }
}

pub fn Shelf.log_stat(self, opened: Moment) -> io.Stat? {
  (try @survey([opened]).get(opened)).log_stat()
}

// One that has just been removed takes no space.
internal fn Shelf.log_size(self, opened: Moment) -> Size { @log_stat(opened)?.size else 0 }

// The log of an incident that has been deleted for space, under the name that says so. `number`
// counts a run's deletions, since several may come in one millisecond.
pub data Tombstone { opened: Moment, time: Moment, number: Int }

internal fn Tombstone.file_no_follow(self) -> Text {
  file_no_follow(@opened, "deleted-{incidents.name(@time)}-{@number}.jsonl")
}

fn Tombstone.from_name(opened: Moment, name: Str) -> Tombstone? {
  (time, number) = (try name.strip_prefix("deleted-")?.strip_suffix(".jsonl")).cut('-')
  Tombstone { opened, time: try incidents.opened_from_name(time), number: try number?.to_int() }
}

internal type Leftover =
  | deleted(List<Tombstone>)  // a deletion for space that isn't in deleted.jsonl yet
  | half_made                 // a first save or a removal that was interrupted

// Returns none if the folder is gone, or may still be an incident. Fails for a plain file.
internal fn Shelf.leftover(self, opened: Moment) -> Leftover? {
  claim if succeeds and result is some(:half_made) {
    io.Folder.stat(_, file_no_follow(opened, log_name)) returned none
  }

  occupant = @occupant(opened)
  if occupant is :log(_) | :link { return none }
  folder = @folder_following_link(opened)
  names = io.list_names(folder) catch io.Error { reason: :missing, .. } { return none }
  tombstones = names.filter_map(name => Tombstone.from_name(opened, name))
  if not tombstones.is_empty() { return :deleted(tombstones) }

  // It goes by the listing too, since an incident that's away for a moment also has no log.
  if occupant is :no_log and not names.has(log_name) { :half_made } else { none }
}

pub data Link { opened: Moment }

pub Link is Shown {
  fn text(self) -> LogLine { "incident {incidents.name(@opened)} is a link" }
}

internal fn is_link(path: Path) -> Bool { io.stat_no_follow(path)?.kind == :link }

// Whether the occupant is a link. This doesn't look inside the folder, so it's quicker, and damage
// there can't make it fail.
internal fn Shelf.is_link(self, opened: Moment) -> Bool { is_link(@folder_following_link(opened)) }

pub fn Shelf.refuse_link(self, opened: Moment) {
  if @is_link(opened) { fail Link { opened } }
}
