// The DEST of a `collect`, and the drafts that become its copies (see collection.stet).
import error
import io
import ../incidents
import ../segments { Segment }
import ./collection { Collection, scratch_name, update_name }
import ./logs { FaultLog }
import ./shelf { file_no_follow, log_name }
import ./source { Source }

// A collection that no other `collect` can change.
pub type Dest { pub readonly copies: Collection, lock: io.Lock }

pub fn Dest.open_or_make(top: Path, source: Source) -> Dest {
  copies = Collection.at(top)

  // If the folder of copies led back into FOLDER, an incident would pass for its own copy.
  for path in [top, copies.shelf.path] {
    if io.is_within(path, source.top()) or io.is_same_file(path, source.top()) {
      fail error.other("{path.display()} is {source.top().display()}, or is inside it")
    }
  }

  refuse_recorders(top)
  io.make_folders(top)
  lock = Source.collection(copies).lock_out_collectors()
  refuse_recorders(top)  // One may have run there since the first look.
  io.make_folders(copies.shelf.path)
  Dest { copies, lock }
}

fn refuse_recorders(top: Path) {
  if Source.open(top) is :recorder(store) and store.exists() {
    fail error.other("{top.display()} is a recorder's folder")
  }
}

// Returns none if the incident has no copy.
pub fn Dest.read_log(self, opened: Moment) -> FaultLog? {
  Source.collection(@copies).read_log(opened)
}

// The files that are being written for one copy.
pub type Draft { copies: Collection, pub readonly is_empty: Bool = true }

pub fn Dest.draft(self) -> Draft { Draft { copies: @copies } }

pub fn Draft.add_log(edit self, log: FaultLog) { @add(log_name, log.contents) }

pub fn Draft.add_segment(edit self, segment: Segment, contents: [u8]) {
  @add(segment.name(), contents)
}

// Each file is synced by itself, since a backlog of writes to a slow stick can stall other disks.
fn Draft.add(edit self, name: Str, contents: [u8]) {
  claim if succeeds { io.File.sync returned _ }
  claim before io.File.sync(_) { io.File.add(_, contents) returned _ }

  folder = @copies.scratch_folder()
  if @is_empty {
    @copies.clear_scratch()
    io.make_folders(folder, durable: false)
    @is_empty = false
  }

  file = io.create_new("{folder}/{name}", replacing: none)
  file.add(contents)
  file.sync()
}

pub fn Dest.publish(self, opened: Moment, take draft: Draft) {
  claim never uses io.rename
  claim before io.Folder.rename(_, _, _, durable) {
    durable and io.sync(draft.copies.scratch_folder()) returned _
  }

  io.sync(draft.copies.scratch_folder())
  folder = @copies.shelf.open_to_edit()
  name = incidents.name(opened)
  if not folder.exists(name) { return folder.rename(scratch_name, name) }

  folder.rename(scratch_name, file_no_follow(opened, update_name))
  @copies.finish_update(opened)
}

// A copy may be the work of a run that was killed before it could sync, or of `cp -r`.
pub fn Dest.sync_copy(self, opened: Moment) {
  claim if succeeds {
    io.sync_tree(@copies.shelf.folder_following_link(opened)) returned _
      and io.sync(@copies.shelf.path) returned _
  }

  @copies.shelf.sync_incident(opened)
}
