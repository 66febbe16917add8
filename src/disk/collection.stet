// A collection is the DEST of `collect`. It needs no hard links, and may hold other people's files.
//
//     moments-copies/NAME/         a copy, with the same files as the incident's folder
//     moments-copies/NAME/update/  newer files of that copy, on their way into its folder
//     moments-copies/scratch/      a draft, or a folder that's being removed
//
// One rename turns a draft into a copy or an update. Readers look in the update first, so a copy
// changes all at once, however far its files have got.
part of store

const update_name = "update"
const scratch_name = "scratch"

fn copies_in(top: Path) -> Path { "{top}/moments-copies" }

fn Store.update_folder(self, opened: Moment) -> Path {
  "{@shelf.folder_following_link(opened)}/{update_name}"
}

fn Store.scratch_folder(self) -> Path { "{copies_in(@top)}/{scratch_name}" }

// Long enough to outlast a `collect` that's only testing the lock.
const lock_patience = 100ms

// The lock is held by a `collect` that's changing the folder. A recorder holds the top of its own.
fn Store.lock_out_collectors(self, shared: Bool = false) -> io.Lock {
  folder = if @is_recorders() { @shelf.path } else { @top }
  io.lock("{folder}/", lock_patience, shared) catch io.Error { reason: :busy, .. } {
    fail error.other("another collect is changing {@top.display()}")
  }
}

// Opens the FOLDER of `collect`. A run that won't change it keeps no other run out.
pub fn Store.open_source(top: Path, will_change: Bool) -> (Store, io.Lock?) {
  source = Store.open(top)
  if not source.is_collection and not source.is_recorders() {
    if not io.exists(top) { fail io.error(top, :missing) }
    fail error.other("{top.display()} is neither a recorder's folder nor an earlier DEST")
  }

  lock = source.lock_out_collectors(shared: not will_change)
  (source, if will_change { lock } else { none })
}

// A collection that no other `collect` can change.
pub type Collection { pub readonly copies: Store, lock: io.Lock }

pub fn Collection.open_or_make(top: Path, source: Store) -> Collection {
  // If the folder of copies led back into FOLDER, an incident would pass for its own copy.
  for path in [top, copies_in(top)] {
    if io.is_within(path, source.top) or io.is_same_file(path, source.top) {
      fail error.other("{path.display()} is {source.top.display()}, or is inside it")
    }
  }

  refuse_recorders(top)
  io.make_folders(top)
  copies = Store.of_copies(top)
  lock = copies.lock_out_collectors()
  refuse_recorders(top)  // One may have run there since the first look.
  io.make_folders(copies_in(top))
  Collection { copies, lock }
}

fn refuse_recorders(top: Path) {
  if Store.open(top).is_recorders() { fail error.other("{top.display()} is a recorder's folder") }
}

pub fn Store.clear_scratch(self) {
  if not io.exists(@scratch_folder()) { return }

  // If it was a copy, a power cut mustn't give it back its name once some of its files are gone.
  io.sync(@shelf.path)
  io.remove_tree(@scratch_folder())
}

// Deals with what an interrupted run left. Trouble with one copy mustn't hold up the others.
pub fn Store.tidy_copies(self) {
  for opened in @shelf.incident_folders() {
    @finish_update(opened) catch e {
      match e {
        Link(link) => Log.line("{link}")
        io.Error(failure) => Log.line("passed over {failure}")
      }
    }
  }

  {
    @clear_scratch()
    io.sync(@shelf.path)  // An earlier run may have done all but this.
  } catch e {
    Log.line("passed over {e}")
  }
}

fn Store.finish_update(self, opened: Moment) {
  @shelf.refuse_link(opened)
  if not io.exists(@update_folder(opened)) { return }
  folder = @shelf.open_to_edit()
  update = file_no_follow(opened, update_name)

  // A killed run may not have synced it, and a power cut mustn't take back just a part.
  io.sync(@shelf.folder_following_link(opened))
  for name in folder.list_names(update) {
    folder.rename("{update}/{name}", file_no_follow(opened, name))
  }

  @throw_away(update)
}

// The files that are being written for one copy.
pub type Draft { copies: Store, pub readonly is_empty: Bool = true }

pub fn Collection.draft(self) -> Draft { Draft { copies: @copies } }

pub fn Draft.add_log(edit self, log: FaultLog) { @add(log_name, log.contents) }

pub fn Draft.add_segment(edit self, segment: Segment, contents: [u8]) {
  @add(segment.name(), contents)
}

// Each file is synced by itself, since a backlog of writes to a slow stick can stall other disks.
fn Draft.add(edit self, name: Str, contents: [u8]) {
  claim if succeeds { io.File.sync returned _ }
  claim before io.File.sync(_) { io.File.add(_, contents) returned _ }

  folder = @copies.scratch_folder()
  if @is_empty {
    @copies.clear_scratch()
    io.make_folders(folder, durable: false)
    @is_empty = false
  }

  file = io.create_new("{folder}/{name}", replacing: none)
  file.add(contents)
  file.sync()
}

pub fn Collection.publish(self, opened: Moment, take draft: Draft) {
  claim never uses io.rename
  claim before io.Folder.rename(_, _, _, durable) {
    durable and io.sync(draft.copies.scratch_folder()) returned _
  }

  io.sync(draft.copies.scratch_folder())
  folder = @copies.shelf.open_to_edit()
  name = incidents.name(opened)
  if not folder.exists(name) { return folder.rename(scratch_name, name) }

  folder.rename(scratch_name, file_no_follow(opened, update_name))
  @copies.finish_update(opened)
}

// A copy may be the work of a run that was killed before it could sync, or of `cp -r`.
pub fn Collection.sync_copy(self, opened: Moment) {
  claim if succeeds {
    io.sync_tree(@copies.shelf.folder_following_link(opened)) returned _
      and io.sync(@copies.shelf.path) returned _
  }

  @copies.shelf.sync_incident(opened)
}

// The copy goes all at once, with any update that it has.
pub fn Store.remove_copy(self, opened: Moment) {
  @shelf.refuse_link(opened)
  @throw_away(incidents.name(opened))
}

// If this is interrupted, the next run finds the scratch folder, and makes the removal last.
fn Store.throw_away(self, folder: Str) {
  @clear_scratch()
  @shelf.open_to_edit().rename(folder, scratch_name)
  @clear_scratch()
}
