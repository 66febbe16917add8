// A collection is the DEST of `collect`. It needs no hard links, and may hold other people's files.
//
//     moments-copies/NAME/    a copy, with the same files as the incident's folder
//     moments-copies/scratch/ a draft, which only a rename makes part of the collection
part of store

fn copies_in(top: Path) -> Path { "{top}/moments-copies" }
fn Store.scratch_folder(self) -> Path { "{copies_in(@top)}/scratch" }

pub type Collection { pub readonly copies: Store }

pub fn Collection.open_or_make(top: Path) -> Collection {
  io.make_folders(copies_in(top))
  Collection { copies: Store { top, is_collection: true } }
}

pub fn Store.clear_scratch(self) { io.remove_tree(@scratch_folder()) }

// The files that are being written for one copy.
pub type Draft { folder: Path, pub readonly is_empty: Bool = true }

pub fn Collection.draft(self) -> Draft { Draft { folder: @copies.scratch_folder() } }

pub fn Draft.add_log(edit self, log: FaultLog) { @add(log_name, log.contents) }

pub fn Draft.add_segment(edit self, segment: Segment, contents: [u8]) {
  @add(segment.name(), contents)
}

// Each file is synced by itself, since a backlog of writes to a slow stick can stall other disks.
fn Draft.add(edit self, name: Str, contents: [u8]) {
  if @is_empty {
    io.remove_tree(@folder)
    io.make_folders(@folder, durable: false)
    @is_empty = false
  }

  file = io.create_new("{@folder}/{name}", replacing: none)
  file.add(contents)
  file.sync()
}

pub fn Collection.publish(self, opened: Moment, take draft: Draft) {
  io.sync(draft.folder)
  io.rename(draft.folder, @copies.folder_of(opened))
}
