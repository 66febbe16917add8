// The files that record which incidents were deleted for space.
//
//     deleted.jsonl                          the deletions, one to a line, oldest first
//     deleted.new                            a shorter or mended one, on its way into place
//     deleted.spare                          room that's held for the next line
//     incidents/NAME/deleted-TIME-N.jsonl    a tombstone: the log of an incident that has just gone
//
// One rename turns a log into a tombstone, which takes the incident off one list and puts it on the
// other, and needs no room on the disk. The tombstone stays until deleted.jsonl has its line.
part of store

fn Store.record_file(self) -> Path { "{@top}/deleted.jsonl" }

// Deletes an incident for space. Returns false if an engineer had already taken it.
pub fn Store.delete_for_space(self, tombstone: Tombstone) -> Bool {
  // It's off the list before it loses a segment.
  claim before Store.remove_pins(_, folder) {
    folder == tombstone.opened and Store.rename_log(_, tombstone) returned true
  }

  claim if succeeds and result { Store.rename_log(_, tombstone) returned true }

  opened = tombstone.opened
  if not @shelf.has_incident(opened) or not @rename_log(tombstone) { return false }
  @remove_pins(opened)
  true
}

// Returns false if the log is gone.
fn Store.rename_log(self, tombstone: Tombstone) -> Bool {
  claim if succeeds and result {
    io.Folder.rename(
      _,
      file_no_follow(tombstone.opened, log_name),
      tombstone.file_no_follow(),
      durable: true,
    ) returned _
      or io.Folder.remove(_, file_no_follow(tombstone.opened, log_name), durable: true) returned _
  }

  claim before io.Folder.remove(_) { io.Folder.rename failed io.Error { reason: :full, .. } }

  folder = @shelf.open_to_edit()
  log = file_no_follow(tombstone.opened, log_name)
  folder.rename(log, tombstone.file_no_follow()) catch e {
    if is_taken_away(e) { return false }
    if e.reason is not :full { fail e }

    // Even a name can need a new block, and the space has to be freed all the same.
    folder.remove(log)
  }

  true
}

// This is synced, since some file systems can't use the space again before that.
pub fn Store.remove_pins(self, opened: Moment) {
  {
    folder = @shelf.open_to_edit()
    for name in folder.list_names(incidents.name(opened)) {
      if Segment.from_name(name) is not none {
        folder.remove(file_no_follow(opened, name), durable: false)
      }
    }

    folder.sync(incidents.name(opened))
  } catch e {
    // A full disk mustn't stop a deletion. A call is denied if a link takes the folder's place in
    // the middle of it, and only a second look can tell that from a lack of permission.
    if not is_taken_away(e) and e.reason is not :full and not @shelf.is_link(opened) { fail e }
  }
}

// The folder is left alone if an engineer has put the incident back in it.
pub fn Store.remove_tombstone(self, opened: Moment) {
  claim never uses io.remove_tree
  claim before io.Folder.remove_tree(_) { Shelf.has_incident(_, opened) returned false }

  if not @shelf.has_incident(opened) { @shelf.remove_folder(opened) }
}

// Returns them in the order in which they were made.
pub fn Store.tombstones(self) -> List<Tombstone> {
  var found = List<Tombstone>()
  for opened in @shelf.incident_folders() {
    leftover = @shelf.leftover(opened) catch e { pass_over<Leftover>(e) }
    if leftover is some(:deleted(tombstones)) { found.extend(tombstones) }
  }

  found.sorted_by(tombstone => (tombstone.time, tombstone.number))
}

// Returns none if it's gone, or has no fault that can be read.
pub fn Store.read_tombstone(self, tombstone: Tombstone) -> Deletion? {
  incident = {
    file = @shelf.open_to_read().open(tombstone.file_no_follow())
    OpenLog.of(file, tombstone.opened).incident()
  } catch e {
    return pass_over(e)
  }

  Deletion.of(try incident, tombstone.time)
}

const spare_bytes = 8192

fn Store.spare_file(self) -> Path { "{@top}/deleted.spare" }

// Returns how much room is held, which is 0 if the disk won't give it.
pub fn Store.hold_spare(self) -> Int {
  {
    if io.stat(@spare_file())?.size != spare_bytes {
      io.save(@spare_file(), " ".repeat(spare_bytes), durable: false)
    }
  } catch _ {
    return 0
  }

  spare_bytes
}

pub fn Store.release_spare(self) { io.remove(@spare_file()) }

// A file that can't be added to is replaced, so that it can't keep the recorder from running.
pub fn Store.append_deletion(self, earlier: [Deletion], deletion: Deletion) {
  claim if succeeds {
    io.append_lines(@record_file(), deletion.line()) returned _
      or Store.replace_deletions returned _
  }

  io.append_lines(@record_file(), deletion.line()) catch e {
    if not is_unreadable(e) and e.reason is not :changed { fail e }
    Log.line("replacing {e}")
    @replace_deletions(earlier + [deletion])
  }
}

// Unlike a plain save, this works whatever the old file's permissions are.
pub fn Store.replace_deletions(self, deletions: [Deletion]) {
  draft: Path = "{@top}/deleted.new"
  io.save(draft, deletions.map(deletion => deletion.line()).join(""))
  io.rename(draft, @record_file())
}

// A crash can tear a line, so one that can't be read is reported and passed over.
pub fn Store.read_deletions(self) -> List<Deletion> {
  contents = read_or_pass_over(@record_file()) else return []
  contents.split('\n').filter(line => not line.is_empty()).filter_map(line => {
    json.decode<Deletion>(line) catch _ {
      Log.line("deleted.jsonl has a line that can't be read")
      return none
    }
  })
}
