// Removes the incidents that have been collected, and what an interrupted run left half made.
part of store

// How much an incident had when it was read. Its log and its pins are only ever added to.
pub data Mark { log_size: Int, pin_count: Int }

// Removes an incident that has been collected, unless it has changed or gone since it was read.
// Only the holder of the recorder's lock may call this, so that no fault can come in between.
pub fn Store.remove_collected(self, opened: Moment, mark: Mark) -> Bool {
  claim before Store.remove_incident(_, removed) {
    Shelf.log_size(_, removed) returned mark.log_size
      and any Shelf.segments_of(_, listed) returned pins {
        listed == removed and pins.size == mark.pin_count
      }
  }

  if @shelf.log_size(opened) != mark.log_size or @shelf.segments_of(opened).size != mark.pin_count {
    return false
  }

  @remove_incident(opened)
  true
}

// The log goes first, so that a crash can't leave an incident that has lost some of its segments.
pub fn Store.remove_incident(self, opened: Moment) {
  claim never uses io.remove_tree
  claim before io.Folder.remove_tree(_) {
    io.Folder.remove(_, file_no_follow(opened, log_name), durable: true) returned _
  }

  @shelf.open_to_edit().remove(file_no_follow(opened, log_name))
  @shelf.remove_folder(opened)
}

// Removes the folders that an interrupted removal left with no log.
pub fn Store.finish_removals(self) {
  claim before Store.remove_incident(_, opened) { last Store.is_half_made(_, opened) returned true }

  for opened in @shelf.incident_folders() {
    if @is_half_made(opened) { @remove_incident(opened) }
  }

  io.sync(@shelf.path)  // An earlier run may have done all but this.
}

// Clears away what a killed run left half made. Whatever else it wrote may only be in the page
// cache, so that's synced before this run relies on it.
pub fn Store.tidy(self) {
  claim if succeeds { io.sync_tree(@top) returned _ }
  claim never uses io.remove_tree
  claim before io.Folder.remove_tree(_, name, _) {
    last Store.is_half_made(_, opened) returned true and name == incidents.name(opened)
  }

  _ = file_changes.remove_temps(@top)
  for opened in @shelf.incident_folders() {
    if @is_half_made(opened) { @shelf.remove_folder(opened) }
  }

  // It's denied if a folder is swapped for a link just as it gets there.
  io.sync_tree(@top) catch io.Error { reason: :denied, .. } { io.sync_tree(@top) }
}

// A folder that can't be read is left alone. `tombstones` is what reports it.
fn Store.is_half_made(self, opened: Moment) -> Bool {
  claim if succeeds and result { Shelf.leftover(@shelf, opened) returned some(:half_made) }

  leftover = @shelf.leftover(opened) catch e {
    if is_unreadable(e) { return false }
    fail e
  }

  leftover is some(:half_made)
}
