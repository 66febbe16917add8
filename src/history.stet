// The record of the incidents that were deleted for space.
import io
import ./deletions { Deletion }
import ./store { Store, Tombstone }

// The recorder's side of the record.
pub type History {
  owed: Deque<Deletion> = Deque(),  // those whose lines aren't on the disk yet, oldest first
  count: Int = 0,                   // how many this run has deleted
}

// Picks up the deletions that the last run left unfinished.
pub fn History.load(store: Store) -> History {
  var history = History {}
  for tombstone in store.tombstones() {
    store.remove_pins(tombstone.opened)
    history.owed.push_back(store.read_tombstone(tombstone) else continue)
  }

  history
}

// Deletes an incident and records that, unless it has already been taken away.
pub fn History.delete(edit self, store: Store, take deletion: Deletion) {
  @count += 1
  tombstone = Tombstone { opened: deletion.opened, time: deletion.time, number: @count }
  if not store.bury(tombstone) { return }
  @owed.push_back(deletion)
  @catch_up(store)
}

// Writes the lines that are owed, as far as the disk has room.
pub fn History.catch_up(edit self, store: Store) {
  while @owed.first() is some(deletion) {
    {
      store.add_to_history(deletion)
      store.remove_tombstone(deletion.opened)
    } catch io.Error { reason: :full, .. } {
      return
    }

    _ = @owed.pop_front()
  }
}

// Returns the deletions in the order in which they came. It takes no lock.
pub fn shown(store: Store) -> List<Deletion> {
  if store.is_collection { return [] }

  // A line is written before its tombstone goes, so in this order no deletion can slip by.
  unwritten = store.tombstones().filter_map(tombstone => store.read_tombstone(tombstone))
  all = store.read_history() + unwritten
  deletions.once_each(all).filter(deletion => not store.has_incident(deletion.opened))
}
