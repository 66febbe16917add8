// The record of the incidents that were deleted for space.
import io
import ./deletions { Deletion }
import ./store { Store }

// The recorder's side of the record.
pub type History {
  owed: Deque<Deletion> = Deque(),  // those whose lines aren't on the disk yet, oldest first
}

pub fn History.new() -> History { History {} }

pub fn History.add(edit self, store: Store, take deletion: Deletion) {
  @owed.push_back(deletion)
  @catch_up(store)
}

// Writes the lines that are owed, as far as the disk has room.
pub fn History.catch_up(edit self, store: Store) {
  while @owed.first() is some(deletion) {
    store.add_to_history(deletion) catch io.Error { reason: :full, .. } { return }
    _ = @owed.pop_front()
  }
}

// Returns the deletions in the order in which they came. It takes no lock.
pub fn shown(store: Store) -> List<Deletion> {
  if store.is_collection { return [] }
  _ = store.incident_folders()  // This fails unless it's a recorder's folder.
  store.read_history()
}
