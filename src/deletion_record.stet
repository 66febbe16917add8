// The record of the incidents that were deleted for space: when its lines are written, shown and
// forgotten. deletions.stet has the lines, and disk/deletion_files.stet the files.
import io
import ./deletions { Deletion }
import ./disk/shelf { Shelf, Tombstone }
import ./disk/source { Source }
import ./disk/store { Store }
import ./spans { resolution }
import ./usage { on_disk }

// The record may always have this much room, which isn't counted, so that a few deletions never
// cost another incident.
const min_room = 32 << 10

// The recorder rewrites the record between two readings, and within the disk's reserve.
const max_room = 4 << 20

// The recorder's side of the record.
pub type DeletionRecord {
  room: Int,  // in bytes. It has a limit so that the recorder can run forever.
  written: List<Deletion>,  // those that deleted.jsonl has, oldest first
  size: Int,  // that of their lines
  owed: Deque<Deletion> = Deque(),  // those whose lines aren't on the disk yet, oldest first
  count: Int = 0,  // how many this run has deleted
  // A deletion frees its log only once its line is written, so some room is held for that line.
  spare_bytes: Int,
}

// Picks up the deletions that the last run left unfinished.
pub fn DeletionRecord.load(store: Store, max_bytes: Int) -> DeletionRecord {
  room = (max_bytes / 16).clamp(min_room, max_room)
  written = store.read_deletions()
  var record = DeletionRecord {
    room,
    size: deletions.size_of(written),
    written,
    spare_bytes: store.hold_spare(),
  }

  for tombstone in store.tombstones() {
    store.remove_pins(tombstone.opened)
    record.owed.push_back(store.read_tombstone(tombstone) else continue)
  }

  record.trim(store)
  record
}

// What counts toward --max-size. One huge message mustn't take the room of the readings.
pub fn DeletionRecord.counted_bytes(self) -> Int {
  on_disk(@size.clamp(min_room, @room) - min_room)
}

fn DeletionRecord.all(self) -> List<Deletion> { @written + @owed.map(deletion => copy deletion) }

pub fn DeletionRecord.latest_time(self) -> Moment {
  @all().map(deletion => deletion.time).max() else Moment.epoch()
}

// Returns the first time from `wanted` on that isn't the name of a deleted incident, or `taken`.
pub fn DeletionRecord.unused_time(self, wanted: Moment, taken: [Moment]) -> Moment {
  claim result >= wanted

  used = Set.of(@all().map(deletion => deletion.opened) + taken)
  var time = wanted
  while used.has(time) { time += resolution }
  time
}

// Deletes an incident and records that, unless it has already been taken away. Its segments free
// `freed_bytes`.
pub fn DeletionRecord.delete_for_space(
  edit self,
  store: Store,
  deletion: Deletion,
  freed_bytes: Int,
) {
  // One that an engineer had taken isn't recorded.
  claim before DeletionRecord.catch_up(_, _) { Store.delete_for_space returned true }

  @count += 1
  tombstone = Tombstone { opened: deletion.opened, time: deletion.time, number: @count }
  if not store.delete_for_space(tombstone) { return }
  frees_too_little = @owed.is_empty() and freed_bytes + @spare_bytes < deletion.line().size
  @owed.push_back(deletion)
  @catch_up(store)

  // Only the tombstone's own room is left. Holding on to that would cost every other incident.
  if frees_too_little and not @owed.is_empty() {
    store.remove_tombstone(deletion.opened)
    @catch_up(store)
  }
}

// Writes the lines that are owed, as far as the disk has room.
pub fn DeletionRecord.catch_up(edit self, store: Store) {
  claim before Store.remove_tombstone(_, opened) {
    any Store.append_deletion(_, _, deletion) returned _ { deletion.opened == opened }
  }

  while @owed.first() is some(deletion) {
    {
      store.append_deletion(@written, deletion)
      store.remove_tombstone(deletion.opened)
    } catch io.Error { reason: :full, .. } {
      if @spare_bytes == 0 { return }
      store.release_spare()
      @spare_bytes = 0
      continue
    }

    @size += deletion.line().size
    @written.push(deletion)
    _ = @owed.pop_front()
    @trim(store)
  }

  if @spare_bytes == 0 { @spare_bytes = store.hold_spare() }
}

// Forgets the oldest deletions if the record has outgrown its room, and enough of them that this is
// seldom needed. If the disk is too full for that, it's tried again after the next line.
fn DeletionRecord.trim(edit self, store: Store) {
  if @size <= @room { return }
  kept = copy @written[deletions.excess(@written, @room / 4 * 3)..]
  store.replace_deletions(kept) catch io.Error { reason: :full, .. } { return }
  @size = deletions.size_of(kept)
  @written = kept
}

// Returns the deletions in the order in which they came. It takes no lock.
pub fn shown(source: Source) -> List<Deletion> {
  claim if succeeds { deletions.are_distinct(result) }
  claim if succeeds {
    every deletion in result { Shelf.has_incident(_, deletion.opened) returned false }
  }

  :recorder(store) = source else return []

  // A line is written before its tombstone goes, so in this order no deletion can slip by.
  unwritten = store.tombstones().filter_map(tombstone => store.read_tombstone(tombstone))
  all = store.read_deletions() + unwritten
  deletions.once_each(all.filter(deletion => not store.shelf.has_incident(deletion.opened)))
}
