// Deletes what has to go when space runs out.
part of archive

// Readings leave this much of the disk free, so that faults and links can still be saved.
const reserve_bytes = 4 << 20

// The incidents' folders have been listed since the last choice of what to delete, so that one
// that has been put back takes its turn.
spec fn has_looked_again() -> Bool {
  Shelf.incident_folders returned _
    and after Catalog.victim(_) returned _ { Shelf.incident_folders returned _ }
}

// Deletes what it has to for the open segment to grow from `size` to `new_size`. Returns false if
// there's no room even so.
pub fn Archive.make_room(edit self, clock: Timeline, size: Int, new_size: Int) -> Bool {
  // While the disk has its reserve to spare, nothing goes unless --max-size would be passed.
  claim before Archive.delete_victim(archive) {
    archive.catalog.usage.bytes + on_disk(new_size) > archive.retention.max_bytes
      or any Store.free_bytes(_) returned some(free) {
        free - (on_disk(new_size) - on_disk(size)) < reserve_bytes
      }
  }

  // Within --min-size, only --max-size costs an incident.
  claim before Archive.delete_for_space(archive, _, _) {
    archive.catalog.usage.bytes + on_disk(new_size) > archive.retention.max_bytes
      or not archive.is_within_min_size(size)
  }

  claim before Catalog.victim(_) { has_looked_again() }
  claim if succeeds and result {
    @catalog.usage.bytes + on_disk(new_size) <= @retention.max_bytes
  }

  var limit = @retention.max_bytes, disk_lacks = 0
  wanted = @catalog.usage.bytes + on_disk(new_size)
  if @store.free_bytes() is some(free) {
    (now, seen) = (Clock.monotonic(), @catalog.usage.bytes + on_disk(size) + free - reserve_bytes)
    allowed = @allowance.bytes(now, seen)
    disk_lacks = wanted - allowed
    if disk_lacks > 0 { @allowance.note_shortage(now, seen) }
    limit = min(limit, allowed)
  }

  if on_disk(new_size) > limit { return false }  // Deleting everything wouldn't help.
  if wanted <= limit { return true }
  spec lacked_at_first = disk_lacks
  if @is_count_in_doubt(size) {
    counted = @catalog.usage.bytes
    @take_stock()
    disk_lacks -= max(counted - @catalog.usage.bytes, 0)  // What's gone needn't be deleted.
  }

  loop {
    invariant disk_lacks <= lacked_at_first

    is_over_max = @catalog.usage.bytes + on_disk(new_size) > @retention.max_bytes
    if not is_over_max and disk_lacks <= 0 { return true }
    if @look_for_returned() { continue }
    disk_lacks -= @delete_victim(clock, size, is_over_max) else return false
  }
}

// Takes over a segment that the disk had no room for. A quota or a lack of inodes doesn't show in
// the free space, so `make_room` can't be relied on to delete anything.
pub fn Archive.note_failed_write(edit self, clock: Timeline) {
  claim before Archive.delete_for_space(archive, _, _) { not archive.is_within_min_size(0) }
  claim before Catalog.victim(_) { has_looked_again() }

  @stranded = @store.find_stranded()
  if @is_count_in_doubt(open_size: 0) { @take_stock() }
  if not @look_for_returned() { _ = @delete_victim(clock, open_size: 0) }
}

// Whether the recorder's files, with an open segment of this size, take --min-size or less.
fn Archive.is_within_min_size(self, open_size: Int) -> Bool {
  min_bytes = @retention.min_bytes else return false
  unsealed = on_disk(open_size) + @stranded.sum(segment => on_disk(segment.size))
  @catalog.usage.bytes + unsealed <= min_bytes
}

// Whether an incident may have been replaced since stock was taken, or one that has been taken away
// may be what puts the others past --min-size.
fn Archive.is_count_in_doubt(self, open_size: Int) -> Bool {
  is_past_min_size = @retention.min_bytes is not none and not @is_within_min_size(open_size)
  is_past_min_size or @has_shelf_changed()
}

// Deletes one thing, for the disk's sake unless `is_over_max`. Returns how many bytes that freed,
// or none if nothing may go.
fn Archive.delete_victim(
  edit self,
  clock: Timeline,
  open_size: Int,
  is_over_max: Bool = false,
) -> Int? {
  claim @catalog.usage.bytes <= (old @catalog).usage.bytes

  // What a fault to come could need goes only after every finished incident that may go.
  claim before Archive.discard(archive, segment) {
    archive.is_out_of_reach(segment)
      or not archive.catalog.has_finished(archive.settled)
      or (not is_over_max and archive.is_within_min_size(open_size))
  }

  counted = @catalog.usage.bytes
  may_delete_incident = is_over_max or not @is_within_min_size(open_size)
  match try @catalog.victim(@horizon(), @settled, may_delete_incident) {
    :segment(segment) => @discard(segment)
    :incident(position) => @delete_for_space(position, clock.now())
  }

  counted - @catalog.usage.bytes
}

fn Archive.delete_for_space(edit self, position: Int, now: Moment) {
  proved require @catalog.is_next_to_delete(position, @settled)

  incident = @catalog.incidents[position]
  @deletion_record.delete_for_space(
    @store,
    Deletion.of(incident, now),
    @catalog.usage.bytes_only_in(incident.pins),
  )
  Log.line("deleted {incident.worst.severity} incident {incidents.name(incident.opened)} for space")
  _ = @forget(position)
  @note_shelf()  // This change is no reason to take stock.
}
