// Engineers take incidents away and put them back while the recorder runs. This brings the catalog
// up to date with what they've done, in one of two ways. `take_stock` compares every log and the
// ring with the catalog, while `look_for_returned` only looks for new names.
part of archive

// What the recorder last saw of the shelf, besides the incidents that are in the catalog.
type Stock {
  shelf_stat: io.Stat? = none,
  passed_over: Map<Moment, Occupant> = Map(),  // so that each is reported only once
}

fn Archive.note_shelf(edit self) { @stock.shelf_stat = @store.shelf.stat() }
fn Archive.has_shelf_changed(self) -> Bool { @store.shelf.stat() != @stock.shelf_stat }

// An incident that's gone mustn't count as taking space, or as having pinned the segments that a
// new fault needs. One that has been replaced is read again.
fn Archive.take_stock(edit self) {
  in_ring = Set.of(@store.ring())
  for segment in @catalog.ring.filter(known => not in_ring.has(known)) {
    @catalog.drop_segment(segment)
  }

  @note_shelf()
  found = @store.shelf.survey(@store.shelf.incident_folders())
  @stock.passed_over.retain((opened, _) => found.has(opened))

  var homeless = List<Fault>()
  for position in reverse 0..@catalog.incidents.size {
    opened = @catalog.incidents[position].opened
    if not @is_as_cataloged(opened, found.get(opened)) { homeless = @forget(position) + homeless }
  }

  _ = @admit_returned(found)
  for edit fault in homeless {
    while found.get(fault.time) == :link { fault.time -= resolution }  // It needs a free name.
    _ = @add_fault(fault)
  }
}

fn Archive.is_as_cataloged(self, opened: Moment, found: Occupant?) -> Bool {
  saved = @catalog.usage.log(opened) else return found is none
  (some(:log(now)), some(then)) = (found, saved.stat) else return false

  // A save that finds the disk full changes just the log's time.
  now == then or (@unsaved.has(opened) and now.is_same_file(then) and now.size == then.size)
}

// Returns the faults that hadn't been saved to the incident.
fn Archive.forget(edit self, position: Int) -> List<Fault> {
  claim @catalog.usage.bytes <= (old @catalog).usage.bytes

  opened = @catalog.incidents[position].opened
  @catalog.drop_incident(position)
  @unsaved.swap_remove(opened) else []
}

// Admits the incidents that have been put back, and returns whether there were any. It's quick
// enough to come before every deletion.
pub fn Archive.look_for_returned(edit self) -> Bool {
  claim if succeeds and not result { identical(self, Archive { ..old self, stock: @stock }) }

  unknown = @store.shelf.incident_folders().filter(opened => not @catalog.usage.has_log(opened))
  not unknown.is_empty() and @admit_returned(@store.shelf.survey(unknown))
}

// Does for those of `found` that have been put back what a start does for every incident.
fn Archive.admit_returned(edit self, found: Map<Moment, Occupant>) -> Bool {
  returned = @read_into_catalog(found)
  if returned.is_empty() { return false }
  for opened in returned { @store.sync_returned(opened) }
  @refill_ring()
  true
}

// Reads the incidents that the catalog lacks, and returns when each was opened.
fn Archive.read_into_catalog(edit self, found: Map<Moment, Occupant>) -> List<Moment> {
  claim if succeeds and result.is_empty() { identical(@catalog, old @catalog) }

  var added = List<Moment>()
  for opened, occupant in found {
    is_cataloged = @catalog.usage.has_log(opened) or @unsaved.has(opened)
    if is_cataloged or @stock.passed_over.get(opened) == occupant { continue }
    readable = Source.recorder(@store).read_incident(opened) catch e {
      match e {
        Link(link) if occupant is :link => Log.line("{link}")
        // It has only just gone, and may be back at the next look.
        Link(_) => continue
        io.Error(failure) if is_taken_away(failure, during: :rereading) => continue
        else => fail e
      }

      none
    }

    incident = readable else {
      @stock.passed_over[opened] = occupant
      continue
    }

    @catalog.add_incident(incident)
    @note_log(opened, occupant.log_stat())
    added.push(opened)
  }

  added
}

fn Archive.note_log(edit self, opened: Moment, stat: io.Stat?) {
  @catalog.set_log(opened, SavedLog { stat })
  _ = @stock.passed_over.swap_remove(opened)
}

// Incidents pin from the ring. So a segment that only another incident still has goes back into it,
// if one that was away lacks it, or if a fault could reach it, as after --before is raised.
fn Archive.refill_ring(edit self) {
  (in_ring, lacked) = (Set.of(@catalog.ring), @catalog.lacked_segments())
  reach = @latest_time() - @retention.before
  for incident in @catalog.incidents {
    wanted = incident.pins.filter(segment => {
      (segment.end > reach or lacked.has(segment)) and not in_ring.has(segment)
    })

    if not wanted.is_empty() { @store.return_to_ring(incident.opened, wanted.keys()) }
  }

  for segment in @store.ring() {
    if not in_ring.has(segment) { @catalog.add_segment(segment) }
  }
}
