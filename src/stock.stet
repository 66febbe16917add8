// Engineers take incidents away and put them back while the recorder runs. This brings the catalog
// up to date with what they've done.
part of archive

// What the recorder last saw in the folder of incidents.
type Stock {
  folder: io.Stat? = none,
  passed_over: Map<Moment, Occupant> = Map(),  // so that each is reported only once
}

// An incident that's gone mustn't count as taking space, or as having pinned the segments that a
// new fault needs. One that has been replaced is read again.
fn Archive.take_stock(edit self) {
  in_ring = Set.of(@store.ring())
  for segment in @catalog.ring.filter(known => not in_ring.has(known)) {
    @catalog.drop_segment(segment)
  }

  @stock.folder = @store.shelf.stat()
  found = @store.shelf.survey(@store.shelf.incident_folders())
  @stock.passed_over.retain((opened, _) => found.has(opened))

  var homeless = List<Fault>()
  for position in reverse 0..@catalog.incidents.size {
    opened = @catalog.incidents[position].opened
    if not @is_as_cataloged(opened, found.get(opened)) { homeless = @forget(position) + homeless }
  }

  _ = @welcome(found)
  for edit fault in homeless {
    while found.get(fault.time) == :link { fault.time -= resolution }  // It needs a free name.
    _ = @add_fault(fault)
  }
}

fn Archive.is_as_cataloged(self, opened: Moment, found: Occupant?) -> Bool {
  saved = @catalog.usage.log(opened) else return found is none
  (some(:log(now)), some(then)) = (found, saved.stat) else return false

  // A save that finds the disk full changes just the log's time.
  now == then or (@unsaved.has(opened) and now.is_same_file(then) and now.size == then.size)
}

// Returns the faults that hadn't been saved to the incident.
fn Archive.forget(edit self, position: Int) -> List<Fault> {
  claim @catalog.usage.bytes <= (old @catalog).usage.bytes

  opened = @catalog.incidents[position].opened
  @catalog.drop_incident(position)
  @unsaved.swap_remove(opened) else []
}

// Returns whether any incident has been put back. It looks only at the names that the catalog
// lacks, and so is quick enough to come before every deletion.
pub fn Archive.admit_returned(edit self) -> Bool {
  claim if succeeds and not result { identical(self, Archive { ..old self, stock: @stock }) }

  unknown = @store.shelf.incident_folders().filter(opened => not @catalog.usage.has_log(opened))
  not unknown.is_empty() and @welcome(@store.shelf.survey(unknown))
}

// Does for the incidents that have been put back what a start does for them all.
fn Archive.welcome(edit self, found: Map<Moment, Occupant>) -> Bool {
  returned = @add_incidents(found)
  if returned.is_empty() { return false }
  for opened in returned { @store.sync_returned(opened) }
  @refill_ring()
  true
}

// Reads the incidents that the catalog lacks, and returns when each was opened.
fn Archive.add_incidents(edit self, found: Map<Moment, Occupant>) -> List<Moment> {
  claim if succeeds and result.is_empty() { identical(@catalog, old @catalog) }

  var added = List<Moment>()
  for opened, occupant in found {
    is_cataloged = @catalog.usage.has_log(opened) or @unsaved.has(opened)
    if is_cataloged or @stock.passed_over.get(opened) == occupant { continue }
    readable = Source.recorder(@store).read_incident(opened) catch e {
      match e {
        Link(link) if occupant is :link => Log.line("{link}")
        // It has only just gone, and may be back at the next look.
        Link(_) => continue
        io.Error(failure) if is_taken_away(failure, during: :rereading) => continue
        else => fail e
      }

      none
    }

    incident = readable else {
      @stock.passed_over[opened] = occupant
      continue
    }

    @catalog.add_incident(incident)
    @note_log(opened, occupant.log_stat())
    added.push(opened)
  }

  added
}

fn Archive.note_log(edit self, opened: Moment, stat: io.Stat?) {
  @catalog.set_log(opened, SavedLog { stat })
  _ = @stock.passed_over.swap_remove(opened)
}

// Incidents pin from the ring. So a segment that only another incident still has goes back into it,
// if one that was away lacks it, or if a fault could reach it, as after --before is raised.
fn Archive.refill_ring(edit self) {
  (in_ring, lacked) = (Set.of(@catalog.ring), @catalog.lacked_segments())
  reach = @latest_time() - @retention.before
  for incident in @catalog.incidents {
    wanted = incident.pins.filter(segment => {
      (segment.end > reach or lacked.has(segment)) and not in_ring.has(segment)
    })

    if not wanted.is_empty() { @store.return_to_ring(incident.opened, wanted.keys()) }
  }

  for segment in @store.ring() {
    if not in_ring.has(segment) { @catalog.add_segment(segment) }
  }
}
