// What `list`, `export` and `collect` read, which is a recorder's folder or an earlier DEST.
import error
import io
import ../incidents { Incident }
import ../segments { Segment }
import ./collection { Collection }
import ./failures { pass_over }
import ./logs { FaultLog, OpenLog }
import ./shelf { Shelf }
import ./store { Store }

pub type Source = recorder(Store) | collection(Collection)

pub fn Source.open(top: Path) -> Source {
  copies = Collection.at(top)
  if copies.exists() { :collection(copies) } else { :recorder(Store.at(top)) }
}

// Opens the FOLDER of `collect`. A run that won't change it keeps no other run out.
pub fn Source.open_to_collect(top: Path, will_change: Bool) -> (Source, io.Lock?) {
  source = Source.open(top)
  if source is :recorder(store) and not store.exists() {
    if not io.exists(top) { fail io.error(top, :missing) }
    fail error.other("{top.display()} is neither a recorder's folder nor an earlier DEST")
  }

  lock = source.lock_out_collectors(shared: not will_change)
  (source, if will_change { lock } else { none })
}

// Long enough to outlast a `collect` that's only testing the lock.
const lock_patience = 100ms

// The lock is held by a `collect` that's changing the folder.
internal fn Source.lock_out_collectors(self, shared: Bool = false) -> io.Lock {
  folder = match self {
    :recorder(store) => store.shelf.path  // The recorder holds the top.
    :collection(copies) => copies.top
  }

  io.lock("{folder}/", lock_patience, shared) catch io.Error { reason: :busy, .. } {
    fail error.other("another collect is changing {@top().display()}")
  }
}

internal fn Source.top(self) -> Path {
  match self {
    :recorder(store) => store.top
    :collection(copies) => copies.top
  }
}

pub fn Source.shelf(self) -> read Shelf {
  match self {
    :recorder(store) => store.shelf
    :collection(copies) => copies.shelf
  }
}

pub fn Source.open_log(self, opened: Moment) -> OpenLog {
  @shelf().refuse_link(opened)
  file = match self {
    :recorder(store) => store.open_log(opened)
    :collection(copies) => copies.open_log(opened)
  }

  OpenLog.of(file, opened)
}

pub fn Source.pins(self, opened: Moment) -> List<Segment> {
  match self {
    :recorder(store) => store.shelf.segments_of(opened)
    :collection(copies) => copies.segments_of(opened)
  }
}

// Returns none if the segment is unreadable, and fails with :missing if it's gone.
pub fn Source.read_segment(self, opened: Moment, segment: Segment) -> List<u8>? {
  match self {
    :recorder(store) => store.read_segment(opened, segment)
    :collection(copies) => copies.read_segment(opened, segment)
  }
}

// Returns none if the incident is gone.
pub fn Source.read_log(self, opened: Moment) -> FaultLog? {
  log = @open_log(opened) catch io.Error { reason: :missing, .. } { return none }
  log.read_whole()
}

// Returns none if the incident has no fault that can be read. Fails with :missing if it's gone.
pub fn Source.read_incident(self, opened: Moment) -> Incident? {
  {
    var incident = try @open_log(opened).incident()
    for segment in @pins(opened) { incident.add_pin(segment) }
    incident
  } catch io.Error(e) {
    if e.reason is :missing { fail e }
    return pass_over(e)
  }
}
