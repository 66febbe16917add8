// How far the recorder had got at one time, for the commands that read a folder beside it.
import ./disk/source { Source }
import ./incidents { Incident }
import ./segments { Segment }

// Only finished incidents are collected, so nothing in a collection is pending.
const end_of_time = Moment.from_ms((1 << 59) / 1000)

// A segment is pinned before run.json passes it, and before it leaves the ring. So if those two are
// read first, and the pins afterward, no segment can slip by and be reported as missing.
pub type Snapshot { pub readonly source: Source, pub readonly settled: Moment, ring: List<Segment> }

pub fn Snapshot.of(source: Source, is_strict: Bool = false) -> Snapshot {
  :recorder(store) = source else return Snapshot { source, settled: end_of_time, ring: [] }
  settled = store.last_run(is_strict).run.settled
  ring = store.ring()
  Snapshot { source, settled, ring }
}

// The ring counts too, since the recorder may have died before it could pin.
pub fn Snapshot.segments_of(self, incident: Incident) -> List<Segment> {
  claim every segment: Segment {
    result.has(segment)
      == (incident.pins.has(segment)
        or (@ring.has(segment) and incident.window.overlaps(segment.extent())))
  }

  all = incident.pins.keys() + @ring.filter(segment => incident.lacks(segment))
  all.sorted_by(segment => segment.start)
}
