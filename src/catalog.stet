// What the recorder keeps, and the rules for what it may delete. Nothing here touches the disk.
import ./segments { Segment }

pub type Catalog {
  pub readonly ring: List<Segment>,  // oldest first
}

pub fn Catalog.new() -> Catalog { Catalog { ring: [] } }

pub fn Catalog.add_segment(edit self, segment: Segment) { @ring.push(segment) }
pub fn Catalog.drop_segment(edit self, segment: Segment) { @ring.retain(kept => kept != segment) }

// Returns the oldest segment in the ring that ended by `horizon`.
pub fn Catalog.expired_segment(self, horizon: Moment) -> Segment? {
  claim if result is some(segment) { segment.end <= horizon }

  copy @ring.first_where(segment => segment.end <= horizon)
}
