// What the recorder keeps, and the rules for what it may delete. Nothing here touches the disk.
import ./faults { Fault, Severity }
import ./incidents { Incident }
import ./segments { Segment }
import ./spans { Span }
import ./usage { SavedLog, Usage }

pub type Catalog {
  pub readonly ring: List<Segment>,        // oldest first
  pub readonly incidents: List<Incident>,  // oldest first
  pub readonly usage: Usage,
}

// Something to delete when space runs out.
pub type Victim = segment(Segment) | incident(position: Int)

pub fn Catalog.new() -> Catalog { Catalog { ring: [], incidents: [], usage: Usage.new() } }

pub fn Catalog.add_segment(edit self, segment: Segment) {
  @ring.insert(@ring.partition_point(earlier => earlier.start <= segment.start), segment)
  @usage.link(segment)
}

pub fn Catalog.drop_segment(edit self, segment: Segment) {
  @ring.retain(kept => kept != segment)
  @usage.unlink(segment)
}

pub fn Catalog.add_incident(edit self, take incident: Incident) {
  for segment in incident.pins { @usage.link(segment) }
  @incidents.insert(
    @incidents.partition_point(earlier => earlier.opened <= incident.opened),
    incident,
  )
}

pub fn Catalog.drop_incident(edit self, position: Int) {
  incident = @incidents.remove(position)
  for segment in incident.pins { @usage.unlink(segment) }
  @usage.remove_log(incident.opened)
}

pub fn Catalog.set_log(edit self, opened: Moment, log: SavedLog) { @usage.set_log(opened, log) }

pub fn Catalog.set_deletion_record_bytes(edit self, bytes: Int) {
  @usage.set_deletion_record_bytes(bytes)
}

// Adds a fault to the newest incident that can take it, even a finished one, or else opens an
// incident for it. Returns that incident's position.
pub fn Catalog.add_fault(edit self, fault: Fault, longest: Duration) -> Int {
  // The incident has the fault's whole window, and is at least as severe.
  claim 0 <= result < @incidents.size
  claim answers_for(@incidents[result], fault.window, fault.severity)

  // It's a new one only if none may take the fault. Otherwise it's the newest that may. Either way,
  // it's no wider and no more severe than its faults call for, and no other incident changes.
  claim if (old @incidents).any(earlier => may_take(earlier, fault, longest)) {
    @incidents.size == (old @incidents).size
      and may_take((old @incidents)[result], fault, longest)
      and is_extended_by(@incidents[result], (old @incidents)[result], fault)
      and every i, earlier in old @incidents {
        (i == result or identical(@incidents[i], earlier))
          and (i <= result or not may_take(earlier, fault, longest))
      }
  } else {
    @incidents.size == (old @incidents).size + 1
      and is_opened_by(@incidents[result], fault)
      and every i, earlier in old @incidents {
        identical(@incidents[if i < result { i } else { i + 1 }], earlier)
      }
  }

  claim identical(self, Catalog { ..old self, incidents: @incidents })
  claim if are_in_order(old @incidents) { are_in_order(@incidents) }

  // No earlier fault loses any of its window, or becomes easier to delete.
  claim every i, earlier in old @incidents {
    at = if @incidents.size > (old @incidents).size and i >= result { i + 1 } else { i }
    answers_for(@incidents[at], earlier.window, earlier.worst.severity)
  }

  // No moment ends up in two incidents, unless the fault is too late for one that it overlaps, is
  // older than one, or reaches back past the start of one, as it can after --before is raised.
  claim if are_apart(old @incidents)
      and fault.window.start < fault.window.end
      and every earlier in old @incidents {
        earlier.opened <= fault.time
          and earlier.window.start <= fault.window.start
          and (fault.time - earlier.opened < longest or not earlier.window.overlaps(fault.window))
      } {
    are_apart(@incidents)
  }

  if @incidents.find_last_where(earlier => earlier.can_take(fault, longest)) is some(position) {
    @incidents[position].extend(fault)
    return position
  }

  // It goes last, unless the fault was held for an incident that has since been removed.
  position = (@incidents.find_last_where(earlier => earlier.opened <= fault.time) else -1) + 1
  @incidents.insert(position, Incident.of(fault.time, fault))
  position
}

// Their windows overlap, and the fault comes within `longest` of the incident's first.
spec fn may_take(incident: Incident, fault: Fault, longest: Duration) -> Bool {
  incident.window.overlaps(fault.window)
    and incident.opened <= fault.time
    and fault.time - incident.opened < longest
}

spec fn are_in_order(all: [Incident]) -> Bool {
  every j, later in all {
    every i in 0..j { all[i].opened <= later.opened }
  }
}

spec fn answers_for(incident: Incident, window: Span, severity: Severity) -> Bool {
  incident.window.start <= window.start
    and window.end <= incident.window.end
    and incident.worst.severity.rank >= severity.rank
}

spec fn is_opened_by(incident: Incident, fault: Fault) -> Bool {
  incident.opened == fault.time
    and incident.window == fault.window
    and incident.worst == fault
    and incident.fault_count == 1
    and incident.pins.is_empty()
}

spec fn is_extended_by(incident: Incident, earlier: Incident, fault: Fault) -> Bool {
  is_worse = fault.severity.rank > earlier.worst.severity.rank
  incident.opened == earlier.opened
    and incident.window.start == min(earlier.window.start, fault.window.start)
    and incident.window.end == max(earlier.window.end, fault.window.end)
    and incident.worst == (if is_worse { fault } else { earlier.worst })
    and incident.fault_count == earlier.fault_count + 1
    and identical(incident.pins, earlier.pins)
}

// Each window has some length, and is over before any later one starts.
spec fn are_apart(all: [Incident]) -> Bool {
  every j, later in all {
    later.window.start < later.window.end
      and every i in 0..j { all[i].window.end <= later.window.start }
  }
}

// Returns the segments in the ring that the incident at `position` still has to pin.
pub fn Catalog.unpinned(self, position: Int) -> List<Segment> {
  @ring.filter(segment => @incidents[position].lacks(segment))
}

// Returns the segments, in the ring or in other incidents, that any incident still has to pin.
pub fn Catalog.lacked_segments(self) -> Set<Segment> {
  all = @usage.segments().sorted_by(segment => segment.start)
  Set.of(@incidents.flat_map(incident => {
    later = all[all.partition_point(segment => segment.end <= incident.window.start)..]
    during = later[..later.partition_point(segment => segment.start < incident.window.end)]
    during.filter(segment => incident.lacks(segment))
  }))
}

pub fn Catalog.add_pins(edit self, position: Int, pinned: [Segment]) {
  require 0 <= position < @incidents.size

  // The incident gains just these pins, and no other incident changes.
  claim every segment: Segment {
    @incidents[position].pins.has(segment)
      == ((old @incidents)[position].pins.has(segment) or pinned.has(segment))
  }

  claim @incidents.size == (old @incidents).size
  claim every i, earlier in old @incidents {
    @incidents[i].opened == earlier.opened
      and @incidents[i].window == earlier.window
      and (i == position or identical(@incidents[i], earlier))
  }

  for segment in pinned {
    @incidents[position].add_pin(segment)
    @usage.link(segment)
  }
}

// The incident has pinned all that it needs from the ring.
pub spec fn Catalog.has_all_pins(self, position: Int) -> Bool {
  0 <= position < @incidents.size
    and every segment in @ring { not @incidents[position].lacks(segment) }
}

pub spec fn Catalog.is_all_pinned(self) -> Bool {
  every position in 0..@incidents.size { @has_all_pins(position) }
}

// Every incident whose window has a moment in common with the segment has pinned it.
pub spec fn Catalog.is_safe_to_discard(self, segment: Segment) -> Bool {
  every incident in @incidents {
    every time: Moment {
      if incident.window.start <= time < incident.window.end
          and segment.start <= time < segment.end {
        incident.pins.has(segment)
      }
    }
  }
}

fn Catalog.is_awaited(self, segment: Segment) -> Bool {
  claim if not result { @is_safe_to_discard(segment) }

  @incidents.any(incident => incident.lacks(segment))
}

// Returns the oldest segment in the ring that ended by `horizon`, and that no incident is waiting
// to pin.
pub fn Catalog.expired_segment(self, horizon: Moment) -> Segment? {
  claim if result is some(segment) { segment.end <= horizon and @is_safe_to_discard(segment) }
  claim if result is none and @is_all_pinned() {
    every segment in @ring { segment.end > horizon }
  }

  copy @ring.first_where(segment => segment.end <= horizon and not @is_awaited(segment))
}

// An incident that's over, and is on the disk. Deleting one that couldn't be saved frees nothing.
fn Catalog.is_finished(self, incident: Incident, settled: Moment) -> Bool {
  incident.is_over(settled) and @usage.has_log(incident.opened)
}

pub spec fn Catalog.has_finished(self, settled: Moment) -> Bool {
  any incident in @incidents {
    incident.window.end <= settled and @usage.has_log(incident.opened)
  }
}

// The incident isn't waiting, and no finished one is less severe.
pub spec fn Catalog.is_next_to_delete(self, position: Int, settled: Moment) -> Bool {
  0 <= position < @incidents.size
    and @incidents[position].window.end <= settled
    and every other in @incidents {
      if other.window.end <= settled and @usage.has_log(other.opened) {
        @incidents[position].worst.severity.rank <= other.worst.severity.rank
      }
    }
}

// Chooses what goes next when space runs out: a segment that has expired, then the least severe
// finished incident, and last a recent segment that no incident has. Ties go to the oldest.
pub fn Catalog.victim(
  self,
  horizon: Moment,
  settled: Moment,
  may_delete_incident: Bool,
) -> Victim? {
  claim if result is some(:incident(position)) {
    may_delete_incident and @is_next_to_delete(position, settled)
  }

  // Even when space is short, a segment that an incident needs is pinned first.
  claim if result is some(:segment(segment)) { @is_safe_to_discard(segment) }

  // While a finished incident could go, no recent readings are given up, old or new.
  claim if may_delete_incident and @has_finished(settled) {
    result is some(:incident(_)) or (result is some(:segment(segment)) and segment.end <= horizon)
  }

  if @expired_segment(horizon) is some(segment) { return :segment(segment) }
  if may_delete_incident and @least_severe_finished(settled) is some(position) {
    return :incident(position)
  }

  recent = @ring.first_where(each => @usage.link_count(each) == 1 and not @is_awaited(each))
  :segment(try recent)
}

fn Catalog.least_severe_finished(self, settled: Moment) -> Int? {
  var least: Int? = none
  for position, incident in @incidents {
    if least is some(best) and @incidents[best].rank() <= incident.rank() { continue }
    if @is_finished(incident, settled) { least = position }
  }

  least
}
