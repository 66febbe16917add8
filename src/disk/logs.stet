// Reads an incident's log, and works out the incident that its faults make.
import io
import json
import ../faults { Fault }
import ../incidents { Incident }

pub type OpenLog { file: io.File, opened: Moment }

internal fn OpenLog.of(take file: io.File, opened: Moment) -> OpenLog { OpenLog { file, opened } }

// A log may have millions of faults, so this holds only one at a time.
pub fn OpenLog.each_fault<E>(self, visit: fn(Fault) fails E | io.Error) {
  @file.each_line(line => {
    if @parse(line) is some(fault) { visit(fault) }
  })
}

// A crash can tear the line of a fault that wasn't yet recorded, so a line that can't be read is
// reported and passed over.
fn OpenLog.parse(self, line: [u8]) -> Fault? {
  json.decode<Fault>(line) catch _ {
    Log.line("incident {incidents.name(@opened)} has a fault that can't be read")
    return none
  }
}

// Returns the incident without its pins, or none if no fault can be read.
internal fn OpenLog.incident(self) -> Incident? {
  var incident: Incident? = none
  @each_fault(fault => open_or_extend(edit incident, @opened, fault))
  if incident is none {
    Log.line("incident {incidents.name(@opened)} has no readable fault, so it's left alone")
  }

  incident
}

fn open_or_extend(edit incident: Incident?, opened: Moment, fault: Fault) {
  if edit incident is some(known) { return known.extend(fault) }
  incident = Incident.of(opened, fault)
}

// A log as it is on the disk, with any damage, and the faults that can be read in it.
pub data FaultLog { opened: Moment, contents: List<u8>, faults: List<Fault> }

// `collect` copies a log's bytes and compares its faults, so both have to come from one read.
pub fn OpenLog.read_whole(self) -> FaultLog {
  contents = @file.read_all()
  lines = contents.split('\n').filter(line => not line.is_empty())
  faults = lines.filter_map(line => @parse(line))
  FaultLog { opened: @opened, contents, faults }
}

pub fn FaultLog.incident(self) -> Incident? {
  var incident: Incident? = none
  for fault in @faults { open_or_extend(edit incident, @opened, fault) }
  incident
}
