import ./files { stat_of_size }

fn at(second: Int) -> Moment { Moment.from_seconds(second) }

fn fault_at(second: Int, severity: Severity = :error) -> Fault {
  window = Span { start: at(second - 60), end: at(second + 60) }
  Fault { time: at(second), severity, message: "at {second}", window }
}

fn segment_from(start: Int, end: Int) -> Segment {
  Segment { start: at(start), end: at(end), size: 100 }
}

test "overlapping faults extend one incident, and faults whose windows only touch don't" {
  var catalog = Catalog.new()
  expect catalog.add_fault(fault_at(100, :warning), forever) == 0
  expect catalog.add_fault(fault_at(219, :critical), forever) == 0
  expect catalog.add_fault(fault_at(220, :critical), forever) == 0
  expect catalog.add_fault(fault_at(340), forever) == 1

  first = catalog.incidents[0]
  expect first.window == Span { start: at(40), end: at(280) } and first.opened == at(100)
  expect first.worst.message == "at 219" and first.fault_count == 3
}

test "faults share an incident exactly when a chain of overlaps joins them" (pauses: List<u8>) {
  var catalog = Catalog.new(), now = 0, previous = catalog.add_fault(fault_at(0), forever)
  for pause in pauses {
    now += pause
    position = catalog.add_fault(fault_at(now), forever)
    expect position == if pause < 120 { previous } else { previous + 1 }
    previous = position
  }
}

test "a fault passes over a newer incident that it doesn't overlap, if an older one can take it" {
  var catalog = Catalog.new()
  _ = catalog.add_fault(Fault { ..fault_at(0), window: Span { start: at(-60), end: at(900) } }, 1m)
  expect catalog.add_fault(fault_at(100), 1m) == 1
  expect catalog.add_fault(fault_at(300), 10m) == 0
}

test "a fault that reaches back over two incidents extends the newer, which keeps its pins" {
  var catalog = Catalog.new()
  _ = catalog.add_fault(fault_at(100, :critical), forever)
  _ = catalog.add_fault(fault_at(300, :info), forever)
  catalog.add_pins(1, [segment_from(295, 300)])

  long = Fault { ..fault_at(400, :warning), window: Span { start: at(0), end: at(460) } }
  expect catalog.add_fault(long, forever) == 1
  expect catalog.incidents.map(incident => incident.window) == [fault_at(100).window, long.window]
  expect catalog.incidents.map(incident => incident.worst.severity) == [:critical, :warning]
  expect catalog.incidents[1].pins.keys() == [segment_from(295, 300)]
}

test "an old segment expires only once it's pinned" {
  var catalog = Catalog.new()
  (outside, inside) = (segment_from(35, 40), segment_from(40, 45))
  catalog.add_segment(outside)
  catalog.add_segment(inside)
  _ = catalog.add_fault(fault_at(100), forever)
  expect catalog.unpinned(0) == [inside]
  expect catalog.expired_segment(at(39)) is none
  expect catalog.expired_segment(at(500)) == outside

  catalog.drop_segment(outside)
  expect catalog.expired_segment(at(500)) is none
  catalog.add_pins(0, [inside])
  expect catalog.expired_segment(at(500)) == inside
}

test "victims are the expired segments, then finished incidents by severity, then recent ones" {
  var catalog = Catalog.new()
  severities: [Severity] = [:critical, :warning, :error, :warning, :info]
  for i, severity in severities {
    _ = catalog.add_fault(fault_at(1000 * i, severity), forever)
    catalog.set_log(at(1000 * i), SavedLog { stat: stat_of_size(100) })
  }

  for start in [3500, 3935, 3940, 3945] { catalog.add_segment(segment_from(start, start + 5)) }
  catalog.add_pins(4, [segment_from(3940, 3945)])

  var gone = List<Text>()
  while catalog.victim(horizon: at(3900), settled: at(4059), may_delete_incident: true)
      is some(victim) {
    match victim {
      :segment(segment) => {
        gone.push("segment {segment.start.seconds()}")
        catalog.drop_segment(segment)
      }
      :incident(position) => {
        gone.push("{catalog.incidents[position].opened.seconds()}")
        catalog.drop_incident(position)
      }
    }
  }

  expect gone.join(", ") == "segment 3500, 1000, 3000, 2000, 0, segment 3935"
  expect catalog.usage.bytes == 4 * 4096  // The waiting incident's folder, log and two segments.
}
