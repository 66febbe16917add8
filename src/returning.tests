// Incidents that are taken away and put back.
import server/scenarios { HostProcess, wait }
import ./audit { Listed, Reading, check_is_truthful, exported, listed, send_line }
import ./scene {
  incident_folders, numbers, rename, send_fault, send_readings, start_recorder, stop, with_robot,
}
import ./tight { b, deleted_names, record_three }

with scenarios

fn put_away(folder: Str) { rename(folder, "{folder}.keep") }
fn put_back(folder: Str) { rename("{folder}.keep", folder) }

// A recorder that gets a reading each second.
type Robot { recorder: HostProcess, sent: List<Reading> = [] }

fn start() -> HostProcess {
  recorder = start_recorder("--before 2s --after 12s --segment 1s --longest 3s")
  wait(400ms)
  recorder
}

// Leaves an incident that waits for readings 1 to 13, and has those up to 3.
fn Robot.with_fault() -> Robot {
  var robot = Robot { recorder: start() }
  robot.run(3)
  _ = send_line(robot.recorder, "FAULT critical stall")
  robot.run(1)
  robot
}

fn Robot.run(edit self, seconds: Int) {
  for _ in 0..seconds {
    number = @sent.size
    @sent.push(Reading { time: send_line(@recorder, "r {number}"), number })
  }
}

// Returns the first incident, once it has finished.
fn Robot.finish(edit self) -> Listed {
  @run(14)
  stop(@recorder)
  incidents = listed()
  for incident in incidents { check_is_truthful(incident, @sent) }
  expect incidents[0].is_finished
  copy incidents[0]
}

fn numbers_of(incident: Listed) -> List<Int> { exported(incident).map(reading => reading.number) }

test "a waiting incident that's put back lacks only what was cleaned up while it was away" {
  with_robot(() => {
    var robot = Robot.with_fault()
    folder = copy incident_folders()[0]
    (seconds_away, lost) = each((1, 0), (6, 4))
    put_away(folder)
    robot.run(seconds_away)
    put_back(folder)

    incident = robot.finish()
    expect numbers_of(incident) == numbers(1, 3) + numbers(3 + lost, 14)
    expect incident.missing.sum(gap => gap.end - gap.start) == 1000 * lost
  })
}

test "an `info` incident that's put back is the first to be deleted" {
  with_robot(() => {
    record_three()
    (folder, is_away_at_start) = ("box/incidents/{b}", each(false, true))
    if is_away_at_start { put_away(folder) }
    recorder = start_recorder("--max-size 120K")
    wait(400ms)
    if not is_away_at_start { put_away(folder) }
    send_readings(recorder, 0, 4)
    put_back(folder)
    while deleted_names().is_empty() {
      send_fault(recorder, "critical again")
      send_readings(recorder, 0, 11)
    }

    expect deleted_names()[0] == b
  })
}
