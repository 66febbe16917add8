// The whole program, against a model and under injected failures.
import json
import server/scenarios { HostProcess, kill, power_loss, run_command, wait }
import ./audit { Listed, Reading, Stretch, exported, listed, ms, now, send_line }
import ./scene { count_faults, incident_folders, send_fault, send_readings, start_recorder, stop }
import ./scene { numbers, text_of, with_robot }

with scenarios

type Level = info | warning | critical
type Step = readings(Count) | pause(Count) | fault(Level) | kill | power_cut | restart
type Count = Int where 1 <= it <= 12
type Steps = List<Step> where it.size <= 10

// Times here are milliseconds, and ranks go from 0 for info to 3 for critical.
data Event { time: Int, rank: Int }
data Expected { start: Int, end: Int, rank: Int, faults: Int }

const severities: [Str; 4] = ["info", "warning", "error", "critical"]

fn crash_times() -> List<Int> {
  incident_folders()
    .flat_map(folder => text_of("{folder}/faults.jsonl").lines().map(line => json.parse(line)))
    .filter(fault => fault.at("is_crash").bool())
    .map(fault => ms(fault.at("time")))
}

// From the spec: each fault has 6 s before it and 4 s after, and overlapping ones are one incident.
fn expected_incidents(events: [Event]) -> List<Expected> {
  var found = List<Expected>()
  for Event { time: at, rank } in events.sorted_by(event => event.time) {
    if edit found.last() is some(last) and at - 6000 < last.end {
      last = Expected {
        ..last,
        end: at + 4000,
        rank: max(rank, last.rank),
        faults: last.faults + 1,
      }
    } else {
      found.push(Expected { start: at - 6000, end: at + 4000, rank, faults: 1 })
    }
  }

  found
}

fn restart() -> HostProcess {
  recorder = start_recorder()
  wait(400ms)
  recorder
}

test "the incidents and their readings are those that the spec calls for" (steps: Steps) {
  set_time_limit(300s)
  with_robot(() => {
    var recorder = restart(), sent = List<Reading>(), events = List<Event>(), deaths = List<Int>()
    for step in steps {
      match step {
        :readings(count) => for _ in 0..count {
          sent.push(Reading { time: send_line(recorder, "r {sent.size}"), number: sent.size })
        }
        :pause(seconds) => wait(1s * seconds)
        :fault(level) => {
          rank = severities.find(level.name) else panic("every level is a severity")
          events.push(Event { time: send_line(recorder, "FAULT {level.name} x"), rank })
        }
        :kill | :power_cut => {
          if step is :power_cut { wait(1500ms) }  // By then, the last reading has been synced.
          deaths.push(now())
          if step is :kill { kill() } else { power_loss() }
          recorder = restart()
        }
        :restart => {
          stop(recorder)
          recorder = restart()
        }
      }
    }

    wait(10s)
    stop(recorder)

    // Each death is one fault, dated within a segment and a silence of when it happened.
    crashes = crash_times()
    expect crashes.size == deaths.size
    for i, crash in crashes {
      expect deaths[i] - 4250 <= crash <= deaths[i]
      expect not sent.any(reading => crash < reading.time < deaths[i])
      events.push(Event { time: crash, rank: 2 })
    }

    (incidents, expected) = (listed(), expected_incidents(events))
    expect incidents.size == expected.size
    for i, incident in incidents {
      Expected { start, end, rank, faults } = expected[i]
      expect incident.window == Stretch { start, end }
      expect incident.severity == severities[rank]
      expect incident.faults == faults and incident.is_finished
      expect exported(incident) == sent.filter(reading => start <= reading.time < end)
    }
  })
}

// A reading that was skipped must have left a stated gap between its neighbors.
fn check_losses_are_stated(incident: Listed) {
  kept = exported(incident)
  for i in 1..kept.size {
    (earlier, later) = (kept[i - 1], kept[i])
    expect earlier.number < later.number
    if later.number > earlier.number + 1 {
      expect incident.missing.any(gap => gap.start <= later.time and earlier.time < gap.end)
    }
  }
}

test "whatever fails, a confirmed fault keeps the readings before it, and losses are stated" {
  set_time_limit(300s)
  with_robot(() => {
    recorder = start_recorder()
    first_sent = now()
    send_readings(recorder, 0, 8)
    reported = simulate(() => {
      send_readings(recorder, 8, 9)
      result = run_command("fault box critical bumper")
      send_readings(recorder, 9, 11)
      result
    })

    next = if recorder.exit_code() is none { recorder } else { start_recorder() }
    send_readings(next, 11, 25)
    power_loss()
    wait(1m)
    stop(restart())

    incidents = listed()
    for incident in incidents { check_losses_are_stated(incident) }
    if reported.exit_code == 0 {
      incident = incidents.first_where(each => each.name == reported.stdout.trim())
        else panic("the incident is lost")
      start = incident.window.start
      kept = exported(incident).map(reading => reading.number)
      expect count_faults("bumper") == 1
      expect numbers(0, 8).all(number => kept.has(number) or first_sent + 1000 * number < start)
    }
  })
}

test "whatever fails while space is made, only the least severe incident is lost" {
  set_time_limit(300s)
  with_robot(() => {
    recorder = start_recorder()
    for report in ["critical a", "info b"] {
      send_readings(recorder, 0, 10)
      send_fault(recorder, report)
      send_readings(recorder, 10, 20)
    }

    stop(recorder)
    wait(1m)
    _ = simulate(only: [:crash, :power_loss], () => run_command("record box --max-size 40K"))
    power_loss()

    // Whichever are left are whole.
    left = listed().filter(incident => incident.severity != "error")
    expect left.size >= 1 and left[0].message == "a"
    expect left.all(incident => incident.missing.is_empty())
  })
}
