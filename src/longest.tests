// Faults that keep coming, and the incidents that --longest divides them into.
import json
import sim
import server/scenarios { HostProcess, kill, run_command, set_disk_fault, wait }
import ./audit { Stretch, exported, listed, now }
import ./files { remove, text_of }
import ./scene { incident_folders, numbers, send_fault, start_ready_recorder, start_recorder, stop }
import ./scene { with_robot }

with scenarios

fn send_for_minutes(recorder: HostProcess, minutes: Int) {
  for _ in 0..4 * minutes {
    recorder.type_text("speed 1\n")
    wait(15s)
  }
}

test "a fault that repeats for an hour costs no critical incident, and no reading" {
  with_robot(() => {
    recorder = start_recorder("--before 1m --after 1m --segment 30s --silence 20s --max-size 256K")
    send_for_minutes(recorder, 2)
    for _ in 0..3 {
      send_fault(recorder, "critical bumper")
      send_for_minutes(recorder, 3)
    }

    for _ in 0..60 {
      send_fault(recorder, "info slip")
      send_for_minutes(recorder, 1)
    }

    stop(recorder)
    expect listed().count(incident => incident.severity == "critical") == 3
    expect not recorder.stderr().contains("dropped")
  })
}

type Seconds = Int where 1 <= it <= 8

// A reading comes each second, and with segments that short, each takes a block of its own.
test "the room that README.md asks for is enough, however often the fault repeats" (
  before: Seconds,
  after: Seconds,
  longest: Seconds,
  period: Seconds,
) {
  set_time_limit(300s)
  with_robot(() => {
    waiting = before + longest + after + 2
    waiting_logs = 2 * (1 + (after + 1).ceil_div(longest))  // Each has a folder too.
    critical = before + after + 1 + 2
    options = "--before {before}s --after {after}s --longest {longest}s --segment 1s"
    recorder =
      start_ready_recorder("{options} --max-size {4 * (waiting + waiting_logs + critical)}K")
    for second in 0..80 {
      recorder.type_text(
        if second == 10 {
          "FAULT critical bumper\n"
        } else if second >= 30 and second % period == 0 {
          "FAULT info slip\n"
        } else {
          "speed 1\n"
        }
      )

      wait(1s)
    }

    expect listed()[0].message == "bumper" and not recorder.stderr().contains("dropped")
    expect listed().all(incident => incident.missing.is_empty())
  })
}

// Sends 800 kB of readings a second.
fn flood(recorder: HostProcess, length: Duration) {
  for _ in 0..length.ms() / 50 {
    recorder.type_text("{"x".repeat(999)}\n".repeat(40))
    wait(50ms)
  }
}

test "under a flood of readings, a repeating fault costs only its own incidents" {
  set_time_limit(300s)
  with_robot(() => {
    recorder =
      start_recorder("--before 300ms --after 300ms --segment 100ms --max-size 4M --longest 1s")
    flood(recorder, 1s)
    for pause in [900ms, 900ms, 1200ms] {
      send_fault(recorder, "critical bumper")
      flood(recorder, pause)
    }

    for count in 1..=40 {
      send_fault(recorder, "info slip")
      flood(recorder, if count < 40 { 300ms } else { 200ms })
    }

    send_fault(recorder, "critical bumper")
    flood(recorder, 900ms)
    recorder.close_input()
    expect recorder.wait_for_exit(5s) == 0

    critical = listed().filter(incident => incident.severity == "critical")
    expect critical.size == 4
    expect critical.all(incident => incident.is_finished and incident.missing.is_empty())
    log = recorder.stderr()
    expect log.count("deleted") == log.count("deleted info") > 0 and not log.contains("dropped")
  })
}

// A recorder with a --longest of 3s. Its times are milliseconds from two seconds after its start.
type Timed { recorder: HostProcess, zero: Int }

const short_options = "--before 2s --after 2s --longest 3s"

fn Timed.start() -> Timed {
  sim.set_max_delay(0ms)
  recorder = start_ready_recorder(short_options)
  Timed { recorder, zero: now() + 2000 }
}

fn Timed.send(self, at: Int, line: Str) {
  wait(1ms * (@zero + at - now()))
  @recorder.type_text("{line}\n")
}

// Sends "r N" at N.5 seconds, for each N from `from` up to `to`.
fn Timed.send_readings(self, from: Int, to: Int) {
  for number in from..to { @send(1000 * number + 500, "r {number}") }
}

// Returns the name that `fault` prints, and the fault's time, as the socket can take a millisecond.
fn Timed.report(self, at: Int, severity: Str) -> (Text, Int) {
  wait(1ms * (@zero + at - now()))
  result = run_command("fault box {severity} x")
  expect result.exit_code == 0
  name = result.stdout.trim()
  saved = text_of("box/incidents/{name}/faults.jsonl").trim().cut_last('\n')
  time = json.parse(saved.1 else saved.0).at("time").decode<Moment>().ms() - @zero
  expect at <= time <= at + 1
  (copy name, time)
}

fn Timed.incidents(self) -> List<Text> {
  listed().map(incident => {
    Stretch { start, end } = incident.window
    "{incident.faults} {incident.severity} from {start - @zero} to {end - @zero}"
  })
}

test "a fault after --longest opens an incident of its own, and both have the shared readings" {
  with_robot(() => {
    timed = Timed.start()
    var reports = List<(Text, Int)>(), sent = -2
    for (second, severity) in [(0, "info"), (2, "warning"), (4, "critical"), (5, "info")] {
      timed.send_readings(replace(edit sent, second), second)
      reports.push(timed.report(1000 * second, severity))
    }

    timed.send_readings(5, 20)
    times = reports.map(report => report.1)
    expect timed.incidents() == [
      "2 warning from {times[0] - 2000} to {times[1] + 2000}",
      "2 critical from {times[2] - 2000} to {times[3] + 2000}",
    ]

    [first, second] = listed() else panic("there are two")
    expect reports.map(report => copy report.0)
      == [first.name, first.name, second.name, second.name]
    expect exported(first).map(reading => reading.number) == numbers(-2, 4)
    expect exported(second).map(reading => reading.number) == numbers(2, 7)

    whole = run_command("export box {second.name}")
    remove(incident_folders()[0])
    expect run_command("export box {second.name}") == whole
  })
}

test "a fault extends an incident until just before --longest" {
  with_robot(() => {
    timed = Timed.start()
    (second, expected) = each(
      (2999, "2 info from -2000 to 4999"),
      (3000, "1 info from -2000 to 2000, 1 info from 1000 to 5000"),
    )
    for at in [0, second] { timed.send(at, "FAULT info x") }
    wait(1s)
    expect timed.incidents().join(", ") == expected
  })
}

test "a crash after --longest has an incident of its own" {
  with_robot(() => {
    timed = Timed.start()
    for at in [0, 2000] { timed.send(at, "FAULT info x") }
    timed.send(3499, "r 3")  // The last sign of life is the end of this millisecond.
    wait(100ms)
    kill()
    stop(start_recorder(short_options))
    expect timed.incidents() == ["2 info from -2000 to 4000", "1 error from 1500 to 5500"]
  })
}

test "a held fault whose incident is removed doesn't join one that was opened after it" {
  with_robot(() => {
    timed = Timed.start()
    timed.send(0, "FAULT info saved")
    wait(500ms)
    set_disk_fault(:full)
    timed.send(2000, "FAULT critical held")
    timed.send(3000, "FAULT info newer")
    wait(200ms)
    remove(incident_folders()[0])
    wait(500ms)
    set_disk_fault(:ok)
    timed.send(4500, "FAULT warning last")
    wait(1s)
    expect timed.incidents() == ["1 critical from 0 to 4000", "2 warning from 1000 to 6500"]
  })
}

test "a --longest of 0s is refused" {
  with_robot(() => { expect run_command("record box --longest 0s").exit_code == 2 })
}
