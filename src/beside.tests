// `collect` beside a running recorder. Times are in milliseconds from an `info` fault.
import server/scenarios { HostProcess, main_host, run_command, set_disk_fault, start_command, wait }
import ./audit { Stretch, listed_in, now }
import ./files { remove }
import ./lettered { collect, shown }
import ./scene { send_fault, send_readings, start_recorder, with_robot }

with scenarios

// A recorder with steady readings, and when its first fault came.
data SteadyRun { recorder: HostProcess, zero: Int }

fn SteadyRun.start(options: Str = "") -> SteadyRun {
  recorder = start_recorder("--before 2s --after 2s --segment 100ms {options}")
  SteadyRun { recorder, zero: now() }.feed_until(3000)
  recorder.type_text("FAULT info A\n")
  SteadyRun { recorder, zero: now() }
}

fn SteadyRun.feed_until(self, time: Int) {
  while now() - @zero < time {
    wait(min(250, @zero + time - now()) * 1ms)
    @recorder.type_text("r {now() - @zero}\n")
  }
}

fn SteadyRun.fault(self, report: Str) { @recorder.type_text("FAULT {report}\n") }

// The severity, the number of faults and the window, in tenths of a second.
fn SteadyRun.describe(self, folder: Str) -> List<(Text, Int, Int, Int)> {
  listed_in(folder).map(incident => {
    expect incident.is_finished and incident.missing.is_empty()
    Stretch { start, end } = incident.window
    (copy incident.severity, incident.faults, tenths(start - @zero), tenths(end - @zero))
  })
}

fn tenths(ms: Int) -> Int { (ms + 50).floor_div(100) }

// What was printed after the name, which depends on the millisecond.
fn result_of(arguments: Str) -> (Int, Text) {
  (code, line) = collect(arguments)
  (code, copy (line.cut_text("  ").1 else ""))
}

test "a reopened incident's copy stays as it is until the incident has finished again" {
  with_robot(() => {
    steady = SteadyRun.start()
    steady.feed_until(3000)
    expect result_of("box stick") == (0, "info  copied")
    steady.feed_until(3500)
    steady.fault("critical second")
    steady.feed_until(4000)
    expect result_of("box stick --remove") == (0, "critical  waiting")
    expect steady.describe("stick") == [("info", 1, -20, 20)]
    steady.feed_until(7000)
    expect result_of("box stick") == (0, "critical  updated")
    expect steady.describe("stick") == [("critical", 2, -20, 55)]
    expect shown("stick") == shown("box")
  })
}

test "a fault after a removal opens a new incident, with its whole window" {
  with_robot(() => {
    steady = SteadyRun.start()
    steady.feed_until(3000)
    expect result_of("box stick --remove") == (0, "info  copied removed")
    steady.feed_until(3500)
    steady.fault("critical second")
    steady.feed_until(6000)
    expect steady.describe("box") == [("critical", 1, 15, 55)]
    expect steady.describe("stick") == [("info", 1, -20, 20)]
  })
}

// Has DEST hang this long into a collection, until a critical fault has been confirmed. Returns
// what `collect` printed, and then what FOLDER has and what DEST has.
fn fault_while_stuck(delay: Duration) -> Text {
  steady = SteadyRun.start()
  steady.feed_until(1000)
  expect result_of("box stick") == (0, "info  waiting")
  steady.feed_until(3000)
  collector = start_command("collect box stick --remove")
  wait(delay)
  set_disk_fault(:stalled("stick"), optional: true)
  steady.feed_until(3500)
  expect run_command("fault box critical second").exit_code == 0
  steady.feed_until(4000)
  set_disk_fault(:ok)
  steady.feed_until(6000)

  expect collector.exit_code() == 0
  printed = collector.stdout().cut_text("  ").1?.trim() else ""
  "{printed}: {steady.describe("box")} {steady.describe("stick")}"
}

const stays = `info  copied: [("critical", 2, -20, 55)] [("info", 1, -20, 20)]`

test "an incident stays if a fault joins it while it's being copied" {
  with_robot(() => { expect fault_while_stuck(30ms) == stays })
}

test "wherever DEST gets stuck, recording and faults carry on, and nothing is lost" {
  set_time_limit(300s)
  with_robot(() => {
    waits = `critical  waiting: [("critical", 2, -20, 55)] []`
    goes = `info  copied removed: [("critical", 1, 15, 55)] [("info", 1, -20, 20)]`
    (last, delay) = (400ms, each(0..=100) * 4ms)
    result = fault_while_stuck(delay)
    expect [waits, stays, goes].has(result)
    if delay == last { expect result == goes }  // So no point was left out.
  })
}

test "a fault that's held for a full disk keeps its incident" {
  with_robot(() => {
    steady = SteadyRun.start("--min-size 1M")
    steady.feed_until(3000)
    expect result_of("box stick") == (0, "info  copied")
    main_host().edit_disk(disk => { disk.fullness = :full })
    expect run_command("fault box critical held").stderr.contains("the disk is full")
    expect result_of("box stick --remove") == (0, "info  unchanged")
    main_host().edit_disk(disk => { disk.fullness = :not_full })
    steady.feed_until(8000)
    expect listed_in("box").map(incident => incident.faults) == [2]
  })
}

test "if the recorder can't be asked, or answers too late, the incident stays and fails" {
  with_robot(() => {
    steady = SteadyRun.start()
    steady.feed_until(3000)
    if each(false, true) { remove("box/socket") } else { steady.recorder.signal(:stop) }
    expect result_of("box stick --remove") == (1, "info  failed")
    steady.recorder.signal(:cont)
    wait(1s)
    expect steady.describe("box") == [("info", 1, -20, 20)] and shown("stick") == shown("box")
  })
}

test "the recorder can use the space of a removed incident at once" {
  with_robot(() => {
    recorder = start_recorder("--max-size 104K")
    for report in ["critical a", "info b", "warning c", "critical d"] {
      send_readings(recorder, 0, 10)
      send_fault(recorder, report)
      send_readings(recorder, 10, 20)
      if report == "warning c" {
        expect result_of("box stick --remove --at-least critical")
          == (0, "critical  copied removed")
      }
    }

    expect listed_in("box").map(incident => incident.message) == ["b", "c", "d"]
  })
}
