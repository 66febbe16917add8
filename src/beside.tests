// `collect` beside a running recorder. Times are in milliseconds from an `info` fault.
import tasks
import server/scenarios { HostProcess, run_command, wait }
import ./audit { Listed, Stretch, listed, listed_in, now }
import ./docking { collect, name_of, shown, tree }
import ./scene { start_recorder, with_robot }

with scenarios

// A recorder with steady readings, and when its first fault came.
data Robot { recorder: HostProcess, zero: Int }

fn Robot.start() -> Robot {
  recorder = start_recorder("--before 2s --after 2s --segment 100ms")
  Robot { recorder, zero: now() }.run_until(3000)
  recorder.type_text("FAULT info A\n")
  Robot { recorder, zero: now() }
}

fn Robot.run_until(self, time: Int) {
  while now() - @zero < time {
    wait(min(250, @zero + time - now()) * 1ms)
    @recorder.type_text("r {now() - @zero}\n")
  }
}

fn Robot.fault(self, report: Str) { @recorder.type_text("FAULT {report}\n") }

// The severity, the number of faults and the window, in tenths of a second.
fn Robot.describe(self, folder: Str) -> List<(Text, Int, Int, Int)> {
  listed_in(folder).map(incident => {
    expect incident.is_finished and incident.missing.is_empty()
    Stretch { start, end } = incident.window
    (copy incident.severity, incident.faults, tenths(start - @zero), tenths(end - @zero))
  })
}

fn tenths(ms: Int) -> Int { (ms + 50).floor_div(100) }

// What was printed after the name, which depends on the millisecond.
fn result_of(arguments: Str) -> (Int, Text) {
  (code, line) = collect(arguments)
  (code, copy (line.cut_text("  ").1 else ""))
}

test "a reopened incident's copy stays as it is until the incident has finished again" {
  with_robot(() => {
    robot = Robot.start()
    robot.run_until(3000)
    expect result_of("box stick") == (0, "info  copied")
    robot.run_until(3500)
    robot.fault("critical second")
    robot.run_until(4000)
    expect result_of("box stick --remove") == (0, "critical  waiting")
    expect robot.describe("stick") == [("info", 1, -20, 20)]
    robot.run_until(7000)
    expect result_of("box stick") == (0, "critical  updated")
    expect robot.describe("stick") == [("critical", 2, -20, 55)]
    expect shown("stick") == shown("box")
  })
}
