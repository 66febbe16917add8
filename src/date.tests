// The system's date is corrected while the machine stays up, as on a robot that boots without one,
// or the recorder starts after a reboot or on another machine.
import time
import server/scenarios {
  kill, main_host, move_clock, run_command, set_disk_fault, wait, write_file,
}
import ./audit { crash_times, deleted, exported, listed, now, send_line }
import ./files { text_of }
import ./scene { Ending, end_run, incident_folders, numbers, readings_in, send_fault }
import ./scene { send_readings, start_ready_recorder, start_recorder, stop, with_robot }
import ./timeline

with scenarios

type Exit = Ending where it is not :power_cut  // The machine stays up.
type Seconds = Int where 0 <= it <= 20
type Shift = Int where -100 <= it <= 100  // in seconds
type Count = Int where 0 <= it <= 8

// The date moves during each run, and the recorder is then down for a while.
data Run { before_fault: Count, after_fault: Count?, shift: Shift, ending: Exit, down: Seconds }
type Runs = List<Run> where 2 <= it.size <= 4

// What an incident holds, apart from its date.
data Held { faults: Int, readings: List<Int>, length: Int, missing: List<Int> }

fn name_the_boot() {
  write_file("/proc/sys/kernel/random/boot_id", "first boot\n")
}

fn held_after(runs: [Run], does_date_move: Bool) -> List<Held> {
  var held = List<Held>()
  with_robot(() => {
    name_the_boot()
    var sent = 0
    for run in runs {
      recorder = start_ready_recorder()
      if does_date_move { move_clock(1s * run.shift) }
      for i in 0..run.before_fault + (run.after_fault else 0) + 1 {
        is_fault = i == run.before_fault and run.after_fault is not none
        _ = send_line(recorder, if is_fault { "FAULT info x" } else { "r {sent}" })
        sent += 1
      }

      end_run(recorder, run.ending)
      wait(1s * run.down)
    }

    wait(1m)
    expect run_command("record box --before 6s --after 4s").exit_code == 0
    held = listed().map(incident => Held {
      faults: incident.faults,
      readings: exported(incident).map(reading => reading.number),
      length: incident.window.end - incident.window.start,
      missing: incident.missing.map(gap => gap.end - gap.start),
    })
  })

  held
}

test "within one boot, changes of the date make no difference to what incidents hold" (runs: Runs) {
  set_time_limit(300s)
  expect held_after(runs, does_date_move: true) == held_after(runs, does_date_move: false)
}

test "a change of the date before a restart alters no incident, however long the recorder is down" {
  set_time_limit(300s)
  first = Run {
    before_fault: 2,
    after_fault: each(none, some(0)),
    shift: each(-50, 3, 50),
    ending: each(:kill, :stop),
    down: each(0, 4, 8, 9, 10),
  }

  runs = [first, Run { before_fault: 0, after_fault: 1, shift: 0, ending: :stop, down: 0 }]
  expect held_after(runs, does_date_move: true) == held_after(runs, does_date_move: false)
}

test "after a stop that no window can span, the recorder takes the corrected date" {
  with_robot(() => {
    name_the_boot()
    recorder = start_recorder()
    move_clock(1h)
    stop(recorder)
    wait(11s)
    send_fault(start_recorder(), "info slip")
    wait(1s)
    expect listed()[0].name.starts_with("20270301T1000")
  })
}

test "a quick restart after the date was set forward completes the waiting incident" {
  with_robot(() => {
    name_the_boot()
    recorder = start_recorder()
    send_readings(recorder, 0, 10)
    move_clock(1h)
    send_fault(recorder, "critical stall")
    send_readings(recorder, 10, 12)
    kill()
    send_readings(start_recorder(), 12, 30)
    expect incident_folders().map(folder => readings_in(folder)) == [numbers(4, 15)]
  })
}

fn rename_the_boot() {
  write_file("/proc/sys/kernel/random/boot_id", "second boot\n")
}

fn uptime() -> Duration { main_host().run_function(() => timeline.since_boot()) }

// Returns the last sign of life.
fn fault_and_die() -> Int {
  name_the_boot()
  recorder = start_ready_recorder()
  _ = send_line(recorder, "FAULT critical stall")
  last_reading = send_line(recorder, "r 0")
  kill()
  last_reading + 1
}

fn restart_time() -> Int {
  log = text_of("{incident_folders()[0]}/faults.jsonl")
  stamp = log.cut_text("restarted at ").1 else panic("there's a crash")
  (time.parse(stamp.cut('"').0) else panic("it has a time")).ms()
}

test "a machine whose date is right goes by that, however long it has been up" {
  with_robot(() => {
    wait(90 * 24h)
    died = fault_and_die()
    wait(5m)
    rename_the_boot()
    (started, recorder) = (now(), start_recorder())
    wait(700ms)
    faulted = send_line(recorder, "FAULT info later")
    expect crash_times() == [died] and 0 <= restart_time() - started < 100
    expect listed()[1].window.end == faulted + 4000
    expect not run_command("list box").stdout.contains("clock")
  })
}

test "a robot that boots in 1970 counts itself as down for as long as it has been up" {
  with_robot(() => {
    died = fault_and_die()
    rename_the_boot()
    move_clock(-1ms * now())
    wait(20s - uptime())
    stop(start_recorder())
    expect 0 <= restart_time() - (died + 20_000) < 100
  })
}

// On a full disk run.json stays behind, so the deletion is the last time that FOLDER has reached.
fn delete_and_die() -> Int {
  name_the_boot()
  _ = send_line(start_recorder(), "FAULT info slip")
  set_disk_fault(:full)
  wait(10s)
  kill()
  set_disk_fault(:ok)
  deleted()[0].time
}

// The date is `lead` milliseconds later than the last time that FOLDER has reached.
fn check_new_boot(up: Duration, lead: Int, has_deleted: Bool) {
  with_robot(() => {
    wait(up)
    reached = if has_deleted { delete_and_die() } else { fault_and_die() }
    rename_the_boot()
    move_clock(1ms * (reached + lead - now()))
    up_at_start = uptime().ms()
    stop(start_recorder())

    // The start itself takes a little time.
    expected = if lead > 0 { reached + lead } else { max(crash_times()[0] + up_at_start, reached) }
    expect reached < restart_time() and 0 <= restart_time() - expected < 200
  })
}

test "a new boot starts at the date if FOLDER hasn't reached it, and otherwise adds its uptime" (
  minutes_up: u16,
  lead: Shift,
  has_deleted: Bool,
) {
  set_time_limit(300s)
  check_new_boot(1m * minutes_up, 1000 * lead + 500, has_deleted)
}

test "on a new boot, a deletion counts as a time that FOLDER has reached" {
  check_new_boot(1h, each(-500, 500), has_deleted: true)
}
