// Helpers for the tests that run the real main on a simulated machine.
import server/scenarios { HostProcess, kill, power_loss, start_command, wait }
import ./files { names_in, text_of }
import ./main

pub fn with_robot(scene: fn()) { scenarios.run(main.main, autostart: false, scene) }

// Starts a recorder whose windows and segments are short, so that the tests are quick.
pub fn start_recorder(options: Str = "") -> HostProcess {
  recorder = start_command("record box --before 6s --after 4s --segment 2s {options}")
  wait(100ms)
  recorder
}

// Also waits until the recorder is ready. A line that's sent during its start is read late, which
// moves that line's time and the segments' ends.
pub fn start_ready_recorder(options: Str = "") -> HostProcess {
  recorder = start_recorder(options)
  wait(400ms)
  recorder
}

// Sends the readings "r FROM" up to "r TO", not including the last, and waits a second after each.
pub fn send_readings(recorder: HostProcess, from: Int, to: Int) {
  for number in from..to {
    recorder.type_text("r {number}\n")
    wait(1s)
  }
}

pub fn send_fault(recorder: HostProcess, report: Str) { recorder.type_text("FAULT {report}\n") }

pub fn stop(recorder: HostProcess) {
  recorder.signal(:term)
  expect recorder.wait_for_exit(5s) == 0
}

pub type Ending = kill | power_cut | stop

pub fn end_run(recorder: HostProcess, ending: Ending) {
  match ending {
    :kill => kill()
    :power_cut => power_loss()
    :stop => stop(recorder)
  }
}

pub fn incident_folders() -> List<Text> {
  names_in("box/incidents").map(name => "box/incidents/{name}")
}

// How many of the saved faults have this text.
pub fn count_faults(text: Str) -> Int {
  incident_folders().sum(folder => text_of("{folder}/faults.jsonl").count(text))
}

// The numbers of the readings that are in a folder's segments, found without the program's help.
pub fn readings_in(folder: Str) -> List<Int> {
  names_in(folder).flat_map(name => numbers_in(text_of("{folder}/{name}")))
}

pub fn numbers_in(text: Str) -> List<Int> {
  text.lines().filter_map(line => line.strip_prefix("r ")?.to_int())
}

pub fn numbers(from: Int, to: Int) -> List<Int> { List.filled_by(to - from, i => from + i) }
