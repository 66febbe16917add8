// Helpers for the tests of `list --deleted`.
import server/scenarios { run_command, wait }
import ./audit { deleted }
import ./scene { send_fault, send_readings, start_recorder, stop }

pub const a = "20270301T090007.101Z"
pub const b = "20270301T090019.101Z"
pub const c = "20270301T090032.101Z"

// This has room for the ring and C, and for no other incident.
pub const tight = "--max-size 52K"

// Leaves the ticket's three finished incidents in box.
pub fn record_three() {
  recorder = start_recorder()
  send_readings(recorder, 0, 7)
  send_fault(recorder, "warning wheel slip")
  send_readings(recorder, 7, 19)
  send_fault(recorder, "info low battery")
  send_readings(recorder, 19, 20)
  send_fault(recorder, "info still low")
  send_readings(recorder, 20, 32)
  send_fault(recorder, "critical bumper hit")
  send_readings(recorder, 32, 40)
  stop(recorder)
  wait(1m)
}

pub fn run_tight() {
  recorder = start_recorder(tight)
  send_readings(recorder, 100, 112)
  stop(recorder)
}

pub fn deleted_names() -> List<Text> { deleted().map(gone => copy gone.name) }

pub fn deleted_text() -> Text {
  result = run_command("list box --deleted")
  expect result.exit_code == 0
  result.stdout
}
