// Three finished incidents that go by their messages. By severity, the low battery is the first to
// be deleted for space, then the wheel slip, and last the bumper hit.
import server/scenarios { wait }
import ./scene { send_fault, send_readings, start_recorder, stop }

pub const wheel_slip = "20270301T090007.101Z"
pub const low_battery = "20270301T090019.101Z"
pub const bumper_hit = "20270301T090032.101Z"

// This has room for the ring and the bumper hit, and for no other incident.
pub const tight = "--max-size 52K"

// Leaves all three in box.
pub fn record_three() {
  recorder = start_recorder()
  send_readings(recorder, 0, 7)
  send_fault(recorder, "warning wheel slip")
  send_readings(recorder, 7, 19)
  send_fault(recorder, "info low battery")
  send_readings(recorder, 19, 20)
  send_fault(recorder, "info still low")
  send_readings(recorder, 20, 32)
  send_fault(recorder, "critical bumper hit")
  send_readings(recorder, 32, 40)
  stop(recorder)
  wait(1m)
}

pub fn run_tight() {
  recorder = start_recorder(tight)
  send_readings(recorder, 100, 112)
  stop(recorder)
}
