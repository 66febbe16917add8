// Faults that keep coming, and the incidents that --longest divides them into.
import server/scenarios { HostProcess, wait }
import ./audit { listed }
import ./scene { send_fault, start_recorder, stop, with_robot }

with scenarios

fn send_for_minutes(recorder: HostProcess, minutes: Int) {
  for _ in 0..4 * minutes {
    recorder.type_text("speed 1\n")
    wait(15s)
  }
}

test "a fault that repeats for an hour costs no critical incident, and no reading" {
  with_robot(() => {
    recorder = start_recorder("--before 1m --after 1m --segment 30s --silence 20s --max-size 256K")
    send_for_minutes(recorder, 2)
    for _ in 0..3 {
      send_fault(recorder, "critical bumper")
      send_for_minutes(recorder, 3)
    }

    for _ in 0..60 {
      send_fault(recorder, "info slip")
      send_for_minutes(recorder, 1)
    }

    stop(recorder)
    expect listed().count(incident => incident.severity == "critical") == 3
    expect not recorder.stderr().contains("dropped")
  })
}
