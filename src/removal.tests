// Incidents that engineers take away while the recorder is at work on them.
import sim
import server/scenarios { run_command }
import ./scene { incident_folders, remove, send_fault }
import ./scene { send_readings, start_recorder, stop, with_robot }

with scenarios

test "recording goes on when an incident is removed while a fault is being saved to it" {
  with_robot(() => {
    recorder = start_recorder()
    send_readings(recorder, 0, 5)
    send_fault(recorder, "info first")
    send_readings(recorder, 5, 6)
    folder = copy incident_folders()[0]
    _ = sim.pause_at_file_operation(
      each(1..60),
      1h,
      () => run_command("fault box critical second"),
      _ => remove(folder),
    )

    send_readings(recorder, 6, 20)
    stop(recorder)
  })
}
