// Signals that come in the middle of a line.
import server/scenarios { wait }
import ./audit { listed }
import ./scene { start_recorder, with_robot }

with scenarios

test "a fault whose line is half read at a stop keeps its severity and its message" {
  with_robot(() => {
    recorder = start_recorder()
    recorder.type_text("FAULT crit")
    wait(100ms)
    recorder.signal(:term)
    wait(300ms)
    recorder.type_text("ical bumper\nspeed 0\n")
    expect recorder.wait_for_exit(100ms) == 0
    expect listed().map(incident => (incident.severity, incident.message))
      == [("critical", "bumper")]
  })
}
