// Files that can't be read, as after a bad sector or a change of permissions.
import server/scenarios { kill, run_command, wait }
import ./audit { exported, listed }
import ./files { names_in, set_readable }
import ./scene { count_faults, incident_folders, send_fault, send_readings, start_recorder }
import ./scene { with_robot }
import ./sweeps { run_with_each_call_failing }

with scenarios

const record = "record box --before 2s --after 2s"

// Leaves two finished incidents, some sealed segments and an open one.
fn record_and_die() {
  recorder = start_recorder("--before 2s --after 2s")
  for report in ["critical a", "info b"] {
    send_fault(recorder, report)
    send_readings(recorder, 0, 8)
  }

  kill()
  wait(1m)
}

fn check_can_record() {
  expect run_command(record, input: "FAULT warning new\nr 100\n").exit_code == 0
  incidents = listed()
  expect incidents.any(incident => incident.message == "a" or incident.message == "b")
  incident = incidents.last() else panic("there's an incident")
  expect exported(incident).any(reading => reading.number == 100)
}

// Nothing was deleted for being unreadable, and the crash wasn't overlooked.
fn check_incidents_are_whole() {
  expect run_command(record).exit_code == 0 and count_faults("unclean stop") == 1
  for incident in listed().first_items(2) {
    expect exported(incident).map(reading => reading.number).last_items(2) == [0, 1]
  }
}

fn paths_in(folder: Str) -> List<Text> { names_in(folder).map(name => "{folder}/{name}") }

test "whichever segment or incident can't be opened, the recorder starts and the rest is listed" {
  with_robot(() => {
    record_and_die()
    folders = incident_folders()
    path = each(paths_in("box/ring") + folders + folders.flat_map(folder => paths_in(folder)))
    set_readable(path, false)
    check_can_record()
    if path.contains("incidents") or path.ends_with(".open") { set_readable(path, true) }
    check_incidents_are_whole()
    expect exported(listed()[2]).map(reading => reading.number).has(7)
  })
}

test "whichever read meets a bad sector, the recorder starts" {
  set_time_limit(300s)
  with_robot(() => {
    record_and_die()
    result = run_with_each_call_failing(record, last: 400)

    // Any other failure of the disk may end the run.
    if Fs.read.calls.any(read => read.result is :failed(:other)) { expect result.exit_code == 0 }
    check_can_record()
  })
}
