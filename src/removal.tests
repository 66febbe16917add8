// Incidents that engineers take away while the recorder is at work on them.
import sim
import server/scenarios { HostProcess, kill, run_command, wait }
import ./audit { exported, listed }
import ./scene {
  incident_folders, link, names_in, numbers, remove, rename, send_fault, send_readings,
}
import ./scene { start_recorder, stop, text_of, with_robot }

with scenarios

// `rm -r` empties a folder first, and gives up if something is put there meanwhile.
type Removal = delete | empty | rename | link

// Returns the faults that went with the incidents.
fn take_incidents_away(removal: Removal) -> Text {
  var taken = ""
  for folder in incident_folders() {
    if names_in(folder).has("faults.jsonl") { taken.add(text_of("{folder}/faults.jsonl")) }
    match removal {
      :delete => remove(folder)
      :empty => for name in names_in(folder) { remove("{folder}/{name}") }
      :rename | :link => rename(folder, "{folder}.keep")
    }

    if removal is :link { link("{folder.trim_prefix("box/incidents/")}.keep", folder) }
  }

  taken
}

// Takes the incidents away just before one of the file operations during `work`, each in turn.
fn with_removal(last: Int, work: concurrent fn()) {
  (removal, operation) = (each(Removal.all), each(1..=last))
  (_, taken) = sim.pause_at_file_operation(operation, 1h, work, _ => take_incidents_away(removal))
  if operation == last { expect taken is none }  // So no operation was left out.
}

// The recorder is still at work, and doesn't rely on any pin that was taken away.
fn check_next_fault_is_whole(recorder: HostProcess) {
  reported = run_command("fault box critical next")
  expect reported.exit_code == 0
  name = reported.stdout.trim()
  send_readings(recorder, 100, 115)
  stop(recorder)
  incident = listed().first_where(each => each.name == name) else panic("the fault is lost")
  kept = exported(incident).map(reading => reading.number)
  expect (numbers(3, 6) + numbers(100, 103)).all(number => kept.has(number))
}

test "wherever a removal comes as a fault is saved, the fault goes with it or is whole" {
  set_time_limit(300s)
  with_robot(() => {
    recorder = start_recorder()
    send_readings(recorder, 0, 5)
    if each(false, true) { send_fault(recorder, "info first") }
    send_readings(recorder, 5, 6)

    (removal, operation) = (each(Removal.all), each(1..=90))
    (reported, taken) = sim.pause_at_file_operation(
      operation,
      1h,
      () => run_command("fault box error second"),
      _ => take_incidents_away(removal),
    )
    if operation == 90 { expect taken is none }
    expect reported.exit_code == 0
    kept = incident_folders()
      .filter(folder => folder.ends_with(".keep") and names_in(folder).has("faults.jsonl"))
      .map(folder => text_of("{folder}/faults.jsonl"))
    if not (kept + [taken else ""]).any(log => log.contains("second")) {
      expect listed().map(incident => (incident.name, incident.message))
        == [(copy reported.stdout.trim(), "second")]
    }

    check_next_fault_is_whole(recorder)
  })
}

test "wherever a removal comes as a segment is sealed and pinned, recording goes on" {
  set_time_limit(300s)
  with_robot(() => {
    recorder = start_recorder()
    send_readings(recorder, 0, 5)
    send_fault(recorder, "info first")
    send_readings(recorder, 5, 6)
    with_removal(90, () => send_readings(recorder, 6, 7))
    check_next_fault_is_whole(recorder)
  })
}

test "wherever a removal comes during the recovery from a kill, the recorder starts" {
  set_time_limit(300s)
  with_robot(() => {
    recorder = start_recorder()
    send_readings(recorder, 0, 5)
    send_fault(recorder, "info first")
    send_readings(recorder, 5, 6)
    kill()
    with_removal(250, () => {
      expect run_command("record box --before 6s --after 4s").exit_code == 0
    })

    next = start_recorder()
    wait(400ms)
    check_next_fault_is_whole(next)
  })
}

test "wherever a removal comes as an incident is deleted for space, recording goes on" {
  set_time_limit(300s)
  with_robot(() => {
    recorder = start_recorder()
    send_fault(recorder, "info first")
    send_readings(recorder, 0, 1)
    stop(recorder)
    wait(1m)
    with_removal(250, () => {
      expect run_command("record box --max-size 4K").exit_code == 0
    })

    expect listed().is_empty()
  })
}
