// Incidents that engineers take away while the recorder is at work on them.
import server/scenarios { HostProcess, kill, run_command, wait }
import ./audit { exported, listed }
import ./files { link, names_in, remove, rename, text_of }
import ./scene { incident_folders, numbers, send_fault, send_readings, start_ready_recorder }
import ./scene { start_recorder, stop, with_robot }
import ./sweeps { each_point }

with scenarios

// `rm -r` empties a folder first, and gives up if something is put there meanwhile.
type Removal = delete | empty | rename | link

// Returns the faults that went with the incidents.
fn take_incidents_away(removal: Removal) -> Text {
  var taken = ""
  for folder in incident_folders() {
    if names_in(folder).has("faults.jsonl") { taken.add(text_of("{folder}/faults.jsonl")) }
    match removal {
      :delete => remove(folder)
      :empty => for name in names_in(folder) { remove("{folder}/{name}") }
      :rename | :link => rename(folder, "{folder}.keep")
    }

    if removal is :link { link("{folder.trim_prefix("box/incidents/")}.keep", folder) }
  }

  taken
}

// The recorder is still at work, and doesn't rely on any pin that was taken away.
fn check_next_fault_is_whole(recorder: HostProcess) {
  reported = run_command("fault box critical next")
  expect reported.exit_code == 0
  name = reported.stdout.trim()
  send_readings(recorder, 100, 115)
  stop(recorder)
  incident = listed().first_where(each => each.name == name) else panic("the fault is lost")
  kept = exported(incident).map(reading => reading.number)
  expect (numbers(3, 6) + numbers(100, 103)).all(number => kept.has(number))
}

test "wherever a removal comes as a fault is saved, the fault goes with it or is whole" {
  set_time_limit(300s)
  with_robot(() => {
    recorder = start_recorder()
    send_readings(recorder, 0, 5)
    if each(false, true) { send_fault(recorder, "info first") }
    send_readings(recorder, 5, 6)

    removal = each(Removal.all)
    (reported, taken) = each_point(90)
      .interrupt(() => run_command("fault box error second"), _ => take_incidents_away(removal))
    expect reported.exit_code == 0
    kept = incident_folders()
      .filter(folder => folder.ends_with(".keep") and names_in(folder).has("faults.jsonl"))
      .map(folder => text_of("{folder}/faults.jsonl"))
    if not (kept + [taken else ""]).any(log => log.contains("second")) {
      expect listed().map(incident => (incident.name, incident.message))
        == [(copy reported.stdout.trim(), "second")]
    }

    check_next_fault_is_whole(recorder)
  })
}

test "wherever a removal comes as a segment is sealed and pinned, recording goes on" {
  set_time_limit(300s)
  with_robot(() => {
    recorder = start_recorder()
    send_readings(recorder, 0, 5)
    send_fault(recorder, "info first")
    send_readings(recorder, 5, 6)
    removal = each(Removal.all)
    _ = each_point(90)
      .interrupt(() => send_readings(recorder, 6, 7), _ => take_incidents_away(removal))
    check_next_fault_is_whole(recorder)
  })
}

test "wherever a removal comes during the recovery from a kill, the recorder starts" {
  set_time_limit(300s)
  with_robot(() => {
    recorder = start_recorder()
    send_readings(recorder, 0, 5)
    send_fault(recorder, "info first")
    send_readings(recorder, 5, 6)
    kill()
    removal = each(Removal.all)
    (result, _) = each_point(250).interrupt(
      () => run_command("record box --before 6s --after 4s"),
      _ => take_incidents_away(removal),
    )
    expect result.exit_code == 0

    next = start_ready_recorder()
    check_next_fault_is_whole(next)
  })
}

test "wherever a removal comes as an incident is deleted for space, recording goes on" {
  set_time_limit(300s)
  with_robot(() => {
    recorder = start_recorder()
    send_fault(recorder, "info first")
    send_readings(recorder, 0, 1)
    stop(recorder)
    wait(1m)
    removal = each(Removal.all)
    (result, _) = each_point(250)
      .interrupt(() => run_command("record box --max-size 4K"), _ => take_incidents_away(removal))
    expect result.exit_code == 0
    expect listed().is_empty()
  })
}
