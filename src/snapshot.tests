// `list` and `export` while the recorder is dead, or is at work beside them.
import server/scenarios { kill, run_command, wait }
import ./audit { Stretch, exported, listed }
import ./files { names_in, remove, text_of }
import ./scene { incident_folders, numbers, send_fault, send_readings, start_recorder, stop }
import ./scene { with_robot }
import ./sweeps { each_point }

with scenarios

// Leaves the folder as a kill does that comes between saving a fault and pinning for it.
fn die_before_pinning() {
  recorder = start_recorder()
  send_readings(recorder, 0, 9)
  send_fault(recorder, "critical stall")
  wait(100ms)
  kill()

  folder = copy incident_folders()[0]
  for name in names_in(folder) {
    if name.ends_with(".seg") { remove("{folder}/{name}") }
  }
}

test "before the restart, an incident has the segments that it hadn't yet pinned" {
  with_robot(() => {
    die_before_pinning()
    incident = listed()[0]
    Stretch { start, end } = incident.window
    expect incident.covered == [Stretch { start, end: start + 5000 }]
    expect incident.pending == [Stretch { start: start + 5000, end }]
    expect incident.missing.is_empty() and not incident.is_finished
    expect exported(incident).map(reading => reading.number) == numbers(3, 8)
  })
}

test "wherever the recorder dies, nothing is missing before the restart, and no pin is lost after" {
  set_time_limit(300s)
  with_robot(() => {
    recorder = start_recorder()
    send_readings(recorder, 0, 8)
    wait(500ms)  // So a fault that's read a little late has the same readings in its window.
    simulate(only: [:crash, :power_loss], () => {
      recorder.type_text("FAULT critical stall\nr 8\n")
      wait(500ms)
    })

    kill()

    // Until the log says that it's recorded, a power cut may still take the fault away.
    if not recorder.stderr().contains("recorded") { return }
    has_stopped = text_of("box/run.json").contains(`"is_running":false`)
    incident = listed()[0]
    kept = exported(incident)

    // The simulation also tries SIGTERM, after which the time since the last reading is missing.
    after_reading = incident.window.start + 6001
    expect incident.missing.map(gap => gap.start) == if has_stopped { [after_reading] } else { [] }

    expect kept.map(reading => reading.number).first_items(3) == numbers(3, 6)

    wait(1m)
    stop(start_recorder())
    expect names_in("box/ring").is_empty()
    expect exported(listed()[0]).first_items(kept.size) == kept
  })
}

test "a segment that moves from the ring to the incident meanwhile isn't missed" {
  set_time_limit(300s)
  with_robot(() => {
    die_before_pinning()
    wait(1m)
    command = each("list box", "export box 20270301T090009.101Z")
    (result, _) = each_point(70).interrupt(
      () => run_command(command),
      _ => {
        stop(start_recorder())
        expect names_in("box/ring").is_empty()
      },
    )

    // The last second was in the open segment, which the command may have come too early to see.
    covered = result.stdout.replace("2027-03-01T09:00:", "").cut_text("covered  ").1?.cut('\n').0
    expect covered == "03.101Z to 08.101Z  5s" or covered == "03.101Z to 09.101Z  6s"
    if command.starts_with("export") {
      expect numbers(3, 8).all(number => result.stdout.contains("Z r {number}\n"))
    }
  })
}

test "an incident that's deleted meanwhile is listed whole or not at all" {
  set_time_limit(300s)
  with_robot(() => {
    recorder = start_recorder()
    send_readings(recorder, 0, 7)
    send_fault(recorder, "info slip")
    send_readings(recorder, 7, 20)
    stop(recorder)
    whole = run_command("list box").stdout
    (result, _) = each_point(70).interrupt(
      () => run_command("list box"),
      _ => {
        stop(start_recorder("--max-size 4K"))
        expect incident_folders().is_empty()
      },
    )

    expect result.stdout == whole or result.stdout == ""
  })
}
