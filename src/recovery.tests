// What the next run makes of a kill or a power cut.
import server/scenarios { becomes_true, kill, power_loss, read_file, run_command, wait, write_file }
import ./audit { crash_times, listed }
import ./files { names_in }
import ./scene { count_faults, incident_folders, numbers, readings_in, send_fault, send_readings }
import ./scene { start_recorder, stop, with_robot }

with scenarios

fn pinned() -> List<List<Int>> { incident_folders().map(folder => readings_in(folder)) }

test "a kill becomes an incident with the readings before it, even a day later" {
  with_robot(() => {
    send_readings(start_recorder(), 0, 22)
    kill()
    wait(24h)
    send_readings(start_recorder(), 100, 120)
    expect pinned() == [numbers(14, 22)]
    expect count_faults("unclean stop") == 1
  })
}

test "after a quick restart, a waiting incident takes in the crash and the readings after it" {
  with_robot(() => {
    recorder = start_recorder()
    send_readings(recorder, 0, 10)
    send_fault(recorder, "warning slip")
    send_readings(recorder, 10, 12)
    kill()
    send_readings(start_recorder(), 12, 30)

    // The crash is dated at the last sign of life, which is reading 11.
    expect pinned() == [numbers(4, 15)]
    expect count_faults("slip") == 1 and count_faults("unclean stop") == 1
  })
}

test "a recorded fault and the reading just before it outlast a power cut" {
  with_robot(() => {
    recorder = start_recorder()
    send_readings(recorder, 0, 2)
    recorder.type_text("r 2\n")
    wait(10ms)
    send_fault(recorder, "critical battery")
    expect becomes_true(500ms, () => recorder.stderr().contains("recorded 1 fault"))
    power_loss()
    stop(start_recorder())
    expect pinned() == [[0, 1, 2]] and count_faults("battery") == 1
  })
}

test "a segment that was sealed just before a power cut is whole" {
  with_robot(() => {
    recorder = start_recorder()

    // These come faster than the syncs, so some are unsynced when the segment ends.
    for number in 0..8 {
      wait(300ms)
      recorder.type_text("r {number}\n")
    }

    expect becomes_true(200ms, () => names_in("box/ring")[0].ends_with(".seg"))
    power_loss()
    expect readings_in("box/ring").first_items(7) == numbers(0, 7)
  })
}

test "a clean stop makes no incident" {
  with_robot(() => {
    recorder = start_recorder()
    send_readings(recorder, 0, 3)
    recorder.signal(each(:term, :int, :hup))
    expect recorder.wait_for_exit(1s) == 0
    power_loss()
    stop(start_recorder())
    expect incident_folders().is_empty()
  })
}

test "a torn end is cut off the segment that was open" {
  with_robot(() => {
    send_readings(start_recorder(), 0, 2)
    kill()
    path = "box/ring/{names_in("box/ring")[0]}"
    write_file(path, "{read_file(path) else panic("no segment")}@99 4 00000000\nr 9\n")
    stop(start_recorder())
    expect pinned() == [[0, 1]]
  })
}

test "a damaged run.json counts as a crash" {
  with_robot(() => {
    recorder = start_recorder()
    send_readings(recorder, 0, 2)
    stop(recorder)
    write_file("box/run.json", "")
    stop(start_recorder())
    expect pinned() == [[0, 1]]
  })
}

test "a crash that joins a waiting incident is recorded once, wherever its recovery is interrupted" {
  set_time_limit(300s)
  with_robot(() => {
    recorder = start_recorder()
    send_readings(recorder, 0, 8)
    send_fault(recorder, "info slip")
    send_readings(recorder, 8, 10)
    kill()
    wait(1m)
    _ = simulate(
      only: [:crash, :power_loss],
      () => run_command("record box --before 6s --after 4s"),
    )
    stop(start_recorder())
    power_loss()
    expect pinned()[0] == numbers(2, 10)
    expect read_file("{incident_folders()[0]}/faults.jsonl")?.count("unclean stop") == 1
  })
}

test "a crash isn't dated before the last fault" {
  with_robot(() => {
    recorder = start_recorder()
    if each(false, true) { send_fault(recorder, "info earlier") }
    send_readings(recorder, 0, 1)
    expect run_command("fault box info slip").exit_code == 0
    window = listed()[0].window
    kill()
    stop(start_recorder())
    expect crash_times() == [window.end - 4000]
  })
}

test "a torn line in the log of faults costs neither the fault before it nor the one after" {
  with_robot(() => {
    send_fault(start_recorder(), "critical stall")
    wait(1s)
    kill()
    path = "{incident_folders()[0]}/faults.jsonl"
    line = read_file(path) else panic("no log")
    write_file(path, "{line}{line[..40]}")
    stop(start_recorder())
    expect listed().map(incident => (incident.severity, incident.faults)) == [("critical", 2)]
  })
}

test "wherever the recorder dies, the next run leaves nothing half made" {
  set_time_limit(300s)
  with_robot(() => {
    recorder = start_recorder()
    simulate(only: [:crash, :power_loss], () => {
      send_fault(recorder, "info slip")
      wait(500ms)
    })

    kill()
    wait(1m)
    stop(start_recorder())
    expect names_in("box").filter(name => name != "socket")
      == ["deleted.spare", "incidents", "ring", "run.json"]
    expect names_in("box/ring").is_empty()
    for folder in incident_folders() {
      expect names_in(folder).filter(name => not name.ends_with(".seg")) == ["faults.jsonl"]
    }
  })
}

test "a crash is recorded once, wherever its recovery is interrupted" {
  with_robot(() => {
    send_readings(start_recorder(), 0, 10)
    kill()
    wait(1m)
    _ = simulate(
      only: [:crash, :power_loss],
      () => run_command("record box --before 6s --after 4s"),
    )
    stop(start_recorder())
    expect pinned()[0] == numbers(2, 10)
    expect read_file("{incident_folders()[0]}/faults.jsonl")?.count("unclean stop") == 1
  })
}
