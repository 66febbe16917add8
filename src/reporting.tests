// Faults that other programs report, through the socket or among the readings.
import tasks
import server/scenarios { CommandResult, power_loss, run_command, set_disk_fault, wait, write_file }
import ./audit { listed }
import ./scene { count_faults, incident_folders, numbers, readings_in, send_readings }
import ./scene { send_fault, start_recorder, stop, with_robot }

with scenarios

test "a fault is confirmed with its incident's name, and then outlasts a power cut" {
  with_robot(() => {
    send_readings(start_recorder(), 0, 10)
    result = run_command("fault box critical bumper")
    power_loss()
    stop(start_recorder())
    expect result.exit_code == 0
    expect incident_folders() == ["box/incidents/{result.stdout.trim()}"]
    expect readings_in(incident_folders()[0]).has(4) and count_faults("bumper") == 1
  })
}

test "faults from several programs at once are each recorded once, in one incident" {
  with_robot(() => {
    recorder = start_recorder("--after 1m")
    send_readings(recorder, 0, 2)
    results =
      simulate(only: [], () => tasks.map_index(3, i => run_command("fault box info wheel{i}")))
    expect results.all(result => result.exit_code == 0 and result == results[0])
    expect numbers(0, 3).all(i => count_faults("wheel{i}") == 1)
  })
}

test "a fault that couldn't be saved isn't confirmed" {
  with_robot(() => {
    _ = start_recorder()
    set_disk_fault(:full)
    result = run_command("fault box error stall")
    expect result.exit_code == 1 and result.stderr.contains("the disk is full")
    set_disk_fault(:ok)
    wait(1s)
    expect count_faults("stall") == 1
  })
}

test "without its socket, the recorder still takes faults from its input" {
  with_robot(() => {
    write_file("box/socket/in-the-way", "")
    recorder = start_recorder()
    send_fault(recorder, "info slip")
    send_readings(recorder, 0, 1)
    stop(recorder)
    expect recorder.stderr().contains("only be reported on standard input")
    expect count_faults("slip") == 1
  })
}

test "with no recorder running, reporting a fault fails" {
  with_robot(() => {
    stop(start_recorder())
    result = run_command("fault box error stall")
    expect result.exit_code == 1 and result.stderr.contains("can't reach a recorder")
    expect run_command("fault box fatal stall").exit_code == 2
  })
}

fn incidents_from(input: Str) -> List<(Text, Int, Text)> {
  expect run_command("record box", input).exit_code == 0
  listed().map(incident => (incident.severity, incident.faults, incident.message))
}

test "a FAULT line may start with white space, which its reading keeps" {
  with_robot(() => {
    line = "{each(" ", "\t")}FAULT critical bumper hit"
    expect incidents_from(line) == [("critical", 1, "bumper hit")]
    expect run_command("export box {listed()[0].name}").stdout.contains("Z {line}\n")
  })
}

test "a device may end its lines with LF CR" {
  with_robot(() => {
    expect incidents_from("speed 1\n\rFAULT warning wheel slip\n\rFAULT info low\n\r")
      == [("warning", 2, "wheel slip")]
  })
}

test "a line whose first word isn't FAULT is only a reading" {
  with_robot(() => {
    expect incidents_from(" FAULT: x\n FAULTY\nno FAULT here\n").is_empty()
  })
}
