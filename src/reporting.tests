// Faults that other programs report, through the socket or among the readings.
import net
import streams
import tasks
import server/scenarios { main_host, power_loss, run_command, set_disk_fault, start_command, wait }
import server/scenarios { write_file }
import ./audit { listed }
import ./scene { count_faults, incident_folders, numbers, readings_in, send_readings }
import ./scene { send_fault, start_recorder, stop, with_robot }

with scenarios

test "a fault is confirmed with its incident's name, and then outlasts a power cut" {
  with_robot(() => {
    send_readings(start_recorder(), 0, 10)
    result = run_command("fault box critical bumper")
    power_loss()
    stop(start_recorder())
    expect result.exit_code == 0
    expect incident_folders() == ["box/incidents/{result.stdout.trim()}"]
    expect readings_in(incident_folders()[0]).has(4) and count_faults("bumper") == 1
  })
}

test "faults from several programs at once are each recorded once, in one incident" {
  with_robot(() => {
    recorder = start_recorder("--after 1m")
    send_readings(recorder, 0, 2)
    results =
      simulate(only: [], () => tasks.map_index(3, i => run_command("fault box info wheel{i}")))
    expect results.all(result => result.exit_code == 0 and result == results[0])
    expect numbers(0, 3).all(i => count_faults("wheel{i}") == 1)
  })
}

test "a fault that couldn't be saved isn't confirmed" {
  with_robot(() => {
    _ = start_recorder()
    set_disk_fault(:full)
    result = run_command("fault box error stall")
    expect result.exit_code == 1 and result.stderr.contains("the disk is full")
    set_disk_fault(:ok)
    wait(1s)
    expect count_faults("stall") == 1
  })
}

test "without its socket, the recorder still takes faults from its input" {
  with_robot(() => {
    write_file("box/socket/in-the-way", "")
    recorder = start_recorder()
    send_fault(recorder, "info slip")
    send_readings(recorder, 0, 1)
    stop(recorder)
    expect recorder.stderr().contains("only be reported on standard input")
    expect count_faults("slip") == 1
  })
}

test "with no recorder running, reporting a fault fails" {
  with_robot(() => {
    stop(start_recorder())
    result = run_command("fault box error stall")
    expect result.exit_code == 1 and result.stderr.contains("can't reach a recorder")
    expect run_command("fault box fatal stall").exit_code == 2
  })
}

fn incidents_from(input: [u8]) -> List<(Text, Int, Text)> {
  expect run_command("record box", input).exit_code == 0
  listed().map(incident => (incident.severity, incident.faults, incident.message))
}

test "a FAULT line may start with white space, which its reading keeps" {
  with_robot(() => {
    line = "{each(" ", "\t")}FAULT critical bumper hit"
    expect incidents_from(line) == [("critical", 1, "bumper hit")]
    expect run_command("export box {listed()[0].name}").stdout.contains("Z {line}\n")
  })
}

test "a device may end its lines with LF CR" {
  with_robot(() => {
    expect incidents_from("speed 1\n\rFAULT warning wheel slip\n\rFAULT info low\n\r")
      == [("warning", 2, "wheel slip")]
  })
}

test "a line whose first word isn't FAULT is only a reading" {
  with_robot(() => {
    expect incidents_from(" FAULT: x\n FAULTY\nno FAULT here\n").is_empty()
  })
}

test "readings keep all their bytes, and a fault's message is made safe to show" {
  with_robot(() => {
    lines = [concat(["a\u{0}b", [0xff], "\r"]), [], concat(["FAULT WARNING ", [0xff], "\tx"])]
    expect incidents_from(concat([lines[0], "\n\n", lines[2]])) == [("warning", 1, "\u{fffd}\tx")]
    expect run_command("list box").stdout.contains("1 fault  \u{fffd}\u{fffd}x\n")

    export = start_command("export box {listed()[0].name}")
    expect export.wait_for_exit(1s) == 0
    output = export.stdout_bytes()
    readings = output.trim_end().split('\n').filter(line => not line.starts_with("#"))
    expect readings.size == 3
    for i, reading in readings { expect reading.cut(' ').1 == lines[i][..] }
  })
}

// Returns the recorder's answer.
fn send_to_socket(request: Str) -> Text {
  main_host().run_function(() => {
    var reply = streams.LineReader.new(4096)
    {
      connection = net.connect_at("box/socket")
      connection.add(request)
      _ = connection.next_line(edit reply)
    } catch e {
      panic("{e}")
    }

    reply.line().utf8_lossy()
  })
}

test "the socket takes one FAULT line from each client, and refuses any other" {
  with_robot(() => {
    _ = start_command("record box")
    wait(1s)
    for line in ["hello\n", "REMOVE nonsense\n"] {
      expect send_to_socket(line) == "expected a FAULT line"
    }

    answer = send_to_socket(" FAULT info one\nFAULT critical ignored\n")
    name = copy listed()[0].name
    expect answer == "recorded {name}"
    expect run_command("fault box error 'two\nlines'").exit_code == 0
    expect run_command("list box").stdout.lines()[0]
      == "{name}  error  waiting  2 faults  two lines"
  })
}
