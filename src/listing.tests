// What `list` and `export` say about each incident.
import json
import server/scenarios {
  CommandResult, kill, main_host, move_clock, run_command, wait, write_file,
}
import ./files { names_in, remove, text_of }
import ./scene { incident_folders, send_fault, send_readings, start_recorder, stop, with_robot }

with scenarios

// The listing, without the date, hour and minute that all of its times share.
fn listing() -> Text {
  result = run_command("list box")
  expect result.exit_code == 0
  result.stdout.replace("2027-03-01T09:00:", "").trim_end()
}

fn record_one_incident() {
  recorder = start_recorder()
  send_readings(recorder, 0, 10)
  send_fault(recorder, "critical bumper hit")
  send_readings(recorder, 10, 30)
  stop(recorder)
}

test "a whole incident has nothing missing" {
  with_robot(() => {
    record_one_incident()
    expect listing() == """
      20270301T090010.101Z  critical  finished  1 fault  bumper hit
        window   04.101Z to 14.101Z  10s
        covered  04.101Z to 14.101Z  10s
      """
  })
}

test "the time before the first reading and a silence are missing, and the future is pending" {
  with_robot(() => {
    recorder = start_recorder()
    send_readings(recorder, 0, 2)
    wait(2s)
    send_fault(recorder, "info lidar \u{1b}[2J")
    send_readings(recorder, 4, 7)
    expect listing() == """
      20270301T090004.101Z  info  waiting  1 fault  lidar \u{fffd}[2J
        window   2027-03-01T08:59:58.101Z to 08.101Z  10s
        missing  2027-03-01T08:59:58.101Z to 00.101Z  2s
        covered  00.101Z to 01.102Z  1.001s
        missing  01.102Z to 04.101Z  2.999s
        covered  04.101Z to 06.101Z  2s
        pending  06.101Z to 08.101Z  2s
      """
  })
}

test "a crash's incident lacks just the time that the recorder was down" {
  with_robot(() => {
    send_readings(start_recorder(), 0, 10)
    kill()
    recorder = start_recorder()
    wait(1s)
    send_readings(recorder, 10, 30)
    expect listing().starts_with("20270301T090009.102Z  error  finished  1 fault  unclean stop")
    expect listing().cut('\n').1 == """
        window   03.102Z to 13.102Z  10s
        covered  03.102Z to 09.101Z  5.999s
        missing  09.101Z to 11.201Z  2.1s
        covered  11.201Z to 13.102Z  1.901s
      """
  })
}

test "segments that were removed or damaged afterward are missing" {
  with_robot(() => {
    record_one_incident()
    folder = copy incident_folders()[0]
    names = names_in(folder)
    remove("{folder}/{names[1]}")
    write_file("{folder}/{names[3]}", text_of("{folder}/{names[3]}").replace("r 11", "r 99"))
    expect listing() == """
      20270301T090010.101Z  critical  finished  1 fault  bumper hit
        window   04.101Z to 14.101Z  10s
        covered  04.101Z to 06.101Z  2s
        missing  06.101Z to 08.101Z  2s
        covered  08.101Z to 10.101Z  2s
        missing  10.101Z to 12.101Z  2s
        covered  12.101Z to 14.101Z  2s
      """
  })
}

test "`list --json` gives the same facts as `list`" {
  with_robot(() => {
    record_one_incident()
    incident = json.parse(run_command("list box --json").stdout)
    expect incident.at("state").text() == "finished" and incident.at("faults").int() == 1
    expect incident.at("coverage").at("covered").json() == "[{incident.at("window").json()}]"
    expect incident.at("coverage").at("missing").json() == "[]"
  })
}

test "a folder that no recorder has used is an error, and one with no incidents isn't" {
  with_robot(() => {
    expect run_command("list box").exit_code == 1
    stop(start_recorder())
    expect run_command("list box") == CommandResult {}
  })
}

test "export prints the faults, just the readings in the window, and the coverage" {
  with_robot(() => {
    recorder = start_recorder()
    send_readings(recorder, 0, 7)
    recorder.type_text("FAULT warning slip\n\nr 7\n")
    wait(1s)
    send_readings(recorder, 8, 9)
    wait(20s)
    result = run_command("export box 20270301T090007.101Z")
    expect result.stdout.replace("2027-03-01T09:00:", "").trim_end() == """
      # 07.101Z FAULT warning slip
      01.101Z r 1
      02.101Z r 2
      03.101Z r 3
      04.101Z r 4
      05.101Z r 5
      06.101Z r 6
      07.101Z FAULT warning slip
      07.101Z\u{20}
      07.101Z r 7
      08.101Z r 8
      # 20270301T090007.101Z  warning  finished  1 fault  slip
      #   window   01.101Z to 11.101Z  10s
      #   covered  01.101Z to 08.102Z  7.001s
      #   missing  08.102Z to 11.101Z  2.999s
      """
  })
}

test "exporting an incident that isn't there is an error" {
  with_robot(() => {
    record_one_incident()
    name = each("20270301T090007.101Z", "../ring")
    expect run_command("export box {name}")
      == CommandResult { exit_code: 1, stderr: "moments: there's no incident named {name}\n" }
  })
}

test "an incident says how far the system's date had moved from the recorder's" {
  with_robot(() => {
    recorder = start_recorder()
    move_clock(1h)
    send_fault(recorder, "info slip")
    wait(1s)
    expect listing().contains("the system's date was 3600s ahead of these times")
  })
}

test "a date that was set back doesn't hide the time that the recorder was down" {
  with_robot(() => {
    write_file("/proc/sys/kernel/random/boot_id", "first boot\n")
    send_readings(start_recorder(), 0, 10)
    kill()
    move_clock(-1h)
    wait(1m)
    send_readings(start_recorder(), 10, 20)
    expect listing().ends_with("missing  09.101Z to 13.102Z  4.001s")
  })
}

test "a segment that the disk can't read is missing, and the others are still listed" {
  with_robot(() => {
    record_one_incident()
    var gaps = Set<Text>()
    for calls in 0..80 {
      main_host().edit_disk(disk => { disk.failing_calls = [calls] })
      result = run_command("list box")
      for line in result.stdout.lines() {
        if line.contains("missing") { gaps.add(line) }
      }
    }

    expect gaps.size == 5 and gaps.all(line => line.ends_with("  2s"))
  })
}
