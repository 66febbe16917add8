// What each command makes of a FOLDER that was damaged, or changed by hand, after a clean stop.
import server/scenarios { CommandResult, HostProcess, run_command, wait, write_file }
import ./audit { deleted, listed, listed_in }
import ./files { duplicate, remove, rename, text_of, tree }
import ./scene { send_fault, start_recorder, stop, with_robot }

with scenarios

const options = "--before 200ms --after 200ms --segment 100ms"

fn send_for_a_second(recorder: HostProcess) {
  for _ in 0..20 {
    recorder.type_text("speed 1\n")
    wait(50ms)
  }
}

// Leaves an `error` incident with three faults, and then a `warning`. Returns their names.
fn record_two() -> (Text, Text) {
  recorder = start_recorder(options)
  send_for_a_second(recorder)
  for report in ["info one", "error two", "error three"] { send_fault(recorder, report) }
  send_for_a_second(recorder)
  send_fault(recorder, "warning four")
  send_for_a_second(recorder)
  stop(recorder)
  [first, second] = listed() else panic("there are two")
  expect first.is_finished and second.is_finished
  (copy first.name, copy second.name)
}

// Compares the lines that aren't indented, and looks for `report` in the log.
fn check(command: Str, exit_code: Int, headlines: [Text], report: Str = "") {
  result = run_command(command)
  expect result.exit_code == exit_code and result.stderr.contains(report)
  printed = result.stdout.lines().filter(line => not line.starts_with(" "))
  expect printed.map(line => copy line) == headlines
}

test "a fault's damaged line is passed over by `list`, and copied as it is by `collect`" {
  with_robot(() => {
    (first, second) = record_two()
    log = "box/incidents/{first}/faults.jsonl"
    lines = text_of(log).lines().map(line => "{line}\n")
    write_file(log, "{lines[0]}X{lines[1][1..]}{lines[2]}")
    check(
      "list box",
      0,
      ["{first}  error  finished  2 faults  three", "{second}  warning  finished  1 fault  four"],
      report: "incident {first} has a fault that can't be read",
    )

    check("collect box dest", 0, ["{first}  error  copied", "{second}  warning  copied"])
    expect text_of("dest/moments-copies/{first}/faults.jsonl") == text_of(log)
    expect run_command("export dest {first}") == run_command("export box {first}")
  })
}

test "an incident with no readable fault is reported by each command, and never deleted" {
  with_robot(() => {
    (first, second) = record_two()
    write_file("box/incidents/{first}/faults.jsonl", "rubbish\n")
    files = tree("box/incidents/{first}")
    check(
      "list box",
      0,
      ["{second}  warning  finished  1 fault  four"],
      report: "incident {first} has no readable fault, so it's left alone",
    )

    check("export box {first}", 1, [], report: "there's no incident named {first}")
    check(
      "collect box dest --remove",
      1,
      ["{second}  warning  copied removed", "{first}  unknown  failed"],
      report: "incident {first} failed: none of its faults can be read",
    )

    check("record box --max-size 4K", 0, [])
    expect tree("box/incidents/{first}") == files
  })
}

test "a deleted incident that's put back and then collected is shown as deleted again" {
  with_robot(() => {
    (first, second) = record_two()
    check("collect box dest", 0, ["{first}  error  copied", "{second}  warning  copied"])
    check("record box --max-size 500", 0, [])
    deletions = deleted()
    expect deletions.map(deletion => copy deletion.name) == [second, first]

    duplicate("dest/moments-copies/{first}", "box/incidents/{first}.new")
    expect run_command("list box") == CommandResult {}
    rename("box/incidents/{first}.new", "box/incidents/{first}")
    check("list box", 0, ["{first}  error  finished  3 faults  two"])
    expect deleted() == deletions[..1]

    check("collect box dest --remove", 0, ["{first}  error  unchanged removed"])
    expect deleted() == deletions
    check("export box {first}", 1, [], report: "was deleted for space")
  })
}

test "with an empty run.json, `collect` takes nothing until a recorder has run" {
  with_robot(() => {
    (first, second) = record_two()
    write_file("box/run.json", "")
    check(
      "collect box dest --remove",
      0,
      ["{first}  error  waiting", "{second}  warning  waiting"],
      report: "run.json is damaged",
    )

    expect listed_in("dest").is_empty()
    wait(1s)
    check("record box {options}", 0, [])
    crash = copy listed()[2].name
    copied = ["{first}  error  copied", "{crash}  error  copied", "{second}  warning  copied"]
    check("collect box dest", 0, copied)
  })
}

test "a plain file under an incident's name fails each command, and stays" {
  with_robot(() => {
    (first, second) = record_two()
    remove("box/incidents/{first}")
    write_file("box/incidents/{first}", "plain\n")
    for command in ["list box", "list box --deleted", "export box {first}", "record box"] {
      check(command, 1, [], report: "it isn't a folder")
    }

    lines = ["{second}  warning  copied removed", "{first}  unknown  failed"]
    check("collect box dest --remove", 1, lines)
    expect text_of("box/incidents/{first}") == "plain\n"
  })
}
