// Incidents that go while they're being read.
import server/scenarios { CommandResult, run_command, start_command, wait }
import ./files { link, names_in, remove, rename, segment_with }
import ./lettered { collect, copy_of, name_of, original_of, record_one, shown }
import ./scene { with_robot }
import ./sweeps { each_point }

with scenarios

// Leaves A in box, with nothing in the ring that could stand in for its segments.
fn record_and_empty_ring() {
  record_one()
  wait(1m)
  expect run_command("record box --before 2s").exit_code == 0
}

fn check_is_whole_or_fails(result: CommandResult, whole: CommandResult) {
  if result == whole { return }
  expect result.exit_code == 1
  expect whole.stdout.starts_with(result.stdout) and not result.stdout.contains("finished")
  if result.stderr == "moments: incident {name_of("A")} was removed during the export\n" { return }

  // It went before the export had found it.
  expect result.stdout == "" and result.stderr.lines().size == 1
  expect ["no incident named", "deleted for space", "is a link"].any(
    why => result.stderr.contains(why)
  )
}

test "an export beside `collect --remove` is whole, or says that its incident was removed" {
  with_robot(() => {
    record_and_empty_ring()
    command = "export box {name_of("A")}"
    whole = run_command(command)
    (result, _) = each_point(70).interrupt(
      () => run_command(command),
      _ => {
        expect collect("box stick --remove") == (0, "A  info  copied removed")
      },
    )

    check_is_whole_or_fails(result, whole)
  })
}

// Returns a FOLDER or a DEST that has A, and A's folder there.
fn each_source() -> (Text, Text) {
  record_and_empty_ring()
  expect collect("box stick").0 == 0
  if each(false, true) { ("stick", copy_of("A")) } else { ("box", original_of("A")) }
}

// `rm -r` may take the segments long before the log.
type Going = collected | deleted | removed | segments_first | log_first | renamed | linked

fn take_away(going: Going, top: Str, folder: Str) {
  match going {
    :collected => expect collect("{top} office --remove") == (0, "A  info  copied removed")
    :deleted => expect run_command("record box --max-size 4K").exit_code == 0
    :removed => remove(folder)
    :segments_first => for name in names_in(folder) {
      if name.ends_with(".seg") { remove("{folder}/{name}") }
    }
    :log_first => for path in ["{folder}/faults.jsonl", segment_with(folder, "r 1")] {
      remove(path)
    }
    :renamed | :linked => rename(folder, "{folder}.keep")
  }

  if going is :linked { link("{name_of("A")}.keep", folder) }
}

test "however and wherever an incident goes, `export` and `list` show all of it or don't show it" {
  set_time_limit(600s)
  with_robot(() => {
    ((top, folder), going) = (each_source(), each(Going.all))
    command = each("export {top} {name_of("A")}", "list {top}")
    whole = run_command(command)
    (result, _) =
      each_point(70).interrupt(() => run_command(command), _ => take_away(going, top, folder))

    // The segments went before the command had found them, and the incident is still there.
    if going is :segments_first and result == run_command(command) { return }
    if command.starts_with("export") { return check_is_whole_or_fails(result, whole) }
    expect result.exit_code == 0 and (result.stdout == whole.stdout or result.stdout == "")
  })
}

test "an incident that goes and comes back during a command doesn't seem to have lost readings" {
  set_time_limit(600s)
  with_robot(() => {
    (top, folder) = each_source()
    (before, export) = (shown(top), "export {top} {name_of("A")}")
    (whole, listing) = (run_command(export), run_command("list {top}").stdout)
    (command, last) = each((copy export, 60), ("list {top}", 60), ("collect {top} office", 200))
    (reader, delay) = (start_command(command), each(0..=last))
    wait(1ms * delay)
    if delay == last { expect reader.exit_code() == 0 }  // So no point was left out.
    rename(folder, "{folder}.keep")
    wait(each(1ms, 3ms, 8ms))
    rename("{folder}.keep", folder)

    exit_code = reader.wait_for_exit(5s) else panic("it ends")
    result = CommandResult { exit_code, stdout: reader.stdout(), stderr: reader.stderr() }
    if command == export {
      check_is_whole_or_fails(result, whole)
    } else if command.starts_with("list") {
      expect exit_code == 0 and (result.stdout == listing or result.stdout == "")
    } else {
      expect shown("office") == if result.stdout.contains("copied") { before } else { Map() }
    }
  })
}

test "a segment that's a link to nowhere hasn't been removed, and is missing" {
  with_robot(() => {
    record_and_empty_ring()
    path = segment_with(original_of("A"), "r 1")
    remove(path)
    expected = shown("box")
    link("nowhere", path)
    expect shown("box") == expected
  })
}
