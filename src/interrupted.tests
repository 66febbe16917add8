// `collect` under kills, power cuts and failing disks.
import server/scenarios { CommandResult, check_all_or_nothing, main_host }
import server/scenarios { power_loss, run_command }
import ./files { damage, names_in, tree }
import ./lettered { collect, copy_of, name_of, only, original_of, record_five, shown }
import ./scene { send_fault, send_readings, start_recorder, stop, with_robot }
import ./segments { Segment }

with scenarios

const finished: [Str; 4] = ["A", "B", "C", "D"]

fn export_of(folder: Str, letter: Str) -> Text? {
  result = run_command("export {folder} {name_of(letter)}")
  if result.exit_code == 0 { result.stdout } else { none }
}

// An incident with an unreadable segment is copied without it, and stays where it was.
fn had_unreadable_segment(result: CommandResult, incident_folder: Str) -> Bool {
  result.stderr.lines().any(line => {
    rest = line.strip_prefix("passed over \"{incident_folder}/") else return false
    Segment.from_name(rest.cut('"').0) is not none
  })
}

fn check_move(folder: Str, dest: Str) {
  (before, exports) = (shown(folder), finished.map(letter => export_of(folder, letter)))
  command = "collect {folder} {dest} --remove"
  result = simulate(() => run_command(command))
  if each(false, true) { power_loss() }

  // The simulation may cut the power between any two of these commands.
  for i, letter in finished {
    (left, moved) = (export_of(folder, letter), export_of(dest, letter))
    if had_unreadable_segment(
      result,
      if folder == "box" { original_of(letter) } else { copy_of(letter) },
    ) {
      expect left == exports[i]
    } else {
      expect (left else moved) == exports[i] and (moved else left) == exports[i]
    }
  }

  expect run_command(command).exit_code == 0
  power_loss()
  expect shown(dest) == only(before, "A B C D")
  expect names_in("{dest}/moments-copies") == finished.map(letter => name_of(letter))
}

test "whatever fails in a move, each incident is whole somewhere, and the next run finishes" {
  set_time_limit(600s)
  with_robot(() => {
    record_five()
    check_move("box", "stick")
    expect names_in("box/incidents") == [name_of("E")]
  })
}

test "whatever fails in emptying a stick, each copy is whole somewhere, and the next run finishes" {
  set_time_limit(600s)
  with_robot(() => {
    record_five()
    main_host().edit_disk(disk => { disk.supports_links = false })
    expect collect("box stick").0 == 0
    check_move("stick", "office")
    expect names_in("stick/moments-copies").is_empty()
  })
}

// Leaves one incident, A, whose copy lacks a fault and some segments, and has two that are damaged.
fn outgrow_copy() {
  recorder = start_recorder("--before 4s --after 2s")
  send_readings(recorder, 0, 3)
  send_fault(recorder, "info A")
  send_readings(recorder, 3, 7)
  expect collect("box stick") == (0, "A  info  copied")
  send_fault(recorder, "error again")
  send_readings(recorder, 7, 11)
  stop(recorder)
  for reading in ["r 1", "r 3"] { _ = damage(copy_of("A"), reading) }
}

test "through kills and power cuts, a copy is brought up to date wholly or not at all" {
  set_time_limit(600s)
  with_robot(() => {
    outgrow_copy()
    reads: List<Text> = ["list stick", "export stick {name_of("A")}"]

    // The next test has the failing disks, where an unreadable segment gives a third state.
    check_all_or_nothing("collect box stick", reads: reads, except: [:error])
  })
}

fn check_update(replay: Str = "") {
  with_robot(() => {
    outgrow_copy()
    (old_files, new_files) = (tree(copy_of("A")), tree(original_of("A")))
    old_export = export_of("stick", "A")
    result = simulate(replay: replay, () => run_command("collect box stick"))
    is_partial = had_unreadable_segment(result, original_of("A"))
    expect is_partial or [old_export, export_of("box", "A")].has(export_of("stick", "A"))

    expect collect("box stick --at-least critical") == (0, "")
    expect names_in("stick/moments-copies") == [name_of("A")]
    files = tree(copy_of("A"))
    if files == old_files and result.exit_code != 0 { return }

    // Just the segments that couldn't be read are as they were.
    for name in files.keys() + new_files.keys() {
      is_unread = is_partial and result.stderr.contains("passed over \"{original_of("A")}/{name}")
      expect files.get(name) == if is_unread { old_files.get(name) } else { new_files.get(name) }
    }
  })
}

test "whatever fails in an update, the next run clears it away, even if it passes over the incident" {
  set_time_limit(600s)
  check_update()
}

test "an update that lacks an unreadable segment, and then fails, is finished by the next run" {
  check_update(replay: "error(Fs.read, 3, failed(other)), error(Fs.stat_path, 19, failed(other))")
}

test "a copy that a killed run left unsynced is on the disk before its incident is removed" {
  set_time_limit(600s)
  with_robot(() => {
    outgrow_copy()
    before = shown("box")
    _ = simulate(only: [:crash], () => run_command("collect box stick"))
    expect collect("box stick --remove").1.ends_with(" removed")
    power_loss()
    expect shown("stick") == before and shown("box").is_empty()
  })
}

test "the folders above DEST that a killed run made are on the disk before an incident is removed" {
  set_time_limit(600s)
  with_robot(() => {
    outgrow_copy()
    before = shown("box")
    _ = simulate(
      only: [:crash],
      () => run_command("collect box far/away/stick --at-least critical"),
    )
    expect collect("box far/away/stick --remove") == (0, "A  error  copied removed")
    power_loss()
    expect shown("far/away/stick") == before
  })
}
