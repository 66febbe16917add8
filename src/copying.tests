// Incidents that already have a copy.
import tasks
import server/scenarios { start_command, wait, write_file }
import ./files { damage, duplicate, remove, segment_with, set_readable, text_of, tree }
import ./lettered { collect, copy_of, only, original_of, record_five, shown }
import ./scene { send_fault, send_readings, start_recorder, stop, with_robot }

with scenarios

const all_unchanged = "B  critical  unchanged, D  critical  unchanged, E  error  waiting, "
  + "C  warning  unchanged, A  info  unchanged"

fn collect_five() {
  record_five()
  expect collect("box stick").0 == 0
}

test "a second `collect` changes nothing" {
  with_robot(() => {
    collect_five()
    before = tree("stick")
    expect collect("box stick") == (0, all_unchanged)
    expect tree("stick") == before
  })
}

test "damage in a copy is mended, and damage in FOLDER doesn't spoil one" {
  with_robot(() => {
    collect_five()
    before = tree("stick")
    _ = damage(copy_of("B"), "r 8")
    _ = damage(original_of("D"), "r 18")
    expect collect("box stick")
      == (0, all_unchanged.replace("B  critical  unchanged", "B  critical  updated"))
    expect tree("stick") == before
  })
}

test "a segment that's damaged in both, in different places, is made whole" {
  with_robot(() => {
    collect_five()
    before = tree("stick")
    (first, second) = each(("r 8", "r 9"), ("r 9", "r 8"))
    expect damage(copy_of("B"), first).cut_last('/').1
      == damage(original_of("B"), second).cut_last('/').1
    expect collect("box stick").0 == 0 and tree("stick") == before
  })
}

test "a copy's unreadable segment is replaced, but not by a damaged one" {
  with_robot(() => {
    collect_five()
    before = tree("stick")
    paths = [segment_with(copy_of("B"), "r 8"), segment_with(copy_of("D"), "r 18")]
    for path in paths { set_readable(path, false) }
    _ = damage(original_of("D"), "r 18")
    expect collect("box stick --at-least critical")
      == (1, "B  critical  updated, D  critical  failed")
    set_readable(paths[1], true)
    expect tree("stick") == before
  })
}

test "a copy keeps the segments and the faults that its incident has lost" {
  with_robot(() => {
    record_five()
    log = "{original_of("B")}/faults.jsonl"
    line = text_of(log)
    write_file(log, line + line)
    expect collect("box stick").0 == 0
    before = tree("stick")
    remove(segment_with(original_of("B"), "r 8"))
    write_file(log, "X{line[1..]}{line}")
    expect collect("box stick") == (0, all_unchanged)
    expect tree("stick") == before
  })
}

test "a copy gets back a segment or a log that it has lost" {
  with_robot(() => {
    collect_five()
    before = tree("stick")
    remove(segment_with(copy_of("B"), "r 8"))
    write_file("{copy_of("D")}/faults.jsonl", "rubbish\n")
    remove("{copy_of("C")}/faults.jsonl")
    expect collect("box stick --at-least warning")
      == (0, "B  critical  updated, D  critical  updated, E  error  waiting, C  warning  copied")
    expect tree("stick") == before
  })
}

test "a segment that couldn't be read is added once it can be" {
  with_robot(() => {
    record_five()
    path = segment_with(original_of("B"), "r 8")
    set_readable(path, false)
    expect collect("box stick").0 == 1
    set_readable(path, true)
    expect collect("box stick")
      == (0, all_unchanged.replace("B  critical  unchanged", "B  critical  updated"))
    expect shown("stick") == only(shown("box"), "A B C D")
  })
}

test "a copy whose faults are out of reach isn't replaced, and the others are still tried" {
  with_robot(() => {
    collect_five()
    set_readable(each(copy_of("B"), "{copy_of("B")}/faults.jsonl"), false)
    expect collect("box stick")
      == (1, all_unchanged.replace("B  critical  unchanged", "B  critical  failed"))
  })
}

// Runs a recorder for long enough to finish the incident that `first_lines` extend.
fn run_twin(folder: Str, first_lines: Str) {
  recorder = start_command("record {folder} --before 1m --after 4s --segment 2s")
  wait(200ms)
  recorder.type_text(first_lines)
  send_readings(recorder, 20, 26)
  stop(recorder)
}

// Leaves one incident, A, in each of box and twin.
fn make_twins(after: Str) {
  recorder = start_recorder("--after {after}")
  send_readings(recorder, 0, 3)
  send_fault(recorder, "info A")
  send_readings(recorder, 3, 8)
  stop(recorder)
  duplicate("box", "twin")
}

test "twins that each have a fault that the other lacks can't share a copy" {
  with_robot(() => {
    make_twins(after: "2s")
    run_twin("box", "FAULT error left\n")
    run_twin("twin", "FAULT error right\n")
    expect collect("box stick") == (0, "A  error  copied")
    before = tree(".")
    expect collect("twin stick --remove") == (1, "A  error  failed")
    expect tree(".") == before
  })
}

test "twins with different readings for the same time can't share a copy" {
  with_robot(() => {
    make_twins(after: "10s")
    _ = tasks.all(() => run_twin("box", "left\n"), () => run_twin("twin", "and right\n"))
    expect collect("box stick") == (0, "A  info  copied")
    before = tree(".")
    expect collect("twin stick --remove") == (1, "A  info  failed")
    expect tree(".") == before
  })
}
