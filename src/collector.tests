// What `collect` copies, and what it prints.
import server/scenarios { main_host, write_file }
import ./files { damage, names_in, remove, segment_with, set_readable, text_of, tree }
import ./lettered { collect, name_of, only, original_of, record_five, shown }
import ./scene { start_recorder, stop, with_robot }

with scenarios

const all_copied = "B  critical  copied, D  critical  copied, E  error  waiting, "
  + "C  warning  copied, A  info  copied"

test "the finished incidents are copied, worst first, and then need nothing from FOLDER" {
  with_robot(() => {
    record_five()
    (before, files) = (shown("box"), tree("box"))
    expect before["C"].contains("missing  ") and before["E"].contains("waiting")
    expect before["C"].contains(" r 15\n") and before["D"].contains(" r 15\n")

    main_host().edit_disk(disk => { disk.supports_links = false })
    expect collect("box stick") == (0, all_copied)
    expect tree("box") == files
    remove("box")
    expect shown("stick") == only(before, "A B C D")
  })
}

test "--at-least passes silently over the less severe" {
  with_robot(() => {
    record_five()
    expect collect("box stick --at-least critical")
      == (0, "B  critical  copied, D  critical  copied")
    expect shown("stick").keys() == ["B", "D"]
    expect collect("box stick --at-least fatal") == (2, "")
  })
}

test "with nothing to collect, DEST is still made, and lists nothing" {
  with_robot(() => {
    stop(start_recorder())
    expect collect("box far/away") == (0, "")
    expect shown("far/away").is_empty()
  })
}

test "unrelated files in DEST are left alone, even with names like the recorder's" {
  with_robot(() => {
    record_five()
    path = "stick/{each("notes.txt", "incidents", "ring", "run.json", "incidents/plan.txt")}"
    write_file(path, "mine")
    expect collect("box stick") == (0, all_copied)
    expect text_of(path) == "mine" and shown("stick") == only(shown("box"), "A B C D")
  })
}

test "a damaged segment is copied as it is" {
  with_robot(() => {
    record_five()
    _ = damage(original_of("B"), "r 8")
    expect collect("box stick") == (0, all_copied)
    expect shown("stick") == only(shown("box"), "A B C D")
  })
}

test "an incident with an unreadable segment is copied without it, and fails" {
  with_robot(() => {
    record_five()
    set_readable(segment_with(original_of("B"), "r 8"), false)
    expect collect("box stick")
      == (1, all_copied.replace("B  critical  copied", "B  critical  failed"))
    expect shown("stick") == only(shown("box"), "A B C D")
  })
}

test "an incident whose faults can't be read fails, and a folder with no log isn't one" {
  with_robot(() => {
    record_five()
    log = "{original_of("B")}/faults.jsonl"
    if each(false, true) { set_readable(log, false) } else { write_file(log, "rubbish\n") }
    remove("{original_of("D")}/faults.jsonl")
    expect collect("box stick --at-least warning")
      == (1, "E  error  waiting, C  warning  copied, B  unknown  failed")
    expect names_in("stick/moments-copies") == [name_of("C")]
  })
}
