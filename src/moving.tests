// `collect --remove` while the recorder is stopped.
import server/scenarios { kill, main_host }
import ./files { damage, hard_link, names_in, segment_with, set_readable, tree }
import ./lettered { collect, copy_of, only, original_of, record_five, shown }
import ./scene { send_fault, send_readings, start_recorder, stop, with_robot }

with scenarios

test "a stick can be emptied into the office's archive" {
  with_robot(() => {
    record_five()
    before = shown("box")
    main_host().edit_disk(disk => { disk.supports_links = false })
    expect collect("box stick").0 == 0
    expect collect("stick office --remove")
      == (
        0,
        "B  critical  copied removed, D  critical  copied removed, "
          + "C  warning  copied removed, A  info  copied removed",
      )
    expect shown("office") == only(before, "A B C D")
    expect shown("stick").is_empty() and names_in("stick/moments-copies").is_empty()
  })
}

test "only what --at-least takes is removed, and an overlapping incident keeps its readings" {
  with_robot(() => {
    record_five()
    before = shown("box")
    expect collect("box stick").0 == 0
    expect collect("box stick --at-least error --remove")
      == (0, "B  critical  unchanged removed, D  critical  unchanged removed, E  error  waiting")
    expect shown("box") == only(before, "A C E") and shown("stick") == only(before, "A B C D")
    expect names_in("box/incidents").size == 3
  })
}

test "a damaged copy is mended before its incident is removed" {
  with_robot(() => {
    record_five()
    before = shown("box")
    expect collect("box stick").0 == 0
    _ = damage(copy_of("B"), "r 8")
    _ = damage(original_of("D"), "r 18")
    expect collect("box stick --at-least critical --remove")
      == (0, "B  critical  updated removed, D  critical  unchanged removed")
    expect shown("stick") == only(before, "A B C D")
  })
}

test "--remove leaves an incident that has an unreadable segment" {
  with_robot(() => {
    record_five()
    set_readable(segment_with(original_of("B"), "r 8"), false)
    for _ in 0..2 {
      expect collect("box stick --at-least critical --remove").1.starts_with("B  critical  failed")
    }

    expect shown("box").keys() == ["A", "B", "C", "E"]
  })
}

test "--remove leaves an incident that may have readings in an unreadable interrupted segment" {
  with_robot(() => {
    recorder = start_recorder("--before 2s --after 2s")
    send_readings(recorder, 0, 3)
    send_fault(recorder, "critical A")
    send_readings(recorder, 3, 4)
    kill()
    path = segment_with("box/ring", "r 3")
    set_readable(path, false)
    next = start_recorder("--before 2s --after 2s")
    send_readings(next, 4, 14)
    send_fault(next, "info later")
    send_readings(next, 14, 18)
    stop(next)

    (code, lines) = collect("box stick --remove")
    expect code == 1 and lines.starts_with("A  critical  failed, ")
    expect lines.ends_with("  info  copied removed")

    set_readable(path, true)
    stop(start_recorder())
    expect collect("box stick --remove") == (0, "A  critical  updated removed")
    expect shown("stick")["A"].contains(" r 3\n")
  })
}

test "with room for B alone, the others fail and stay, and are moved once there's room" {
  with_robot(() => {
    record_five()
    before = shown("box")

    // The simulated machine has one disk, so B's own links are kept to stop it freeing any room.
    var room = 100
    for name, contents in tree(original_of("B")) {
      room += contents.size
      hard_link("{original_of("B")}/{name}", "./{name}")
    }

    main_host().edit_disk(disk => { disk.free_bytes = room })
    expect collect("box stick --remove")
      == (
        1,
        "B  critical  copied removed, D  critical  failed, E  error  waiting, "
          + "C  warning  failed, A  info  failed",
      )
    expect shown("stick") == only(before, "B") and shown("box") == only(before, "A C D E")
    expect names_in("stick/moments-copies").size == 1

    main_host().edit_disk(disk => { disk.free_bytes = 1 << 30 })
    expect collect("box stick --remove")
      == (
        0,
        "D  critical  copied removed, E  error  waiting, "
          + "C  warning  copied removed, A  info  copied removed",
      )
    expect shown("stick") == only(before, "A B C D") and shown("box") == only(before, "E")
  })
}
