// What others do between any two of `collect`'s file operations.
import server/scenarios { check_concurrent, run_command, wait, write_file }
import ./audit { exported, listed }
import ./files { damage, names_in, tree }
import ./lettered { collect, copy_of, outcome_of, record_one, shown }
import ./scene { numbers, send_fault, send_readings, start_recorder, stop, with_robot }
import ./sweeps { each_point }

with scenarios

const move = "collect box stick --remove"

test "an incident that's deleted meanwhile is copied whole, or fails and leaves DEST as it was" {
  set_time_limit(300s)
  with_robot(() => {
    record_one()
    whole = shown("box")
    expect collect("box stick --at-least error") == (0, "")
    if each(false, true) {
      expect collect("box stick").0 == 0
      _ = damage(copy_of("A"), "r 1")
    }

    had = tree("stick")
    (result, _) = each_point(350).interrupt(
      () => run_command("collect box stick"),
      _ => {
        expect run_command("record box --max-size 4K").exit_code == 0
        expect names_in("box/incidents").is_empty()
      },
    )

    match outcome_of(result) {
      (0, "A  info  copied" | "A  info  updated") => expect shown("stick") == whole
      (1, "A  info  failed") =>
        expect tree("stick") == had and result.stderr.contains("was deleted")
      else => expect outcome_of(result) == (0, "") and tree("stick") == had
    }
  })
}

test "wherever a recorder starts and takes a fault, it isn't turned away, and nothing is lost" {
  set_time_limit(300s)
  with_robot(() => {
    record_one()
    (result, started) = each_point(350).interrupt(
      () => run_command(move),
      _ => {
        recorder = start_recorder("--before 3s --after 2s")
        send_fault(recorder, "critical second")
        wait(200ms)
        recorder
      },
    )

    recorder = started else return
    send_readings(recorder, 6, 10)
    stop(recorder)
    [incident] = listed() else panic("the fault is in one incident")
    kept = exported(incident).map(reading => reading.number)
    if outcome_of(result) == (0, "A  info  copied removed") {
      expect incident.faults == 1 and numbers(4, 8).all(number => kept.has(number))
      expect numbers(1, 5).all(number => shown("stick")["A"].contains(" r {number}\n"))
    } else {
      expect outcome_of(result) is (0, "A  info  copied" | "A  critical  waiting")
      expect incident.faults == 2 and kept == numbers(1, 8)
    }
  })
}

test "an incident stays if what was written to DEST doesn't read back" {
  set_time_limit(300s)
  with_robot(() => {
    record_one()
    before = shown("box")
    draft = "stick/moments-copies/scratch"
    spoils_log = each(false, true)
    (result, is_spoiled) = each_point(350).interrupt(
      () => run_command(move),
      _ => {
        if not tree(".").any((path, text) => path.starts_with(draft) and text.contains("r 3\n")) {
          return false
        }

        if spoils_log {
          write_file("{draft}/faults.jsonl", "rubbish\n")
        } else {
          _ = damage(draft, "r 3")
        }

        true
      },
    )

    if is_spoiled == true {
      expect outcome_of(result) == (1, "A  info  failed") and shown("box") == before
      expect collect("box stick --remove") == (0, "A  info  updated removed")
    }

    expect shown("stick") == before and shown("box").is_empty()
  })
}

test "a copy that's being updated can be read, as it was or as it will be" {
  set_time_limit(300s)
  with_robot(() => {
    record_one()
    expect collect("box stick").0 == 0
    for reading in ["r 1", "r 3"] { _ = damage(copy_of("A"), reading) }
    (before, after) = (shown("stick"), shown("box"))
    (_, seen) =
      each_point(350).interrupt(() => run_command("collect box stick"), _ => shown("stick"))
    expect [before, after].has(seen else after)
  })
}

test "two runs of `collect` at once come to the same as one after the other" {
  set_time_limit(300s)
  with_robot(() => {
    record_one()
    for dest in ["stick", "office"] { expect collect("box {dest} --at-least error") == (0, "") }
    check_concurrent(
      move,
      each("collect box stick", "collect box office --remove", "collect stick office --remove"),
      reads: ["list box", "list stick", "list office"],
      busy: ["another collect"],
    )
  })
}
