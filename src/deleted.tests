// What `list --deleted` shows.
import server/scenarios { CommandResult, kill, move_clock, power_loss, run_command, wait }
import ./audit { deleted, deleted_names, deleted_text, listed, now }
import ./files { duplicate, remove }
import ./lettered { collect, shown }
import ./scene { send_fault, send_readings, start_recorder, stop, with_robot }
import ./trio { bumper_hit, low_battery, record_three, run_tight, wheel_slip }

with scenarios

test "`list --deleted` prints nothing if nothing has been deleted, and fails for a missing folder" {
  with_robot(() => {
    record_three()
    options = each("--deleted", "--deleted --json")
    expect run_command("list box {options}") == CommandResult {}
    result = run_command("list nowhere {options}")
    expect result.exit_code == 1 and result.stdout == ""
  })
}

test "`list --deleted` shows what went and when, in order, however a later run ends" {
  with_robot(() => {
    record_three()
    (before, whole, start) = (listed(), shown("box"), now())
    run_tight()
    end = now()
    expect shown("box").entry_list().map(entry => (entry.key, entry.value))
      == [(bumper_hit, whole[bumper_hit])]

    [first, second] = deleted() else panic("two went")
    expect first == before[1].deleted_at(first.time) and second == before[0].deleted_at(second.time)
    expect start <= first.time <= second.time <= end
    lines = "{low_battery}  info  deleted {Moment.from_ms(first.time)}  2 faults  low battery\n"
      + "{wheel_slip}  warning  deleted {Moment.from_ms(second.time)}  1 fault  wheel slip\n"
    expect run_command("list box --deleted") == CommandResult { stdout: lines }

    send_readings(start_recorder(), 200, 203)
    expect deleted_text() == lines
    if each(false, true) { kill() } else { power_loss() }
    expect deleted_text() == lines
    stop(start_recorder())
    expect deleted_text() == lines
  })
}

test "a deletion is dated by the recorder's clock, and its message is written as `list` writes it" {
  with_robot(() => {
    recorder = start_recorder("--max-size 12K")
    send_fault(recorder, "info mild")
    send_fault(recorder, "error \"bell\" \u{7} é")
    wait(5s)
    move_clock(1h)
    (headline, incident) = (copy run_command("list box").stdout.lines()[0], copy listed()[0])
    send_readings(recorder, 0, 3)

    [gone] = deleted() else panic("one went")
    expect gone == incident.deleted_at(gone.time) and 0 <= gone.time - incident.window.end < 5000
    state = if incident.is_finished { "finished" } else { "waiting" }
    expect deleted_text() == headline.replace(state, "deleted {Moment.from_ms(gone.time)}") + "\n"
  })
}

test "`export` says when an incident was deleted, and only of one that was" {
  with_robot(() => {
    record_three()
    run_tight()
    time = Moment.from_ms(deleted()[0].time)
    (name, reason) = each(
      (copy low_battery, "incident {low_battery} was deleted for space at {time}"),
      ("20200101T000000.000Z", "there's no incident named 20200101T000000.000Z"),
    )
    expect run_command("export box {name}")
      == CommandResult { exit_code: 1, stderr: "moments: {reason}\n" }
  })
}

test "`list --deleted` leaves out what was collected or removed by hand" {
  with_robot(() => {
    record_three()
    expect collect("box stick --at-least critical --remove")
      == (0, "{bumper_hit}  critical  copied removed")
    remove("box/incidents/{wheel_slip}")
    expect deleted_text() == ""
    stop(start_recorder())
    expect deleted_text() == ""
  })
}

test "an incident that's removed by hand just before its turn to go isn't shown as deleted" {
  with_robot(() => {
    record_three()
    recorder = start_recorder("--max-size 100K")
    wait(500ms)
    remove("box/incidents/{low_battery}")
    recorder.type_text("{"x".repeat(60_000)}\n")
    wait(1s)
    expect deleted_names() == [wheel_slip]
  })
}

test "an incident that was copied is shown as deleted in FOLDER, and not in DEST" {
  with_robot(() => {
    record_three()
    expect collect("box stick").0 == 0
    run_tight()
    expect deleted_names() == [low_battery, wheel_slip]
    expect run_command("list stick --deleted") == CommandResult {}
    expect run_command("export stick {low_battery}").exit_code == 0
    expect collect("box stick") == (0, "{bumper_hit}  critical  unchanged")
  })
}

test "an incident that's put back isn't shown, and is shown once if it's deleted again" {
  with_robot(() => {
    record_three()
    expect collect("box stick").0 == 0
    run_tight()
    duplicate("stick/moments-copies/{low_battery}", "box/incidents/{low_battery}")
    expect deleted_names() == [wheel_slip]
    run_tight()
    expect deleted_names() == [wheel_slip, low_battery]
  })
}
