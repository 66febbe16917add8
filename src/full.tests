// Deletions for a disk that has no room to record them.
import sim
import server/scenarios { HostProcess, kill, main_host, power_loss, run_command, set_disk_fault }
import server/scenarios { move_clock, wait }
import ./audit { deleted, deleted_names, deleted_text, listed }
import ./files { names_in, remove }
import ./scene { readings_in, send_fault, start_recorder, stop, with_robot }
import ./sweeps { each_point }
import ./trio { bumper_hit, low_battery, record_three, wheel_slip }

with scenarios

// The disk stays full whatever is deleted, so all three go.
fn lose_all_three() -> HostProcess {
  set_disk_fault(:full)
  recorder = start_recorder()
  wait(1s)
  expect listed().is_empty()
  recorder
}

test "what a full disk cost is shown while it's full, and after a kill or a power cut then" {
  with_robot(() => {
    record_three()
    before = listed()
    _ = lose_all_three()
    gone = deleted()
    expect gone == [1, 0, 2].map(at => before[at].deleted_at(gone[[1, 0, 2][at]].time))
    for name in [wheel_slip, low_battery, bumper_hit] {
      expect readings_in("box/incidents/{name}").is_empty()
    }

    expect run_command("export box {wheel_slip}").stderr.contains("was deleted for space")

    if each(false, true) { kill() } else { power_loss() }
    expect deleted() == gone
    recorder = start_recorder()
    wait(1s)
    expect deleted() == gone
    set_disk_fault(:ok)
    wait(1s)
    expect deleted() == gone and names_in("box/incidents").is_empty()
    stop(recorder)
  })
}

test "a reader misses no deletion whose line is written meanwhile" {
  set_time_limit(300s)
  with_robot(() => {
    record_three()
    _ = lose_all_three()
    kill()
    set_disk_fault(:ok)
    lines = deleted_text()
    (result, _) =
      each_point(80).interrupt(() => run_command("list box --deleted"), _ => stop(start_recorder()))
    expect result.exit_code == 0 and result.stdout == lines
  })
}

test "an incident goes even if the disk has no room to rename its log, and is shown" {
  with_robot(() => {
    record_three()
    recorder = start_recorder("--max-size 100K")
    wait(500ms)
    Fs.rename.answer_next(:failed(:full))
    recorder.type_text("{"x".repeat(30_000)}\n")
    wait(1s)
    expect deleted_names() == [low_battery]
      and names_in("box/incidents") == [copy wheel_slip, copy bumper_hit]
  })
}

test "a fault that was held for an incident counts in its line" {
  with_robot(() => {
    recorder = start_recorder()
    send_fault(recorder, "info slip")
    wait(1s)
    set_disk_fault(:full)
    send_fault(recorder, "warning skid")
    wait(1m)
    expect deleted_text().ends_with("1 fault  slip\n")
    set_disk_fault(:ok)
    wait(1s)
    expect deleted().map(gone => (gone.severity, gone.faults, gone.message))
      == [("warning", 2, "skid")]
  })
}

// Readings are dropped long before the disk is full, so the incidents that fill it have none.
fn fill_with_bare_incidents(message: Str) {
  main_host().edit_disk(disk => { disk.free_bytes = 1 << 20 })
  recorder = start_recorder()
  for report in ["critical a", "info {message}", "warning c"] {
    for _ in 0..4 { expect run_command("fault box {report}").exit_code == 0 }
    wait(20s)
  }

  stop(recorder)
}

fn leave_no_room() {
  main_host().edit_disk(disk => { disk.free_bytes = 0 })
}

test "on a full disk, an incident that has no readings makes room without costing another" {
  with_robot(() => {
    message = "b".repeat(each(1000, 20_000))
    fill_with_bare_incidents(message)
    if each(false, true) { remove("box/deleted.spare") }  // No room is held for the line.
    leave_no_room()
    recorder = start_recorder()
    wait(1s)
    expect run_command("fault box error d").exit_code == 0
    expect listed().map(incident => copy incident.message) == ["a", "c", "d"]
    expect deleted().map(gone => copy gone.message) == [message]
    stop(recorder)
  })
}

test "wherever a deletion on a full disk is killed, an incident with no readings is in one list" {
  set_time_limit(300s)
  with_robot(() => {
    fill_with_bare_incidents("b".repeat(1000))
    leave_no_room()
    record = "record box --before 6s --after 4s"
    _ = each_point(400).interrupt(() => run_command(record), caller => sim.kill(caller))
    expect run_command(record).exit_code == 0
    uncrashed = listed().filter(incident => not incident.message.starts_with("unclean stop"))
    expect uncrashed.map(incident => copy incident.message) == ["a", "c"]
    expect deleted().map(gone => copy gone.severity) == ["info"]
  })
}

test "incidents that have no readings are shown after a kill on a disk that's kept full" {
  with_robot(() => {
    fill_with_bare_incidents("b")
    _ = lose_all_three()
    kill()
    expect deleted().map(gone => copy gone.message) == ["b", "c", "a"]
  })
}

// On a full disk run.json stays at the fault's time, and so that's when the crash is dated.
test "a crash doesn't take the name of an incident that was deleted" {
  with_robot(() => {
    _ = start_recorder("--segment 1m")
    name = copy run_command("fault box info slip").stdout.trim()
    set_disk_fault(:full)
    wait(2m)
    gone = deleted()
    expect deleted_names() == [name]
    kill()
    set_disk_fault(:ok)
    stop(start_recorder())

    [crash] = listed() else panic("the crash is an incident")
    expect crash.name != name and crash.window.start == gone[0].window.start + 1
    expect deleted() == gone
  })
}

test "after a reboot with a stale date, a run's times still come after the last deletion" {
  with_robot(() => {
    record_three()
    _ = lose_all_three()
    kill()
    set_disk_fault(:ok)
    move_clock(-1h)
    expect run_command("record box --after 1s", input: "FAULT info new\n").exit_code == 0
    expect listed()[0].window.end - 1000 > deleted()[2].time
  })
}
