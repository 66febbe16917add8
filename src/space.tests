// What goes when space runs out.
import system { FakeDiskFullness }
import unix
import server/scenarios { HostProcess, kill, main_host, run_command, set_disk_fault, wait }
import ./audit { Stretch, exported, listed, now }
import ./files { remove, rename }
import ./scene { count_faults, incident_folders, numbers, readings_in, send_fault, send_readings }
import ./scene { start_recorder, stop, with_robot }

with scenarios

// Each incident takes seven blocks of 4K: five segments, a log and a folder. The ring takes four.
fn record_incident(recorder: HostProcess, report: Str) {
  send_readings(recorder, 0, 10)
  send_fault(recorder, report)
  send_readings(recorder, 10, 20)
}

fn kept_messages() -> Text {
  run_command("list box").stdout
    .lines()
    .filter(line => not line.starts_with(" "))
    .filter_map(line => line.words().last())
    .join(" ")
}

fn set_free_bytes(bytes: Int) {
  main_host().edit_disk(disk => { disk.free_bytes = bytes })
}

test "the least severe finished incident goes first, and the older of two" {
  with_robot(() => {
    recorder = start_recorder("--max-size 104K")
    for report in ["critical a", "warning b", "warning c"] { record_incident(recorder, report) }
    expect kept_messages() == "a b c"
    record_incident(recorder, "info d")
    expect kept_messages() == "a c d"
    record_incident(recorder, "error e")
    expect kept_messages() == "a c e"
    record_incident(recorder, "error f")
    expect kept_messages() == "a e f"
    expect not run_command("list box").stdout.contains("missing")
  })
}

test "a smaller limit applies as soon as the recorder starts" {
  with_robot(() => {
    recorder = start_recorder()
    for report in ["error a", "info b", "critical c"] { record_incident(recorder, report) }
    stop(recorder)
    stop(start_recorder("--max-size 72K"))
    expect kept_messages() == "a c"
  })
}

test "a disk that's nearly full counts like the limit" {
  with_robot(() => {
    recorder = start_recorder()
    record_incident(recorder, "error a")
    record_incident(recorder, "info {"large ".repeat(4000)} b")
    set_free_bytes((4 << 20) - 30_000)
    wait(3s)
    expect recorder.stderr().contains("deleted info incident")
    expect kept_messages() == "a"
  })
}

test "a waiting incident keeps what it has, and says which readings didn't fit" {
  with_robot(() => {
    recorder = start_recorder("--max-size 24K")
    send_readings(recorder, 0, 10)
    send_fault(recorder, "info slip")
    send_readings(recorder, 10, 13)
    expect incident_folders().map(folder => readings_in(folder)) == [numbers(4, 12)]
    expect recorder.stderr().contains("readings are dropped from 2027-03-01T09:00:12.101Z")
    expect count_faults("slip") == 1

    wait(2s)
    missing = "missing  2027-03-01T09:00:12.101Z to 2027-03-01T09:00:14.101Z  2s\n"
    expect run_command("list box").stdout.ends_with(missing)
    send_readings(recorder, 13, 20)
    expect recorder.stderr().contains("recording again")
  })
}

test "with too little room for the whole ring, the newest readings stay" {
  with_robot(() => {
    recorder = start_recorder("--max-size 8K")
    send_readings(recorder, 0, 20)
    stop(recorder)
    expect readings_in("box/ring") == numbers(16, 20)
  })
}

test "a reading that could never fit doesn't cost an incident" {
  with_robot(() => {
    recorder = start_recorder("--max-size 48K")
    record_incident(recorder, "info a")
    recorder.type_text("{"x".repeat(50_000)}\n")
    wait(1s)
    expect recorder.stderr().contains("readings are dropped") and kept_messages() == "a"
  })
}

test "a fault that comes while the disk is full keeps its segments, and is saved later" {
  with_robot(() => {
    recorder = start_recorder()
    send_readings(recorder, 0, 9)
    set_disk_fault(:full)
    send_fault(recorder, "critical stall")
    send_readings(recorder, 9, 30)
    expect not recorder.stderr().contains("recorded")

    set_disk_fault(:ok)
    send_readings(recorder, 30, 50)
    expect incident_folders().map(folder => readings_in(folder)) == [numbers(2, 9)]
    expect count_faults("stall") == 1 and readings_in("box/ring").has(49)
    missing = "missing  2027-03-01T09:00:08.102Z to 2027-03-01T09:00:13.101Z  4.999s\n"
    expect run_command("list box").stdout.ends_with(missing)
  })
}

test "readings that a full disk cost before a fault are missing from its incident" {
  with_robot(() => {
    recorder = start_recorder()
    send_readings(recorder, 0, 8)
    set_disk_fault(:full)
    send_readings(recorder, 8, 9)
    set_disk_fault(:ok)
    wait(1s)
    send_fault(recorder, "critical stall")
    send_readings(recorder, 10, 20)
    expect incident_folders().map(folder => readings_in(folder)) == [numbers(10, 14)]
    missing = "missing  2027-03-01T09:00:04.101Z to 2027-03-01T09:00:10.101Z  6s\n"
    expect run_command("list box").stdout.contains(missing)
  })
}

test "a restart on a full disk holds on to the crash until there's room" {
  with_robot(() => {
    send_readings(start_recorder(), 0, 10)
    kill()
    set_disk_fault(:full)
    wait(1m)
    recorder = start_recorder()
    send_readings(recorder, 100, 110)
    set_disk_fault(:ok)
    send_readings(recorder, 110, 130)
    expect incident_folders().map(folder => readings_in(folder)) == [numbers(2, 10)]
    expect count_faults("unclean stop") == 1
  })
}

test "a fault that's held for room outlasts the removal of its incident by hand" {
  with_robot(() => {
    recorder = start_recorder()
    send_fault(recorder, "info slip")
    send_readings(recorder, 0, 1)
    set_disk_fault(:full)
    send_fault(recorder, "critical stall")
    wait(1s)
    remove(incident_folders()[0])
    wait(1s)
    set_disk_fault(:ok)
    wait(1s)
    expect kept_messages() == "stall" and readings_in(incident_folders()[0]) == [0]
  })
}

test "a fault that's held for room goes with its incident, and later ones are still confirmed" {
  with_robot(() => {
    recorder = start_recorder()
    send_fault(recorder, "info slip")
    wait(1s)
    set_disk_fault(:full)
    send_fault(recorder, "warning skid")
    wait(2s)
    expect kept_messages() == "slip"
    wait(1m)
    expect recorder.stderr().contains("deleted warning incident")
    set_disk_fault(:ok)
    expect run_command("fault box error stall").exit_code == 0 and kept_messages() == "stall"
  })
}

test "a write that finds the disk full costs the least severe incident, whatever the free space" {
  with_robot(() => {
    recorder = start_recorder()
    for report in ["error a", "info b", "critical c"] { record_incident(recorder, report) }
    wait(20s)
    send_readings(recorder, 0, 1)
    FileControl.append.answer_next(:failed(:full))
    send_readings(recorder, 1, 3)
    expect kept_messages() == "a c" and recorder.stderr().contains("recording again")
  })
}

test "a stop that can't be saved is an error" {
  with_robot(() => {
    recorder = start_recorder()
    set_disk_fault(:full)
    recorder.close_input()
    expect recorder.wait_for_exit(5s) == 1 and recorder.stderr().contains("the disk is full")
  })
}

test "a failing disk ends the run, and the next one records that as a crash" {
  with_robot(() => {
    recorder = start_recorder()
    send_readings(recorder, 0, 4)
    set_disk_fault(:error)
    expect recorder.wait_for_exit(5s) == 1
    set_disk_fault(:ok)
    stop(start_recorder())
    expect count_faults("unclean stop") == 1
  })
}

test "removing an incident by hand makes room" {
  with_robot(() => {
    recorder = start_recorder("--max-size 104K")
    for report in ["critical a", "warning b", "warning c"] { record_incident(recorder, report) }
    remove(incident_folders()[0])
    record_incident(recorder, "info d")
    expect kept_messages() == "b c d"
  })
}

test "a write that runs out of space halfway leaves a stated gap" {
  with_robot(() => {
    recorder = start_recorder()
    send_fault(recorder, "info slip")
    wait(500ms)
    send_readings(recorder, 0, 1)
    main_host().edit_disk(disk => { disk.fullness = :filling })

    // As under a quota, the free space gives no warning.
    plenty = unix.DiskSpace {
      total: 1 << 40,
      free: 1 << 40,
      available: 1 << 40,
      files: 0,
      files_free: 0,
    }

    FileInfo.disk_space.answer_next(:ok(plenty))
    recorder.type_text("r 1\n")
    wait(100ms)
    main_host().edit_disk(disk => { disk.fullness = :not_full })
    wait(900ms)
    send_readings(recorder, 2, 10)
    expect readings_in(incident_folders()[0]).first_items(3) == [0, 2, 3]
    missing = "missing  2027-03-01T09:00:00.601Z to 2027-03-01T09:00:02.601Z  2s"
    expect run_command("list box").stdout.contains(missing)
  })
}

// As on Btrfs or ZFS, whose free space shows a deletion only some seconds later.
fn report_free_bytes(bytes: Int, times: Int) {
  space = unix.DiskSpace { total: 1 << 40, free: bytes, available: bytes, files: 0, files_free: 0 }
  for _ in 0..times { FileInfo.disk_space.answer_next(:ok(space)) }
}

test "one shortage costs one incident, even if the disk is slow to show the space that it freed" {
  with_robot(() => {
    recorder = start_recorder()
    for report in ["critical a", "info b", "error c"] { record_incident(recorder, report) }
    report_free_bytes((4 << 20) - 8192, times: 10)
    send_readings(recorder, 0, 10)
    expect kept_messages() == "a c"
  })
}

test "however long the disk takes to show freed space, no more is deleted than was lacking" {
  set_time_limit(300s)
  with_robot(() => {
    recorder = start_recorder()
    for report in ["critical a", "info b", "error c", "warning d"] {
      record_incident(recorder, report)
    }

    (blocks, left) = each((1, "a c d"), (5, "a c d"), (8, "a c"), (12, "a c"), (15, "a"))
    report_free_bytes((4 << 20) - 4096 * blocks, times: each(1, 2, 3, 15, 45))
    send_readings(recorder, 0, 40)
    expect kept_messages() == left and not recorder.stderr().contains("dropped")
  })
}

test "a shortage that's still there a minute later costs the next incident" {
  with_robot(() => {
    recorder = start_recorder()
    for report in ["critical a", "info b", "error c"] { record_incident(recorder, report) }
    report_free_bytes((4 << 20) - 8192, times: 95)
    send_readings(recorder, 0, 55)
    expect kept_messages() == "a c"
    send_readings(recorder, 55, 65)
    expect kept_messages() == "a"
  })
}

// As another program's log does, which takes whatever is freed.
fn keep_disk_full(recorder: HostProcess, seconds: Int) {
  set_free_bytes(0)
  set_disk_fault(:full)
  send_readings(recorder, 100, 100 + seconds)
}

fn free_disk() {
  set_disk_fault(:ok)
  set_free_bytes(11 << 20)
  wait(500ms)  // The recorder finds out at its next try to save.
}

// They take 112K, besides the ring.
fn record_four_incidents(options: Str) -> HostProcess {
  recorder = start_recorder(options)
  for report in ["critical a", "info b", "error c", "warning d"] {
    record_incident(recorder, report)
  }

  recorder
}

test "a disk that's kept full costs every incident, unless they're within --min-size" {
  with_robot(() => {
    has_min_size = each(true, false)
    recorder = record_four_incidents(if has_min_size { "--min-size 2M" } else { "" })
    before = listed()
    expect before.count(incident => incident.is_finished) == 4
    keep_disk_full(recorder, seconds: 4)
    free_disk()
    send_readings(recorder, 200, 203)
    expect listed() == if has_min_size { before } else { [] }
    expect readings_in("box/ring").last_items(3) == numbers(200, 203)
  })
}

test "a short or full disk costs the least severe incidents, until the rest fit in --min-size" {
  set_time_limit(300s)
  with_robot(() => {
    stop(record_four_incidents(""))
    wait(1m)
    stop(start_recorder())  // This empties the ring.

    (size, left) = each((112, "a b c d"), (111, "a c d"), (84, "a c d"), (83, "a c"), (27, ""))
    recorder = start_recorder("--min-size {size}K")
    if each(false, true) {
      set_disk_fault(:full)
    } else {
      report_free_bytes((4 << 20) - (108 << 10), times: 9)
    }

    wait(3s)
    expect kept_messages() == left and recorder.exit_code() is none
  })
}

test "a write that finds the disk full costs an incident only past --min-size, with its segment" {
  with_robot(() => {
    stop(record_four_incidents(""))
    wait(1m)
    (size, left) = each((116, "a b c d"), (115, "a c d"))
    recorder = start_recorder("--min-size {size}K")
    send_readings(recorder, 0, 1)
    FileControl.append.answer_next(:failed(:full))
    send_readings(recorder, 1, 3)
    expect kept_messages() == left and recorder.stderr().contains("recording again")
  })
}

test "an incident that was just removed by hand doesn't count toward --min-size" {
  with_robot(() => {
    stop(record_four_incidents(""))
    wait(1m)
    recorder = start_recorder("--min-size 100K")
    send_readings(recorder, 0, 1)
    remove(incident_folders()[0])
    if each(false, true) {
      FileControl.append.answer_next(:failed(:full))
    } else {
      report_free_bytes((4 << 20) - 8192, times: 1)
    }

    send_readings(recorder, 1, 2)
    expect kept_messages() == "b c d"
  })
}

test "--max-size deletes incidents even within --min-size" {
  with_robot(() => {
    recorder = record_four_incidents("--min-size 140K --max-size 144K")
    expect kept_messages() == "a b c d"
    recorder.type_text("{"x".repeat(30_000)}\n")
    wait(1s)
    expect kept_messages() == "a c d" and not recorder.stderr().contains("dropped")
  })
}

test "within --min-size, a held fault and its incident outlast a full disk" {
  with_robot(() => {
    recorder = start_recorder("--before 2s --after 2s --min-size 2M")
    send_readings(recorder, 0, 4)
    recorder.type_text("r 4\nFAULT info slip\n")
    zero = now()
    wait(500ms)
    set_free_bytes(0)
    fullness: FakeDiskFullness = each(:full, :filling)  // The second tears a write in half.
    main_host().edit_disk(disk => { disk.fullness = fullness })
    result = run_command("fault box critical {"x".repeat(5000)}")
    expect result.exit_code == 1 and result.stderr.contains("the disk is full")
    keep_disk_full(recorder, seconds: 4)
    free_disk()
    send_readings(recorder, 200, 203)

    [incident] = listed() else panic("there's one incident")
    expect incident.severity == "critical" and incident.faults == 2
    expect incident.window == Stretch { start: zero - 2000, end: zero + 2500 }
    expect incident.missing == [Stretch { start: zero + 1, end: zero + 2500 }]
    expect exported(incident).map(reading => reading.number) == numbers(2, 5)
  })
}

test "an incident that's put back was on the disk all along, and makes a shortage no worse" {
  with_robot(() => {
    stop(record_four_incidents(""))
    wait(1m)
    folder = copy incident_folders()[0]
    rename(folder, "{folder}.keep")
    recorder = start_recorder()
    send_readings(recorder, 0, 1)
    rename("{folder}.keep", folder)
    report_free_bytes((4 << 20) - 8192, times: 1)
    send_readings(recorder, 1, 2)
    expect kept_messages() == "a c d"
  })
}
