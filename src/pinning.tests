// Faults, and the segments that they pin.
import server/scenarios { main_host, read_file, wait, write_file }
import ./files { names_in, remove }
import ./scene { count_faults, incident_folders, numbers, readings_in, send_fault, send_readings }
import ./scene { start_ready_recorder, start_recorder, stop, with_robot }
import ./disk/store { Store }

with scenarios

test "a fault keeps the segments around it, after the ring has moved on" {
  with_robot(() => {
    recorder = start_recorder()
    send_readings(recorder, 0, 21)
    send_fault(recorder, "critical bumper hit")
    send_readings(recorder, 21, 60)
    stop(recorder)
    expect incident_folders().map(folder => readings_in(folder)) == [numbers(14, 26)]
    expect readings_in("box/ring") == numbers(54, 60)
  })
}

test "a fault that overlaps a finished incident extends it, and a later one opens another" {
  with_robot(() => {
    recorder = start_recorder()
    send_readings(recorder, 0, 10)
    send_fault(recorder, "info first")
    send_readings(recorder, 10, 19)
    send_fault(recorder, "error second")
    send_readings(recorder, 19, 40)
    send_fault(recorder, "info third")
    send_readings(recorder, 40, 60)
    expect incident_folders().map(folder => readings_in(folder))
      == [numbers(4, 24), numbers(34, 44)]
    expect read_file("{incident_folders()[0]}/faults.jsonl")?.lines().size == 2
  })
}

test "an incident goes on collecting after a stop and a start" {
  with_robot(() => {
    first = start_recorder()
    send_readings(first, 0, 4)
    send_fault(first, "info slip")
    wait(100ms)
    stop(first)
    second = start_ready_recorder()
    send_readings(second, 4, 30)
    expect incident_folders().map(folder => readings_in(folder)) == [numbers(0, 8)]
  })
}

test "an incident whose faults can't be read is left alone, and recording goes on" {
  with_robot(() => {
    write_file("box/incidents/20270101T000000.000Z/faults.jsonl", "nonsense\n")
    recorder = start_recorder()
    send_readings(recorder, 0, 2)
    stop(recorder)
    expect recorder.stderr().contains("no readable fault")
    expect incident_folders().size == 1 and readings_in("box/ring") == [0, 1]
  })
}

test "a fault just after an incident was removed by hand pins its segments again" {
  with_robot(() => {
    recorder = start_recorder()
    send_readings(recorder, 0, 10)
    send_fault(recorder, "info first")
    send_readings(recorder, 10, each(11, 16))
    remove(incident_folders()[0])
    before = readings_in("box/ring")
    send_fault(recorder, "info second")
    send_readings(recorder, 100, 120)
    expect count_faults("first") == 0 and count_faults("second") == 1
    expect before.last_items(6).all(number => readings_in(incident_folders()[0]).has(number))
  })
}

test "recording goes on when a waiting incident is removed by hand" {
  with_robot(() => {
    recorder = start_recorder()
    send_fault(recorder, "info slip")
    send_readings(recorder, 0, 1)
    remove(incident_folders()[0])
    send_readings(recorder, 1, 30)
    stop(recorder)
    expect incident_folders().is_empty() and readings_in("box/ring") == numbers(24, 30)
  })
}

// As when an earlier try made some of the links, and then ran out of space.
test "pinning carries on past the links that are already there" {
  with_robot(() => {
    recorder = start_recorder()
    send_fault(recorder, "info slip")
    send_readings(recorder, 0, 6)
    stop(recorder)
    expect readings_in(incident_folders()[0]) == numbers(0, 4)
    main_host().run_function(() => pin_whole_ring() catch e { panic("{e}") })
    expect readings_in(incident_folders()[0]) == numbers(0, 6)
  })
}

fn pin_whole_ring() {
  box = Store.at("box")
  box.pin(box.shelf.incident_folders()[0], box.ring())
}

test "a segment that was removed from the ring by hand doesn't stop the others being pinned" {
  with_robot(() => {
    recorder = start_recorder()
    send_readings(recorder, 0, 6)
    remove("box/ring/{names_in("box/ring")[1]}")
    send_fault(recorder, "info slip")
    send_readings(recorder, 6, 20)
    expect incident_folders().map(folder => readings_in(folder)) == [[0, 1, 4, 5, 6, 7, 8, 9]]
  })
}

test "after --before is raised, a fault keeps the readings that only a lesser incident still had" {
  with_robot(() => {
    first = start_recorder()
    send_fault(first, "info a")
    send_readings(first, 0, 20)
    send_fault(first, "info b")
    send_readings(first, 20, 24)
    stop(first)
    second = start_recorder("--before 1m")
    send_fault(second, "critical c")
    wait(1s)
    stop(second)
    remove(incident_folders()[0])
    expect readings_in(incident_folders()[0]) == numbers(0, 4) + numbers(14, 24)
  })
}
