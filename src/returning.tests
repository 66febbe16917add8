// Incidents that are taken away and put back.
import sim
import server/scenarios { HostProcess, kill, power_loss, run_command, wait, write_file }
import ./audit { Listed, Reading, check_is_truthful, deleted_names, exported, listed, listed_in }
import ./audit { send_line }
import ./files { duplicate, link, names_in, remove, rename, text_of }
import ./lettered { collect }
import ./scene { incident_folders, numbers, readings_in, send_fault, send_readings }
import ./scene { start_ready_recorder, start_recorder, stop, with_robot }
import ./sweeps { each_point }
import ./trio { bumper_hit, low_battery, record_three, wheel_slip }

with scenarios

fn put_away(folder: Str) { rename(folder, "{folder}.keep") }
fn put_back(folder: Str) { rename("{folder}.keep", folder) }

// Sends a recorder a numbered reading each second, and remembers when.
type NumberedFeed { recorder: HostProcess, sent: List<Reading> = [] }

fn start() -> HostProcess {
  start_ready_recorder("--before 2s --after 12s --segment 1s --longest 3s")
}

// Leaves an incident that waits for readings 1 to 13, and has those up to 3.
fn NumberedFeed.with_fault() -> NumberedFeed {
  sim.set_max_delay(0ms)  // Heartbeats come with the readings, which would be read late.
  var feed = NumberedFeed { recorder: start() }
  feed.run(3)
  _ = send_line(feed.recorder, "FAULT critical stall")
  feed.run(1)
  feed
}

fn NumberedFeed.run(edit self, seconds: Int) {
  for _ in 0..seconds {
    number = @sent.size
    @sent.push(Reading { time: send_line(@recorder, "r {number}"), number })
  }
}

// Returns the first incident, once it has finished.
fn NumberedFeed.finish(edit self) -> Listed {
  @run(14)
  stop(@recorder)
  incidents = listed()
  for incident in incidents { check_is_truthful(incident, @sent) }
  expect incidents[0].is_finished
  copy incidents[0]
}

fn numbers_of(incident: Listed) -> List<Int> { exported(incident).map(reading => reading.number) }

test "a waiting incident that's put back lacks only what was cleaned up while it was away" {
  with_robot(() => {
    var feed = NumberedFeed.with_fault()
    folder = copy incident_folders()[0]
    (seconds_away, lost) = each((1, 0), (6, 4))
    put_away(folder)
    feed.run(seconds_away)
    put_back(folder)

    incident = feed.finish()
    expect numbers_of(incident) == numbers(1, 3) + numbers(3 + lost, 14)
    expect incident.missing.sum(gap => gap.end - gap.start) == 1000 * lost
  })
}

test "an `info` incident that's put back is the first to be deleted" {
  with_robot(() => {
    record_three()
    (folder, is_away_at_start) = ("box/incidents/{low_battery}", each(false, true))
    if is_away_at_start { put_away(folder) }
    recorder = start_ready_recorder("--max-size 120K")
    if not is_away_at_start { put_away(folder) }
    send_readings(recorder, 0, 4)
    put_back(folder)
    while deleted_names().is_empty() {
      send_fault(recorder, "critical again")
      send_readings(recorder, 0, 11)
    }

    expect deleted_names()[0] == low_battery
  })
}

// The readings that FOLDER has anywhere.
fn on_disk() -> List<Int> {
  (incident_folders() + ["box/ring"]).flat_map(folder => readings_in(folder))
}

type Seconds = Int where 0 <= it <= 7
type Restart = no_restart | while_away | around_return
type Way = renamed | copied | after_link

test "however an incident comes back, it gets every reading that FOLDER still has" (
  before_other: Seconds,
  after_other: Seconds?,
  restart: Restart,
  way: Way,
) {
  set_time_limit(300s)
  with_robot(() => {
    var feed = NumberedFeed.with_fault()
    folder = copy incident_folders()[0]

    // A copy takes the place of its original, which has gained segments meanwhile.
    if way is :copied { duplicate(folder, "{folder}.keep") } else { put_away(folder) }
    if way is :after_link { link("nowhere", folder) }
    feed.run(before_other + 1)
    if after_other is some(seconds) {
      _ = send_line(feed.recorder, "FAULT info other")
      feed.run(seconds)
    }

    if restart is not :no_restart { stop(feed.recorder) }
    if restart is :while_away { feed.recorder = start() }
    remove(folder)
    owed = on_disk() + numbers(feed.sent.size, 40)
    put_back(folder)
    if restart is :around_return { feed.recorder = start() }

    incident = feed.finish()
    expect exported(incident)
      == feed.sent.filter(reading => incident.window.has(reading.time) and owed.has(reading.number))
    expect listed().map(each => each.faults) == if after_other is none { [1] } else { [1, 1] }
  })
}

test "wherever an incident comes back, a cleanup that hasn't begun leaves its readings" {
  set_time_limit(300s)
  with_robot(() => {
    var feed = NumberedFeed.with_fault()
    folder = copy incident_folders()[0]
    put_away(folder)
    feed.run(4)
    (recorder, last_run) = (feed.recorder, text_of("box/run.json"))
    (_, may_have_begun) = each_point(120).interrupt(
      () => send_line(recorder, "the next segment"),
      _ => {
        put_back(folder)
        text_of("box/run.json") != last_run
      },
    )

    has_saved = may_have_begun else return
    kept = numbers_of(feed.finish())
    expect kept == [1, 2] + numbers(5, 13) or (has_saved and kept == [1, 2] + numbers(6, 13))
  })
}

test "wherever the least severe incident comes back, the next deletion to begin takes it" {
  set_time_limit(600s)
  with_robot(() => {
    record_three()
    put_away("box/incidents/{low_battery}")
    (result, seen) = each_point(600).interrupt(
      () => run_command("record box --before 6s --max-size 4K"),
      _ => {
        put_back("box/incidents/{low_battery}")
        gone = deleted_names()
        (gone.size, gone.any(name => names_in("box/incidents").has(name)))
      },
    )

    (count, is_deleting) = seen else return
    expect result.exit_code == 0

    // Between two deletions, the next may already have been chosen.
    latest = if is_deleting { count } else { count + 1 }
    expect count <= (deleted_names().find(low_battery) else 2) <= latest
    expect deleted_names().has(low_battery)
      != listed().any(incident => incident.name == low_battery)
  })
}

test "an incident that takes another's place is deleted by its own severity" {
  with_robot(() => {
    record_three()
    folder = "box/incidents/{bumper_hit}"
    duplicate(folder, "{folder}.keep")
    log = "{folder}.keep/faults.jsonl"
    write_file(log, text_of(log).replace("critical", "info"))
    recorder = start_recorder("--max-size 100K --segment 1m")
    wait(1s)
    remove(folder)
    put_back(folder)
    _ = send_line(recorder, "x".repeat(60_000))
    expect deleted_names() == [low_battery, bumper_hit]
  })
}

test "a fault extends an incident as soon as it's back, and a power cut then takes back neither" {
  with_robot(() => {
    recorder = start_recorder("--segment 1m")
    folder = "box/incidents/{run_command("fault box info first").stdout.trim()}"
    stop(recorder)
    put_away(folder)
    _ = start_recorder("--segment 1m")
    wait(1s)
    put_back(folder)
    expect folder.ends_with(run_command("fault box critical second").stdout.trim())
    power_loss()
    expect incident_folders() == [folder] and listed()[0].message == "second"
  })
}

// With no readings, a crash is dated at the last fault, which is the time that names its incident.
test "a crash doesn't take the name of an incident that's away" {
  with_robot(() => {
    _ = start_recorder("--segment 1m")
    folder = "box/incidents/{run_command("fault box info first").stdout.trim()}"
    kill()
    put_away(folder)
    stop(start_recorder())
    expect not incident_folders().has(folder)
    put_back(folder)
    expect listed().map(incident => copy incident.severity) == ["info", "error"]
  })
}

test "--remove doesn't take a returned incident before it has the readings that another kept" {
  with_robot(() => {
    var feed = NumberedFeed.with_fault()
    folder = copy incident_folders()[0]
    put_away(folder)
    _ = send_line(feed.recorder, "FAULT info other")
    feed.run(20)
    stop(feed.recorder)
    _ = start_recorder("--before 2s --segment 1h")
    wait(1s)
    put_back(folder)
    for _ in 0..2 { expect collect("box stick --remove").0 == 0 }
    expect listed().is_empty()
    expect listed_in("stick").map(incident => incident.missing.size) == [0, 0]
  })
}

test "what turns up under an incident's name and isn't one is reported once at most" {
  with_robot(() => {
    recorder = start()
    write_file("box/incidents/{wheel_slip}/faults.jsonl", "nonsense\n")
    write_file("box/incidents/{low_battery}", "a plain file\n")
    link("nowhere", "box/incidents/{bumper_hit}")
    send_readings(recorder, 0, 10)
    stop(recorder)
    expect recorder.stderr().count("no readable fault") == 1
    expect recorder.stderr().count("is a link") == 1
      and names_in("box/incidents") == [wheel_slip, low_battery, bumper_hit]
  })
}
