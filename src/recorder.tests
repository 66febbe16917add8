// Readings that arrive within one millisecond. These tests call the recorder directly, because a
// scene's pipe can't deliver two reads so quickly.
import sim
import tasks
import server/scenarios { main_host }
import ./archive { Retention }
import ./audit { exported, is_in, listed }
import ./files { names_in }
import ./scene { incident_folders, readings_in, with_robot }
import ./segments { Segment }
import ./disk/store { Store }

with scenarios

// Records a fault, and then each burst of batches, 100 ms apart, in 48K of space.
fn after_recording(bursts: [List<Text>], verify: fn()) {
  sim.set_max_delay(0ms)
  with_robot(() => {
    main_host().run_function(() => record_directly(bursts) catch e { panic("{e}") })
    verify()
  })
}

fn record_directly(bursts: [List<Text>]) {
  box = Store.at("box")
  _lock = box.lock()
  loaded = Archive.load(box, Retention { before: 6s, after: 4s, longest: 10m, max_bytes: 48 << 10 })
  var recorder = Recorder.start(loaded, Pace { segment: 2s, silence: 2s })
  _ = recorder.step("", [Report { severity: :info, message: "slip" }])
  for burst in bursts {
    _ = tasks.sleep(100ms)
    for batch in burst { _ = recorder.step(batch) }
  }

  _ = tasks.sleep(100ms)
  recorder.stop()
}

fn filler(size: Int) -> Text { "{"x".repeat(size)}\n" }

test "a millisecond in which any reading was dropped isn't covered" {
  after_recording([["r 0\n"], ["r 1\n", filler(50_000)]], () => {
    incident = listed()[0]
    dropped_at = exported(incident)[1].time
    expect incident.covered.map(span => span.end) == [dropped_at]
    expect is_in(incident.missing, dropped_at)
  })
}

test "no segment begins in the millisecond of a dropped reading" {
  after_recording([[filler(50_000), "r 0\n"], ["r 1\n"]], () => {
    incident = listed()[0]
    kept = exported(incident)
    expect kept.map(reading => reading.number) == [1]
    expect incident.covered.map(span => span.start) == [kept[0].time]
  })
}

test "a segment that reaches an eighth of the space is sealed, though not within a millisecond" {
  after_recording([["r 0\n"], ["r 1\n", filler(7000), "r 2\n"], ["r 3\n"]], () => {
    (folder, kept) = (copy incident_folders()[0], exported(listed()[0]))
    sealed = names_in(folder).filter_map(name => Segment.from_name(name))
    expect readings_in(folder) == [0, 1, 2, 3] and kept[1].time == kept[2].time
    expect sealed.map(segment => segment.start.ms()) == [kept[0].time, kept[3].time]
  })
}
