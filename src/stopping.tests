// Signals that come in the middle of a line.
import sockets { FakeSignals }
import system { FakeStdin }
import server/scenarios { main_host, wait }
import ./archive { Retention }
import ./audit { listed }
import ./daemon
import ./files { names_in, text_of }
import ./recorder { Pace }
import ./scene { start_recorder, stop, with_robot }

with scenarios

test "a fault whose line is half read at a stop keeps its severity and its message" {
  with_robot(() => {
    recorder = start_recorder()
    recorder.type_text("FAULT crit")
    wait(100ms)
    recorder.signal(:term)
    wait(300ms)
    recorder.type_text("ical bumper\nspeed 0\n")
    expect recorder.wait_for_exit(100ms) == 0
    expect listed().map(incident => (incident.severity, incident.message))
      == [("critical", "bumper")]
  })
}

test "if the rest doesn't come, the part is kept after a second, or as soon as the input ends" {
  with_robot(() => {
    recorder = start_recorder()
    recorder.type_text("FAULT crit")
    wait(100ms)
    recorder.signal(each(:term, :int, :hup))
    wait(300ms)
    if each(false, true) { recorder.close_input() } else { wait(690ms) }
    expect recorder.exit_code() is none and recorder.wait_for_exit(100ms) == 0
    stop(start_recorder())
    expect listed().map(incident => (incident.severity, incident.message, incident.faults))
      == [("error", "crit", 1)]
  })
}

test "a second signal doesn't cut the wait short" {
  with_robot(() => {
    recorder = start_recorder()
    recorder.type_text("speed")
    for _ in 0..2 {
      wait(100ms)
      recorder.signal(:int)
    }

    wait(100ms)
    recorder.type_text(" 0\n")
    expect recorder.wait_for_exit(100ms) == 0 and recorded() == "speed 0\n"
  })
}

type Key = letter | line_break
type Keys = List<Key> where it.size <= 6
type Ticks = Int where 0 <= it <= 16  // of 70 ms, so that nothing arrives at exactly one second
data Write { pause: Ticks, keys: Keys }
type Writes = List<Write> where it.size <= 5

fn typed(keys: [Key]) -> Text {
  keys.map(key => if key is :letter { "x" } else { "\n" }).join("")
}

fn is_mid_line(text: Str) -> Bool { not text.is_empty() and not text.ends_with("\n") }

fn recorded() -> Text {
  names_in("box/ring")
    .flat_map(name => text_of("box/ring/{name}").lines().map(line => "{line}\n"))
    .filter(line => not line.starts_with("@"))
    .join("")
}

fn record() {
  retention = Retention { before: 1h, after: 1h, longest: 1h, max_bytes: 1 << 30 }
  daemon.record("box", retention, Pace { segment: 5s, silence: 2s }) catch e { panic("{e}") }
}

// Runs the recorder twice on one pipe, which a scene's commands can't share. The first run reads
// `first` and then gets a signal. Returns how long it took to stop.
fn record_twice(first: [Key], later: [Write]) -> Duration {
  var pipe = FakeStdin.new(typed(first)), signals = FakeSignals.new(), at = 1s
  signalled = Clock.monotonic() + at
  signals.after(at, :term)
  for write in later {
    at += 70ms * write.pause
    if not write.keys.is_empty() { pipe.after(at + 5ms, typed(write.keys)) }
  }

  pipe.after(at + 5s, "end\n")
  with Stdin = take pipe, Signals = take signals {
    record()
    delay = Clock.monotonic() - signalled
    record()
    delay
  }
}

fn check_stop(first: [Key], later: [Write]) {
  // The two runs have every line whole, unless one is still unfinished a second after the signal.
  var expected = typed(first), elapsed = 0ms
  var stops_after: Duration? = if is_mid_line(expected) { none } else { 0ms }
  for write in later + [Write { pause: 16, keys: [] }] {
    elapsed += 70ms * write.pause
    if stops_after is none and elapsed > 1s {
      stops_after = 1s
      expected.add("\n")
    }

    if stops_after is none and write.keys.has(:line_break) { stops_after = elapsed }
    expected.add(typed(write.keys))
  }

  with_robot(() => {
    delay = main_host().run_function(() => record_twice(first, later))
    expect recorded() == "{expected}end\n" and listed().is_empty()
    expect stops_after is some(least) and least <= delay < least + 70ms
  })
}

test "a stop waits only for the rest of a line, and cuts none that arrives within a second" (
  first: Keys,
  later: Writes,
) {
  check_stop(first, later)
}

test "a stop keeps a line whole, however late in the second its rest arrives" {
  pause = Ticks(each(0..=16))
  check_stop([:letter], [Write { pause, keys: [:letter, :line_break, :letter, :line_break] }])
}
