// The loop that feeds the recorder, until its input ends or a signal stops it.
import error
import io
import serving
import sockets
import tasks
import ./archive { Archive, Retention }
import ./control { Control }
import ./disk/store { Store }
import ./lines { Splitter }
import ./recorder { Pace, Recorder }

// How often the recorder looks for work while no readings arrive.
const tick = 250ms

// How long a stop waits for the rest of a line.
const line_patience = 1s

const max_read_bytes = 1 << 16

pub fn record(top: Path, retention: Retention, pace: Pace) {
  store = Store.at(top)
  var (_lock, gate) = store.lock() catch io.Error { reason: :busy, .. } {
    fail error.other("another recorder is using {top.display()}")
  }

  // Recording matters more than the log, so lines that nobody reads in time are dropped.
  _serving = serving.begin()

  // The signals are queued, and don't cancel anything, so that no write is left half done.
  sockets.receive_signals([:term, :int, :hup], signals => {
    var recorder = Recorder.start(Archive.load(store, retention), pace)
    var control = Control.listen(top)
    _ = gate.take()
    feed(edit recorder, edit control, signals)
    recorder.stop()
    control.finish()
  })
}

fn feed(edit recorder: Recorder, edit control: Control, signals: sockets.SignalQueue) {
  var splitter = Splitter.new()
  loop {
    (_, input, signal) = tasks.race(
      () => control.wait(),
      () => Stdin.read(max_read_bytes),
      () => signals.next(wait: tick),
    )
    readings = match input {
      :ok(piece) => splitter.add(piece)
      :closed | :timed_out | :canceled => []
      :failed(reason) => fail error.other("can't read the input: {reason}")
      :malformed => fail error.other("can't read the input")
    }

    saved_in = recorder.step(readings, control.take_reports())
    control.answer(saved_in)
    control.answer_removals((opened, mark) => recorder.release(opened, mark))
    if input is :closed or signal is not none {
      rest = if input is :closed { [] } else { read_rest_of_line(edit splitter) }
      _ = recorder.step(rest + splitter.finish())
      return
    }
  }
}

// Returns what it completes. It reads a byte at a time, since the lines after this one are for the
// next run, and nothing can be put back in a pipe.
fn read_rest_of_line(edit splitter: Splitter) -> List<u8> {
  deadline = Clock.monotonic() + line_patience
  var readings = List<u8>()
  while splitter.line_size > 0 {
    // Reading a long line can outlast the wait, so bytes that are ready are still taken after it.
    // A line that's too long to be stored whole may never end, and gets no more time.
    wait = deadline - Clock.monotonic()
    if wait <= 0s and splitter.line_size > lines.max_unfinished_bytes { break }
    (_, input) = tasks.race(() => tasks.sleep(wait), () => Stdin.read(1))

    // The stop is a clean one even if the input now fails, as a terminal's does after SIGHUP.
    :ok(byte) = input else break
    readings.extend(splitter.add(byte))
  }

  readings
}
