// The whole program, against a model that's written from SPEC.md and NOTES.md.
import server/scenarios { HostProcess, wait }
import ./audit { Listed, Reading, Stretch, check_is_truthful, crash_times, exported, is_in }
import ./audit { listed, now, send_line, severities, turning_points }
import ./scene { Ending, end_run, start_ready_recorder, stop, with_robot }

with scenarios

type Level = info | warning | critical
type Step = readings(Count) | pause(Count) | fault(Level) | restart(Ending, Options)
type Count = Int where 1 <= it <= 12
type Steps = List<Step> where it.size <= 10

// Times here are milliseconds, and ranks go from 0 for info to 3 for critical.
table Options | before: Int | after: Int | segment: Int | silence: Int | longest: Int {
  usual       | 6000        | 4000       | 2000         | 2000         | 600_000
  short       | 2000        | 1000       | 1000         | 1000         | 600_000
  long        | 15_000      | 9000       | 5000         | 3000         | 600_000
  divided     | 6000        | 4000       | 2000         | 2000         | 3000
  single      | 2000        | 1000       | 1000         | 1000         | 1
}

data Expected {
  first_fault: Int,
  window: Stretch,
  rank: Int,
  faults: Int,
  // Its faults' windows, less what cleanup may have taken under an earlier, shorter --before.
  owed: List<Stretch>,
}

type Model {
  recorder: HostProcess,
  options: Options,
  cleaned_up_to: Int = 0,  // earlier runs were free to delete what's older than this
  sent: List<Reading> = [],
  recorded: List<Stretch> = [],  // the times that the recorder had every reading from
  last_line: Int? = none,        // when this run read its latest line
  incidents: List<Expected> = [],
  deaths: Int = 0,
}

fn start(options: Options) -> HostProcess {
  window = "--before {options.before}ms --after {options.after}ms --longest {options.longest}ms"
  start_ready_recorder("{window} --segment {options.segment}ms --silence {options.silence}ms")
}

// The time since the run's last line counts as recorded, unless it was longer than --silence.
fn Model.send(edit self, line: Str) -> Int {
  at = send_line(@recorder, line)
  since = if @last_line is some(last) and at - last <= @options.silence { last } else { at }
  @recorded.push(Stretch { start: since, end: at + 1 })
  @last_line = at
  at
}

// A fault's window goes by the options of the run that records it. It joins the newest incident
// that it overlaps, of those whose first fault was less than that run's --longest ago.
fn Model.add_fault(edit self, at: Int, rank: Int) {
  window = Stretch { start: at - @options.before, end: at + @options.after }
  owed = Stretch { ..window, start: max(window.start, @cleaned_up_to) }
  position = @incidents.find_last_where(
    incident => window.start < incident.window.end and at - incident.first_fault < @options.longest
  )
  if position is some(newest) {
    edit last = @incidents[newest]
    last.window.start = min(window.start, last.window.start)
    last.window.end = max(window.end, last.window.end)
    last.owed.push(owed)
    last.rank = max(rank, last.rank)
    last.faults += 1
  } else {
    @incidents.push(Expected { first_fault: at, window, rank, faults: 1, owed: [owed] })
  }
}

fn Model.start_next(edit self, options: Options) {
  @recorder = start(options)
  @options = options
  @last_line = none
}

fn Model.stop_and_start(edit self, next: Options) {
  stop(@recorder)
  @cleaned_up_to = max(@cleaned_up_to, now() - @options.before)
  @start_next(next)
}

fn Model.die_and_start(edit self, ending: Ending, next: Options) {
  if ending is :power_cut { wait(1500ms) }  // By then, the last reading has been synced.
  (died, dead) = (now(), @options)
  end_run(@recorder, ending)

  // A segment that no silence had ended was interrupted, and doesn't cover its last millisecond.
  if @last_line is some(last) and died - last <= dead.silence {
    @recorded[@recorded.size - 1].end = last
  }

  _ = @check_listing()
  @start_next(next)

  // Each death is one fault, dated within a segment and a silence of when it happened.
  @deaths += 1
  crashes = crash_times()
  expect crashes.size == @deaths
  crash = crashes[@deaths - 1]
  expect died - dead.segment - dead.silence - 250 <= crash <= died
  expect not @sent.any(reading => crash < reading.time)
  @cleaned_up_to = max(@cleaned_up_to, crash - dead.before)
  @add_fault(crash, rank: 2)
}

fn Model.run(edit self, step: Step) {
  match step {
    :readings(count) => for _ in 0..count {
      number = @sent.size
      time = @send("r {number}")
      @sent.push(Reading { time, number })
    }
    :pause(seconds) => wait(1s * seconds)
    :fault(level) => {
      at = @send("FAULT {level.name} x")
      @add_fault(at, rank: severities.find(level.name) else panic("every level is a severity"))
    }
    :restart(:stop, next) => @stop_and_start(next)
    :restart(ending, next) => @die_and_start(ending, next)
  }
}

fn Model.check_listing(self) -> List<Listed> {
  incidents = listed()
  expect incidents.size == @incidents.size
  for i, incident in incidents {
    Expected { window, rank, faults, owed, .. } = @incidents[i]
    expect incident.window == window and incident.faults == faults
    expect incident.severity == severities[rank]
    check_is_truthful(incident, @sent)
    for at in turning_points(@recorded + owed + incident.stretches()) {
      if is_in(incident.covered, at) { expect is_in(@recorded, at) }
      if is_in(incident.missing, at) and is_in(owed, at) { expect not is_in(@recorded, at) }
    }

    // Whatever any incident still has from this one's window, this one has too.
    for other in incidents {
      for at in turning_points(other.covered + incident.stretches()) {
        if window.has(at) and is_in(other.covered, at) { expect is_in(incident.covered, at) }
      }
    }
  }

  incidents
}

fn check_against_model(first: Options, steps: [Step]) {
  with_robot(() => {
    var model = Model { recorder: start(first), options: first }
    for step in steps { model.run(step) }
    wait(10s)
    stop(model.recorder)
    for i, incident in model.check_listing() {
      (kept, owed) = (exported(incident), model.incidents[i].owed)
      expect incident.is_finished
      expect model.sent.all(reading => kept.has(reading) or not is_in(owed, reading.time))
    }
  })
}

test "the incidents, readings and missing times are those that the spec calls for" (
  first: Options,
  steps: Steps,
) {
  set_time_limit(300s)
  check_against_model(first, steps)
}

test "a pause as long as --silence is covered, and a longer one isn't, however the run ends" {
  pause = Step.pause(each(1, 2))
  restart = Step.restart(each(Ending.all), :usual)
  check_against_model(:usual, [:readings(2), pause, :fault(:info), pause, restart, :readings(2)])
}

test "a fault keeps its window whatever the next run's options are" {
  set_time_limit(300s)
  restart = Step.restart(each(Ending.all), each(Options.all))
  check_against_model(each(Options.all), [
    :readings(4),
    :fault(:critical),
    :readings(12),
    :fault(:info),
    restart,
    :readings(2),
    :fault(:warning),
    :readings(12),
  ])
}

test "faults and a crash are divided by the --longest of the run that records them" {
  set_time_limit(300s)
  restart = Step.restart(each(Ending.all), each(:usual, :divided, :single))
  check_against_model(each(:long, :divided), [
    :readings(4),
    :fault(:critical),
    :readings(each(1, 2)),
    :fault(:info),
    restart,
    :fault(:warning),
    :readings(3),
    :fault(:info),
    :restart(:stop, :usual),
    :fault(:info),
  ])
}

test "a crash can extend an older incident than the last crash's, whose window it doesn't reach" {
  check_against_model(:short, [
    :restart(:power_cut, :long),
    :restart(:kill, :single),
    :pause(7),
    :restart(:kill, :usual),
  ])
}
