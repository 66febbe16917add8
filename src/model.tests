// The whole program, against a model that's written from SPEC.md and NOTES.md.
import json
import server/scenarios { HostProcess, kill, power_loss, wait }
import ./audit { Listed, Reading, Stretch, check_is_truthful, exported, is_in, listed, ms, now }
import ./audit { send_line, severities, turning_points }
import ./scene { incident_folders, start_recorder, stop, text_of, with_robot }

with scenarios

type Level = info | warning | critical
type Step = readings(Count) | pause(Count) | fault(Level) | kill | power_cut | restart
type Count = Int where 1 <= it <= 12
type Steps = List<Step> where it.size <= 10

// Times here are milliseconds, and ranks go from 0 for info to 3 for critical.
data Expected { window: Stretch, rank: Int, faults: Int }

type Model {
  recorder: HostProcess,
  sent: List<Reading> = [],
  recorded: List<Stretch> = [],  // the times that the recorder had every reading from
  last_line: Int? = none,        // when this run read its latest line
  incidents: List<Expected> = [],
  deaths: Int = 0,
}

fn start() -> HostProcess {
  recorder = start_recorder()
  wait(400ms)
  recorder
}

// The time since the run's last line counts as recorded, unless it was a silence of over 2 s.
fn Model.send(edit self, line: Str) -> Int {
  at = send_line(@recorder, line)
  since = if @last_line is some(last) and at - last <= 2000 { last } else { at }
  @recorded.push(Stretch { start: since, end: at + 1 })
  @last_line = at
  at
}

// Each fault has 6 s before it and 4 s after, and overlapping ones are one incident.
fn Model.add_fault(edit self, at: Int, rank: Int) {
  window = Stretch { start: at - 6000, end: at + 4000 }
  if edit @incidents.last() is some(last) and window.start < last.window.end {
    last.window.end = window.end
    last.rank = max(rank, last.rank)
    last.faults += 1
  } else {
    @incidents.push(Expected { window, rank, faults: 1 })
  }
}

fn Model.restart(edit self) {
  @recorder = start()
  @last_line = none
}

fn Model.die(edit self, is_power_cut: Bool) {
  if is_power_cut { wait(1500ms) }  // By then, the last reading has been synced.
  died = now()
  if is_power_cut { power_loss() } else { kill() }

  // A segment that no silence had ended was interrupted, and doesn't cover its last millisecond.
  if @last_line is some(last) and died - last <= 2000 { @recorded[@recorded.size - 1].end = last }
  _ = @check_listing()
  @restart()

  // Each death is one fault, dated within a segment and a silence of when it happened.
  @deaths += 1
  crashes = crash_times()
  expect crashes.size == @deaths
  crash = crashes[@deaths - 1]
  expect died - 4250 <= crash <= died
  expect not @sent.any(reading => crash < reading.time)
  @add_fault(crash, rank: 2)
}

fn crash_times() -> List<Int> {
  incident_folders()
    .flat_map(folder => text_of("{folder}/faults.jsonl").lines().map(line => json.parse(line)))
    .filter(fault => fault.at("is_crash").bool())
    .map(fault => ms(fault.at("time")))
}

fn Model.run(edit self, step: Step) {
  match step {
    :readings(count) => for _ in 0..count {
      number = @sent.size
      time = @send("r {number}")
      @sent.push(Reading { time, number })
    }
    :pause(seconds) => wait(1s * seconds)
    :fault(level) => {
      at = @send("FAULT {level.name} x")
      @add_fault(at, rank: severities.find(level.name) else panic("every level is a severity"))
    }
    :kill | :power_cut => @die(is_power_cut: step is :power_cut)
    :restart => {
      stop(@recorder)
      @restart()
    }
  }
}

fn Model.check_listing(self) -> List<Listed> {
  incidents = listed()
  expect incidents.size == @incidents.size
  for i, incident in incidents {
    Expected { window, rank, faults } = @incidents[i]
    expect incident.window == window and incident.faults == faults
    expect incident.severity == severities[rank]
    check_is_truthful(incident, @sent)
    for at in turning_points(@recorded + incident.stretches()) {
      if not window.has(at) or is_in(incident.pending, at) { continue }
      expect (at, is_in(incident.covered, at)) == (at, is_in(@recorded, at))
    }
  }

  incidents
}

fn check_against_model(steps: [Step]) {
  with_robot(() => {
    var model = Model { recorder: start() }
    for step in steps { model.run(step) }
    wait(10s)
    stop(model.recorder)
    for incident in model.check_listing() {
      expect incident.is_finished
      expect exported(incident) == model.sent.filter(reading => incident.window.has(reading.time))
    }
  })
}

test "the incidents, readings and missing times are those that the spec calls for" (steps: Steps) {
  set_time_limit(300s)
  check_against_model(steps)
}

test "a pause as long as --silence is covered, and a longer one isn't, however the run ends" {
  pause = Step.pause(each(1, 2))
  ending = each(Step.kill, :power_cut, :restart)
  check_against_model([:readings(2), pause, :fault(:info), pause, ending, :readings(2)])
}
