// Drawn runs that are short of space. Nothing here predicts what goes. It looks at the folder after
// each second, and holds every change to the rules.
import server/scenarios { HostProcess, main_host, set_disk_fault, wait }
import ./audit { Listed, Reading, check_is_truthful, is_in, listed, now, send_line, severities }
import ./audit { deleted, turning_points }
import ./files { is_on_disk }
import ./scene { Ending, end_run, start_ready_recorder, stop, with_robot }

with scenarios

type Level = info | warning | error | critical
type Blocks = Int where 4 <= it <= 32  // of 4 KiB. An incident takes about seven.
type Count = Int where 0 <= it <= 6
type Upset = large_reading | full_disk(Count) | restart(Ending, max_size: Blocks)

// Each round has a fault, so that a short run has several incidents to choose from.
data Round { fault: Level, readings: Count, upset: Upset?, more_readings: Count }
type Rounds = List<Round> where it.size <= 8

// These stay the same through restarts, though --min-size is left out unless it's below --max-size.
data Options { min_size: Blocks? = none, has_short_incidents: Bool = false }

fn Options.min_size_below(self, max_size: Blocks) -> Int {
  if @min_size is some(blocks) and blocks < max_size { blocks } else { 0 }
}

// The blocks in use, counted without the program's help.
data Space { readings: Int = 0, logs: Int = 0 }

fn Space.total(self) -> Int { @readings + @logs }

type Watch {
  recorder: HostProcess,
  max_size: Blocks,
  options: Options,
  is_disk_full: Bool = false,
  sent: List<Reading> = [],
  incidents: List<Listed> = [],
  gone: List<Listed> = [],  // each as it was last seen
  space: Space = Space {},
}

fn Watch.min_size(self) -> Int { @options.min_size_below(@max_size) }

fn start(max_size: Blocks, options: Options) -> HostProcess {
  var words = "--before 2s --after 2s --segment 1s --max-size {4 * max_size}K"
  min_size = options.min_size_below(max_size)
  if min_size > 0 { words.add(" --min-size {4 * min_size}K") }
  if options.has_short_incidents { words.add(" --longest 2s") }
  start_ready_recorder(words)
}

// The fake disk has a file under only one of its names, so a segment counts once.
fn measure() -> Space {
  main_host().edit_disk(disk => {
    var readings = 0, logs = 0
    for path, contents in disk.files {
      blocks = contents.size.ceil_div(4096)
      if path.ends_with(".seg") or path.ends_with(".open") { readings += blocks }
      if path.ends_with("/faults.jsonl") { logs += blocks + 1 }  // Its folder takes one too.
    }

    Space { readings, logs }
  })
}

// The incident with the smallest of these goes first.
fn priority(incident: Listed) -> (Int, Text) {
  (severities.find(incident.severity) else panic("it's a severity"), incident.name)
}

// Compares the folder with how it last was. `wanted` is the most that it has had to add.
// Returns the incidents that could have been deleted all along, and weren't.
fn Watch.look(edit self, wanted: Space) -> List<Listed> {
  (incidents, space) = (listed(), measure())
  spared = incidents.filter(incident => incident.is_finished and @incidents.has(incident))
  for earlier in @incidents {
    if incidents.first_where(each => each.name == earlier.name) is some(later) {
      check_lost_nothing(earlier, later)
      continue
    }

    // It went only once its window was over, for want of space, and before any that's worth more.
    expect earlier.window.end <= now()
    expect @space.total() + wanted.total() > @max_size
      or (@is_disk_full and @space.total() > @min_size())
    expect spared.all(other => priority(earlier) < priority(other))
    @gone.push(earlier)
  }

  check_are_shown(@gone, incidents)

  // Only faults may pass the limit, and only if there's nothing left to delete.
  if space.total() > @max_size { expect spared.is_empty() }
  if space.readings > @space.readings { expect space.total() - wanted.logs <= @max_size }

  (@incidents, @space) = (incidents, space)
  spared
}

// A crash's incident can come and go between two looks, and so may be shown though it wasn't seen.
fn check_are_shown(gone: [Listed], left: [Listed]) {
  shown = deleted()
  for earlier in gone {
    [line] = shown.filter(each => each.name == earlier.name) else panic("it's shown once")
    expect line.faults >= earlier.faults and earlier.window.end <= line.time <= now()
    if line.faults == earlier.faults { expect line == earlier.deleted_at(line.time) }
  }

  for line in shown {
    expect gone.any(each => each.name == line.name) or line.message.starts_with("unclean stop")
    expect not left.any(each => each.name == line.name)
  }
}

fn check_lost_nothing(earlier: Listed, later: Listed) {
  expect later.faults >= earlier.faults and priority(later) >= priority(earlier)
  for at in turning_points(earlier.covered + later.covered) {
    expect is_in(later.covered, at) or not is_in(earlier.covered, at)
  }
}

fn Watch.send_readings(edit self, count: Int) {
  for _ in 0..count {
    number = @sent.size
    @sent.push(Reading { time: send_line(@recorder, "r {number}"), number })

    // A reading isn't given up while there's an incident to delete.
    is_kept = is_on_disk("\nr {number}\n")
    spared = @look(wanted: Space { readings: 1 })
    expect is_kept or spared.is_empty() or (@is_disk_full and @space.total() <= @min_size())
  }
}

// However short the space is, a fault is recorded.
fn Watch.send_fault(edit self, level: Level) {
  faults = @incidents.map(incident => (incident.name, incident.faults))
  at = send_line(@recorder, "FAULT {level.name} x")
  _ = @look(wanted: Space { readings: 1, logs: 2 })
  incident = @incidents.last() else panic("the fault is lost")
  expect incident.window.end == at + 2000 and not faults.has((incident.name, incident.faults))
}

fn Watch.suffer(edit self, upset: Upset) {
  match upset {
    :large_reading => {
      _ = send_line(@recorder, "x".repeat(20_000))
      _ = @look(wanted: Space { readings: 5 })
    }
    :full_disk(seconds) => {
      @is_disk_full = true
      set_disk_fault(:full, optional: true)
      @send_readings(seconds)
      set_disk_fault(:ok)
      wait(1s)
      _ = @look(wanted: Space {})
      @is_disk_full = false
    }
    :restart(ending, max_size) => {
      end_run(@recorder, ending)

      // What a run deletes as it stops goes by its own limit.
      if ending is :stop { _ = @look(wanted: Space {}) }
      (@recorder, @max_size) = (start(max_size, @options), max_size)
      _ = @look(wanted: Space { logs: if ending is :stop { 0 } else { 2 } })
    }
  }
}

fn check_rounds(max_size: Blocks, rounds: [Round], options: Options = Options {}) {
  with_robot(() => {
    var watch = Watch { recorder: start(max_size, options), max_size, options }
    for round in rounds {
      watch.send_fault(round.fault)
      watch.send_readings(round.readings)
      if round.upset is some(upset) { watch.suffer(upset) }
      watch.send_readings(round.more_readings)
      for incident in watch.incidents { check_is_truthful(incident, watch.sent) }
    }

    stop(watch.recorder)
  })
}

test "what goes for space is what the spec calls for" (max_size: Blocks, rounds: Rounds) {
  set_time_limit(300s)
  check_rounds(max_size, rounds)
}

test "with --min-size or overlapping incidents, what goes for space is what the spec calls for" (
  max_size: Blocks,
  rounds: Rounds,
  options: Options,
) {
  set_time_limit(300s)
  check_rounds(max_size, rounds, options)
}

test "a full disk costs what it should, whatever --min-size is" {
  set_time_limit(300s)
  quiet = Round { fault: :critical, readings: each(1, 4), upset: none, more_readings: 0 }
  rounds = [quiet, Round { ..quiet, fault: :info }, Round { ..quiet, upset: :full_disk(5) }]
  check_rounds(32, rounds, Options { min_size: Blocks(each(4..=24)), has_short_incidents: true })
}

test "three incidents make way for a fourth in the right order, however severe each is" {
  set_time_limit(300s)
  faults = [each(Level.all), each(Level.all), each(Level.all), :info, :critical]
  check_rounds(24, faults.map(fault => Round { fault, readings: 4, upset: none, more_readings: 0 }))
}

test "a run that's past its limit deletes an incident that finishes as it stops" {
  first = Round { fault: :error, readings: 1, upset: :restart(:kill, 4), more_readings: 0 }
  second = Round { fault: :info, readings: 0, upset: :restart(:stop, 6), more_readings: 0 }
  check_rounds(4, [first, second], Options { has_short_incidents: true })
}
