// The recorder's clock. It's set once, at the start of a run, and then follows the time since boot.
// If it followed the system's date, a correction forward would make the last minute look old enough
// to delete, and one backward would put readings out of order.
import io
import json { Json }
import unix { Process }
import ./spans { resolution }

pub data Timeline is Json {
  booted: Moment,  // when the machine started, by this clock
  boot_id: Text?,  // the kernel's name for this boot, if /proc is there to ask
}

// How far the earlier runs got.
pub data Past {
  alive: Moment,           // the last sign of life
  last_deletion: Moment,   // On a full disk, this may be later, since nothing else could be saved.
  in_reach_until: Moment,  // Until then, a new fault's window could reach back to their work.
}

// Whether the machine has restarted since the last run.
type Boot = same(booted: Moment) | new | unknown

fn Boot.since(previous: Timeline?, boot_id: Text?) -> Boot {
  last_run = previous else return :unknown
  if boot_id is none or last_run.boot_id is none { return :unknown }
  if boot_id == last_run.boot_id { :same(last_run.booted) } else { :new }
}

pub fn Timeline.start(previous: Timeline?, past: Past) -> Timeline {
  (boot_id, uptime, date) = (read_boot_id(), since_boot(), Clock.now())
  start = start_time(Boot.since(previous, boot_id), past, uptime, date)
  Timeline { booted: start - uptime, boot_id }
}

// The whole rule for where a run's clock starts. The system's `date` may be stale, as on a robot
// that boots in 1970.
fn start_time(boot: Boot, past: Past, uptime: Duration, date: Moment) -> Moment {
  reached = max(past.alive, past.last_deletion)
  best_guess = match boot {
    // The last run's clock carries on, for as long as a jump forward could tear a window in two.
    :same(booted) => {
      carried_on = max(booted + uptime, past.alive + resolution)
      if carried_on < past.in_reach_until { carried_on } else { max(date, carried_on) }
    }
    // After a reboot, the recorder was down for at least the uptime. But this may be another
    // machine, whose uptime says nothing, so that's only a last resort.
    :new => if date > reached { date } else { past.alive + uptime }
    :unknown => date
  }

  max(best_guess, reached + resolution)  // Times never go back.
}

pub fn Timeline.now(self) -> Moment { (@booted + since_boot()).round_down(resolution) }

// Unlike the monotonic clock, this one counts the time that the machine is suspended.
pub fn since_boot() -> Duration { Process.read_clock(:since_boot) / 1000 * 1us }

fn read_boot_id() -> Text? {
  text = io.read_text("/proc/sys/kernel/random/boot_id") catch io.Error {
    reason: :missing | :denied | :other,
    ..,
  } {
    return none
  }

  copy text.trim()
}

test "with a stale date, the time that the recorder was down is counted as far as it's known" {
  (booted, alive, stale) = (Moment.from_seconds(1000), Moment.from_seconds(1100), Moment.epoch())
  previous = Timeline { booted, boot_id: "a" }
  past = Past { alive, last_deletion: stale, in_reach_until: alive + 2m }
  expect start_time(Boot.since(previous, "a"), past, 130s, stale) == alive + 30s
  expect start_time(Boot.since(previous, "b"), past, 20s, stale) == alive + 20s
  expect start_time(Boot.since(previous, "b"), past, 0s, stale) == alive + 1ms
  expect start_time(Boot.since(previous, none), past, 130s, stale) == alive + 1ms
  expect start_time(Boot.since(none, "a"), past, 130s, stale) == alive + 1ms
}

test "a later date is taken, except by a quick restart within one boot" {
  (booted, alive) = (Moment.from_seconds(1000), Moment.from_seconds(1100))
  (past, date) = (Past { alive, last_deletion: alive, in_reach_until: alive + 2m }, alive + 1h)
  expect start_time(:same(booted), past, 219s, date) == alive + 119s
  expect start_time(:same(booted), past, 220s, date) == date
  expect start_time(:new, past, 2h, date) == date
  expect start_time(:unknown, past, 2h, date) == date
}
