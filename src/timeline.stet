// The recorder's clock. It's set once, at the start of a run, and then follows the time since boot.
// If it followed the system's date, a correction forward would make the last minute look old enough
// to delete, and one backward would put readings out of order.
import io
import json { Json }
import unix { Process }
import ./spans { resolution }

pub data Timeline is Json {
  booted: Moment,  // when the machine started, by this clock
  boot_id: Text?,  // the kernel's name for this boot, if /proc is there to ask
}

// Starts at the system's date, unless that's known to be stale, as on a robot that boots in 1970.
// `latest` is the last time that the last run saved, though it may have deleted something later.
//
// Until `steady_until`, a jump forward would tear a window in two. So if the machine hasn't
// rebooted, it carries on with the last run's clock.
pub fn Timeline.start(
  previous: Timeline?,
  latest: Moment,
  latest_deletion: Moment,
  steady_until: Moment,
) -> Timeline {
  (boot_id, uptime, date) = (read_boot_id(), since_boot(), Clock.now())
  reached = max(latest, latest_deletion)
  earliest = earliest_start(previous, latest, boot_id, uptime)
  start = if boot_id is not none and previous?.boot_id == boot_id {
    if earliest < steady_until { earliest } else { max(date, earliest) }
  } else {
    // This may be another machine, whose uptime says nothing, so that's only a last resort.
    if date > reached { date } else { earliest }
  }

  Timeline { booted: max(start, reached + resolution) - uptime, boot_id }
}

pub fn Timeline.now(self) -> Moment { (@booted + since_boot()).round_down(resolution) }

// Within one boot, it's known exactly how long the recorder was down. After a reboot, it was down
// for at least as long as the machine has been up.
fn earliest_start(previous: Timeline?, latest: Moment, boot_id: Text?, uptime: Duration) -> Moment {
  next = latest + resolution
  last_run = previous else return next
  if boot_id is none or last_run.boot_id is none { return next }
  max(next, if boot_id == last_run.boot_id { last_run.booted + uptime } else { latest + uptime })
}

// Unlike the monotonic clock, this one counts the time that the machine is suspended.
pub fn since_boot() -> Duration { Process.read_clock(:since_boot) / 1000 * 1us }

fn read_boot_id() -> Text? {
  text = io.read_text("/proc/sys/kernel/random/boot_id") catch io.Error {
    reason: :missing | :denied | :other,
    ..,
  } {
    return none
  }

  copy text.trim()
}

test "the time that the recorder was down is counted as far as it's known" {
  (booted, latest) = (Moment.from_seconds(1000), Moment.from_seconds(1100))
  previous = Timeline { booted, boot_id: "a" }
  expect earliest_start(previous, latest, "a", 130s) == latest + 30s
  expect earliest_start(previous, latest, "b", 20s) == latest + 20s
  expect earliest_start(previous, latest, "b", 0s) == latest + 1ms
  expect earliest_start(previous, latest, none, 130s) == latest + 1ms
  expect earliest_start(none, latest, "a", 130s) == latest + 1ms
}
