// The recorder's clock. It's set once, at the start of a run, and then follows the time since boot.
// If it followed the system's date, a correction forward would make the last minute look old enough
// to delete, and one backward would put readings out of order.
import unix { Process }
import ./spans { resolution }

pub data Timeline { booted: Moment }

// Starts at the system's date, or at `earliest` if the date is behind that.
pub fn Timeline.start(earliest: Moment) -> Timeline {
  Timeline { booted: max(Clock.now(), earliest) - since_boot() }
}

pub fn Timeline.now(self) -> Moment { (@booted + since_boot()).round_down(resolution) }

// Unlike the monotonic clock, this one counts the time that the machine is suspended.
fn since_boot() -> Duration { Process.read_clock(:since_boot) / 1000 * 1us }
