// How much of the disk the recorder may use.
//
// Some file systems, such as Btrfs and ZFS, take a while to show the space that a deletion frees.
// Until they do, they seem as short as ever, and deleting again at each look would take everything.

// Twice the time between Btrfs's commits.
const longest_lag = 60s

data Look { time: MonotonicTime, bytes: Int }

// What the disk allowed at each of the latest shortages, before anything was deleted for it.
pub type Allowance { shortages: List<Look> = [] }

pub fn Allowance.new() -> Allowance { Allowance {} }

// Returns how many bytes the recorder may use, if the disk now seems to allow `seen`.
pub fn Allowance.bytes(self, now: MonotonicTime, seen: Int) -> Int {
  claim result >= seen

  var most = seen
  for look in @shortages {
    if now - look.time < longest_lag { most = max(most, look.bytes) }
  }

  most
}

pub fn Allowance.note_shortage(edit self, now: MonotonicTime, seen: Int) {
  @shortages.retain(look => now - look.time < longest_lag and look.bytes > seen)
  @shortages.push(Look { time: now, bytes: seen })
}
