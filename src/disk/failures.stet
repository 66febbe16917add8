// What the failure of a file call means, given that an incident may be taken away at any point.
import io
import system

// What was being done to an incident, where that changes what a failure means.
pub type Work = rereading | saving | syncing | other

table means_taken_away(reason: system.FsError, work: Work) -> Bool {
  // It was removed or renamed, and a link may have been left in its place.
  :missing or :link | _          => true
  // A plain file has replaced an incident that had just been seen. One that's there at the first
  // look is an error.
  :not_folder       | :rereading => true
  // An append says this if its log is moved or replaced while it's open.
  :changed          | :saving    => true
  // A sync of a whole folder says this if a link replaces that. Elsewhere it means permissions.
  :denied           | :syncing   => true
  _                 | _          => false
}

pub fn is_taken_away(failure: io.Error, during: Work = :other) -> Bool {
  means_taken_away(failure.reason, during)
}

// A bad sector under one file, or its permissions, mustn't hide the other incidents or keep the
// recorder from starting.
internal fn is_unreadable(failure: io.Error) -> Bool { failure.reason is :other | :denied }

// Goes on without a file that has been taken away, or that's unreadable, which it reports.
internal fn pass_over<T>(failure: io.Error) -> T? {
  if is_taken_away(failure) { return none }
  if not is_unreadable(failure) { fail failure }
  Log.line("passed over {failure}")
  none
}

internal fn read_or_pass_over(path: Path) -> List<u8>? {
  io.read(path) catch e { return pass_over(e) }
}
