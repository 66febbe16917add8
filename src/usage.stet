// Counts the disk space that the recorder uses. A segment counts once, however many links it has,
// and frees nothing until the last of them is gone.
import io
import ./segments { Segment }

const block_bytes = 4096

// A file takes whole blocks, which matters when segments are small.
pub fn on_disk(size: Int) -> Int { size.round_up(block_bytes) }

// An incident's log, as the recorder last saw it. It has no stat if it was away just then.
pub data SavedLog { stat: io.Stat? }

// The incident's folder takes a block too.
fn SavedLog.bytes(self) -> Int { on_disk(Size(@stat?.size else 0)) + block_bytes }

pub type Usage {
  links: Map<Segment, Int> = Map(),
  // The one record of which incidents are saved, by when each was opened.
  logs: Map<Moment, SavedLog> = Map(),
  deletion_record_bytes: Int = 0,
  pub readonly bytes: Int = 0,
}

pub fn Usage.new() -> Usage { Usage {} }

pub fn Usage.segments(self) -> List<Segment> { @links.keys() }

pub fn Usage.link_count(self, segment: Segment) -> Int { @links.get(segment) else 0 }

// The space that's taken by those of `pins` that have no other link.
pub fn Usage.bytes_only_in(self, pins: Set<Segment>) -> Int {
  pins.keys().sum(segment => if @link_count(segment) == 1 { on_disk(segment.size) } else { 0 })
}

pub fn Usage.link(edit self, segment: Segment) {
  if not @links.has(segment) { @bytes += on_disk(segment.size) }
  @links.increment(segment)
}

pub fn Usage.unlink(edit self, segment: Segment) {
  edit count = @links.get(segment) else panic("only a linked segment is unlinked")
  count -= 1
  if count > 0 { return }
  _ = @links.swap_remove(segment)
  @bytes -= on_disk(segment.size)
}

pub fn Usage.has_log(self, opened: Moment) -> Bool { @logs.has(opened) }
pub fn Usage.log(self, opened: Moment) -> SavedLog? { @logs.get(opened) }

pub fn Usage.set_log(edit self, opened: Moment, log: SavedLog) {
  @remove_log(opened)
  @logs[opened] = log
  @bytes += log.bytes()
}

pub fn Usage.remove_log(edit self, opened: Moment) {
  if @logs.swap_remove(opened) is some(log) { @bytes -= log.bytes() }
}

pub fn Usage.set_deletion_record_bytes(edit self, bytes: Int) {
  @bytes += bytes - @deletion_record_bytes
  @deletion_record_bytes = bytes
}
