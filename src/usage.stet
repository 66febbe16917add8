// Counts the disk space that the recorder uses. A segment counts once, however many links it has,
// and frees nothing until the last of them is gone.
import ./segments { Segment }

const block_bytes = 4096

// A file takes whole blocks, which matters when segments are small.
pub fn on_disk(size: Int) -> Int { size.round_up(block_bytes) }

pub type Usage {
  links: Map<Segment, Int> = Map(),
  log_sizes: Map<Moment, Size> = Map(),  // by when the incident was opened
  deletion_record_bytes: Int = 0,
  pub readonly bytes: Int = 0,
}

pub fn Usage.new() -> Usage { Usage {} }

pub fn Usage.segments(self) -> List<Segment> { @links.keys() }

pub fn Usage.link_count(self, segment: Segment) -> Int { @links.get(segment) else 0 }

// The space that's taken by those of `pins` that have no other link.
pub fn Usage.bytes_only_in(self, pins: Set<Segment>) -> Int {
  pins.keys().sum(segment => if @link_count(segment) == 1 { on_disk(segment.size) } else { 0 })
}

pub fn Usage.link(edit self, segment: Segment) {
  if not @links.has(segment) { @bytes += on_disk(segment.size) }
  @links.increment(segment)
}

pub fn Usage.unlink(edit self, segment: Segment) {
  edit count = @links.get(segment) else panic("only a linked segment is unlinked")
  count -= 1
  if count > 0 { return }
  _ = @links.swap_remove(segment)
  @bytes -= on_disk(segment.size)
}

pub fn Usage.has_log(self, opened: Moment) -> Bool { @log_sizes.has(opened) }

pub fn Usage.set_log_size(edit self, opened: Moment, size: Size) {
  @remove_log(opened)
  @log_sizes[opened] = size
  @bytes += log_and_folder(size)
}

pub fn Usage.remove_log(edit self, opened: Moment) {
  if @log_sizes.swap_remove(opened) is some(size) { @bytes -= log_and_folder(size) }
}

pub fn Usage.set_deletion_record_bytes(edit self, bytes: Int) {
  @bytes += bytes - @deletion_record_bytes
  @deletion_record_bytes = bytes
}

fn log_and_folder(log_size: Int) -> Int { on_disk(log_size) + block_bytes }

test "a segment takes space until its last link is gone" {
  segment = Segment { start: Moment.from_ms(0), end: Moment.from_ms(1), size: 4097 }
  var usage = Usage.new()
  usage.link(segment)
  usage.link(segment)
  usage.unlink(segment)
  expect usage.bytes == 8192
  usage.unlink(segment)
  expect usage.bytes == 0
}

test "a log that grows is counted at its latest size" {
  var usage = Usage.new()
  for size in [100, 5000] { usage.set_log_size(Moment.epoch(), size) }
  expect usage.bytes == 8192 + 4096
  usage.remove_log(Moment.epoch())
  expect usage.bytes == 0
}
