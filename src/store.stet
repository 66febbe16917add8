// The recorder's folder. This is the only module that touches files.
//
//     ring/START.open              the segment that's being written
//     ring/START-END-SIZE.seg      the recent segments
import io
import ./segments { Batch, Segment }

pub type Store { top: Path }

pub fn Store.at(top: Path) -> Store { Store { top } }

fn Store.ring_folder(self) -> Path { "{@top}/ring" }
fn Store.ring_file(self, segment: Segment) -> Path { "{@ring_folder()}/{segment.name()}" }
fn Store.open_file(self, start: Moment) -> Path { "{@ring_folder()}/{segments.open_name(start)}" }

// Makes the folders, and keeps other recorders out. The kernel releases the lock however this
// process ends, so it's never stale.
pub fn Store.lock(self) -> io.Lock {
  io.make_folders(@ring_folder())
  io.lock("{@top}/", 0s)
}

pub fn Store.ring(self) -> List<Segment> { segments_in(@ring_folder()) }

fn segments_in(folder: Path) -> List<Segment> {
  io.list_names(folder).filter_map(name => Segment.from_name(name)).sorted_by(found => found.start)
}

// The segment that's being written.
pub type OpenSegment {
  file: io.Appender,
  pub readonly start: Moment,
  pub readonly last_reading: Moment,
  pub readonly synced_at: Moment,
}

pub fn Store.begin_segment(self, start: Moment) -> OpenSegment {
  file = io.open_appender(@open_file(start), wait: 0s)
  OpenSegment { file, start, last_reading: start, synced_at: start }
}

pub fn OpenSegment.add(edit self, batch: Batch) {
  @file.add(segments.encode(@start, batch))
  @last_reading = batch.time
}

pub fn OpenSegment.sync(edit self, now: Moment) {
  @file.sync()
  @synced_at = now
}

// Gives an open segment its final name, once its contents are on the disk.
pub fn Store.seal(self, take open: OpenSegment, end: Moment) -> Segment {
  open.file.sync()
  segment = Segment { start: open.start, end, size: open.file.size }
  io.rename(@open_file(segment.start), @ring_file(segment))
  segment
}

// This isn't synced. If a power cut brings the segment back, it's only removed again.
pub fn Store.remove_from_ring(self, segment: Segment) {
  io.remove(@ring_file(segment), durable: false)
}
