// The ring, which holds the recent segments and the one that's being written.
part of store

fn Store.ring_folder(self) -> Path { "{@top}/ring" }

fn Store.ring_file(self, segment: Segment) -> Path { "{@ring_folder()}/{segment.name()}" }

fn Store.open_file(self, start: Moment) -> Path { "{@ring_folder()}/{segments.open_name(start)}" }

pub fn Store.ring(self) -> List<Segment> { segments_in(@ring_folder()) }

// The segment that's being written.
pub type OpenSegment {
  file: io.Appender,
  pub readonly start: Moment,
  pub readonly last_reading: Moment,
  pub readonly synced_at: Moment,
}

pub fn Store.begin_segment(self, start: Moment) -> OpenSegment {
  file = io.open_appender(@open_file(start), wait: 0s)
  OpenSegment { file, start, last_reading: start, synced_at: start }
}

pub fn OpenSegment.size(self) -> Size { @file.size }

pub fn OpenSegment.add(edit self, batch: Batch) {
  @file.add(segments.encode(@start, batch))
  @last_reading = batch.time
}

pub fn OpenSegment.sync(edit self, now: Moment) {
  @file.sync()
  @synced_at = now
}

// Gives an open segment its final name, once its contents are on the disk.
pub fn Store.seal(self, take open: OpenSegment, end: Moment, is_cut: Bool) -> Segment {
  // A durable rename syncs too, but only the appender's sync cuts back what a failure leaves.
  claim before io.rename(_, _, durable) { durable and io.Appender.sync returned _ }
  claim if succeeds {
    io.rename(@open_file(result.start), @ring_file(result)) returned _
  }

  open.file.sync()
  segment = Segment { start: open.start, end, size: open.size(), is_cut }
  io.rename(@open_file(segment.start), @ring_file(segment))
  segment
}

// Finds the segments whose writing was interrupted, and returns what's intact of each. It removes
// any that has nothing intact, and leaves one that can't be read for a later try. It needs no space
// on the disk.
pub fn Store.find_stranded(self) -> List<Segment> {
  var found = List<Segment>()
  for start in @open_starts() {
    contents = read_or_pass_over(@open_file(start)) else continue
    match segments.salvage(start, contents) {
      some(segment) => found.push(segment)
      none => io.remove(@open_file(start))
    }
  }

  found
}

// When each of the segments that haven't been sealed began.
pub fn Store.open_starts(self) -> List<Moment> {
  io.list_names(@ring_folder()).filter_map(name => segments.start_from_open_name(name))
}

pub fn Store.seal_stranded(self, segment: Segment) {
  claim if succeeds {
    io.rename(@open_file(segment.start), @ring_file(segment), durable: true) returned _
  }

  io.open_to_write(@open_file(segment.start), create: false).resize(segment.size)
  io.rename(@open_file(segment.start), @ring_file(segment))
}

// This isn't synced. If a power cut brings the segment back, it's only removed again.
pub fn Store.remove_from_ring(self, segment: Segment) {
  io.remove(@ring_file(segment), durable: false)
}
