// The names and contents of segment files.
//
// A segment is a series of batches, each holding the readings that arrived together. A batch is a
// line "@TIME SIZE CHECKSUM" and then SIZE bytes of readings, one to a line. Times in files and in
// their names are milliseconds since 1970.
import crc
import ./spans { Span, resolution }

// A segment that is no longer written to. Its name holds all of these fields.
pub data Segment {
  start: Moment,
  end: Moment,
  size: Size,
  // Whether writing was interrupted, so that readings from its last millisecond may be lost.
  is_cut: Bool = false,
}

pub data Batch { time: Moment, readings: [u8] }

// The times that it may have readings from.
pub fn Segment.extent(self) -> Span { Span { start: @start, end: @end } }

// The times that it has every reading from.
pub fn Segment.covered(self) -> Span {
  Span { start: @start, end: if @is_cut { @end - resolution } else { @end } }
}

pub fn Segment.name(self) -> Text {
  "{@start.ms()}-{@end.ms()}-{@size}{if @is_cut { ".cut" } else { "" }}.seg"
}

pub fn Segment.from_name(name: Str) -> Segment? {
  stem = try name.strip_suffix(".seg")
  [start, end, size] = stem.trim_suffix(".cut").split('-').list() else return none
  segment = Segment {
    start: try parse_time(start),
    end: try parse_time(end),
    size: try Size.of(try size.parse_digits(10)),
    is_cut: stem.ends_with(".cut"),
  }

  if segment.name() == name and segment.start < segment.end { segment } else { none }
}

// The name that a segment has while it's being written.
pub fn open_name(start: Moment) -> Text { "{start.ms()}.open" }

pub fn start_from_open_name(name: Str) -> Moment? {
  start = try parse_time(try name.strip_suffix(".open"))
  if open_name(start) == name { start } else { none }
}

fn parse_time(digits: [u8]) -> Moment? { Moment.checked_from_ms(try digits.parse_digits(10)) }

// The checksum includes the segment's start, because after a power cut a file can show blocks that
// belonged to a deleted one.
fn header(segment_start: Moment, batch: Batch) -> Text {
  seed = crc.crc32(0, "{segment_start.ms()} {batch.time.ms()}")
  "@{batch.time.ms()} {batch.readings.size} {crc.crc32(seed, batch.readings).hex(8)}"
}

// No header is longer than this.
pub const max_header_bytes = 64

pub fn encode(segment_start: Moment, batch: Batch) -> List<u8> {
  concat([header(segment_start, batch), "\n", batch.readings])
}

// Returns the batch at the front of `contents`, and how many bytes it takes, if it's undamaged.
fn decode(segment_start: Moment, contents: [u8]) -> (Batch, Int)? {
  (line, some(rest)) = contents.cut('\n') else return none
  (time, some(after_time)) = (try line.strip_prefix("@")).cut(' ') else return none
  size = try after_time.cut(' ').0.parse_digits(10)
  batch = Batch { time: try parse_time(time), readings: try rest.slice(0, size) }
  if line != header(segment_start, batch).bytes { return none }
  (batch, line.size + 1 + size)
}

// Visits each batch before the first damage. Returns the segment that those make up, if any.
pub fn read_batches<E>(start: Moment, contents: [u8], visit: fn(Batch) fails E) -> Segment? {
  var intact: Segment? = none, at = 0
  while decode(start, contents[at..]) is some((batch, size)) {
    visit(batch)
    at += size
    intact = Segment { start, end: batch.time + resolution, size: at, is_cut: true }
  }

  intact
}

// Returns what can be kept of a segment whose writing was interrupted.
pub fn salvage(start: Moment, contents: [u8]) -> Segment? {
  read_batches(start, contents, _ => {})
}

// Returns the times that a segment's file really covers, which is less than its name says if the
// file has been damaged.
pub fn Segment.verified(self, contents: [u8]) -> Span? {
  intact = try salvage(@start, contents)
  if intact.size == @size { @covered() } else { intact.covered() }
}

// What one file of a segment has to offer another.
pub type Mending = nothing | mended(List<u8>) | at_odds

// Fills in the damaged batches of `kept` from `offered`, which may be damaged elsewhere.
pub fn Segment.mend(self, kept: [u8], offered: [u8]) -> Mending {
  claim if result is :nothing { @has_readings_of(kept, offered) }
  claim if result is :mended(mended) {
    @has_readings_of(mended, kept) and @has_readings_of(mended, offered)
  }

  if kept == offered { return :nothing }
  var joined = List<u8>()
  while (@batch_at(kept, joined.size) else @batch_at(offered, joined.size)) is some(batch) {
    joined.extend(batch)
  }

  // Neither can be read any further, but a person might still rescue what follows.
  for contents in [kept, offered] {
    if contents.slice(joined.size, min(contents.size, @size)) is some(rest) { joined.extend(rest) }
  }

  if not joined.starts_with(@intact(kept)) or not joined.starts_with(@intact(offered)) {
    return :at_odds
  }

  if kept.starts_with(joined) { :nothing } else { :mended(joined) }
}

// The file starts with all that can be read of the other.
pub spec fn Segment.has_readings_of(self, contents: [u8], other: [u8]) -> Bool {
  contents.starts_with(@intact(other))
}

// The bytes of the undamaged batch that starts at this offset.
fn Segment.batch_at(self, contents: [u8], at: Int) -> [u8]? {
  rest = try contents.slice(at, contents.size)
  (_, size) = try decode(@start, rest)
  rest[..size]
}

// The part of a segment's file that `list` and `export` can read.
pub fn Segment.intact(self, contents: [u8]) -> [u8] {
  contents[..salvage(@start, contents)?.size else 0]
}
