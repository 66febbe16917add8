// An incident is a run of faults whose windows overlap, all within --longest of the first, with the
// segments that are pinned for it.
import time
import ./faults { Fault }
import ./segments { Segment }
import ./spans { Span }

pub type Incident {
  pub readonly opened: Moment,  // the time of its first fault, which identifies it
  pub readonly latest: Moment,  // the time of its last fault
  pub readonly latest_crash: Moment?,
  pub readonly window: Span,
  pub readonly worst: Fault,  // the first of its most severe faults
  pub readonly fault_count: Int = 1,
  pub readonly pins: Set<Segment> = Set(),
}

pub fn Incident.of(opened: Moment, take first: Fault) -> Incident {
  latest_crash: Moment? = if first.is_crash { first.time } else { none }
  Incident { opened, latest: first.time, latest_crash, window: first.window, worst: first }
}

pub fn Incident.rank(self) -> Int { @worst.severity.rank }

// Whether the recorder has dealt with all of the window.
pub fn Incident.is_over(self, settled: Moment) -> Bool { @window.end <= settled }

// A fault that keeps coming mustn't keep one incident waiting for ever, as it couldn't be deleted.
pub fn Incident.can_take(self, fault: Fault, longest: Duration) -> Bool {
  @window.overlaps(fault.window) and 0s <= fault.time - @opened < longest
}

pub fn Incident.extend(edit self, fault: Fault) {
  @window = @window.joined(fault.window)
  if fault.severity.rank > @rank() { @worst = fault }
  @latest = max(@latest, fault.time)
  if fault.is_crash { @latest_crash = fault.time }
  @fault_count += 1
}

pub fn Incident.add_pin(edit self, segment: Segment) { @pins.add(segment) }

// Whether the segment may have readings from the window, and isn't pinned yet.
pub fn Incident.lacks(self, segment: Segment) -> Bool {
  @window.overlaps(segment.extent()) and not @pins.has(segment)
}

pub const name_size = 20

// An incident's name is its time without the punctuation that scp and FAT disks trip over.
pub fn name(opened: Moment) -> Text { time.format_ms(opened).replace("-", "").replace(":", "") }

pub fn opened_from_name(text: Str) -> Moment? {
  if text.size != name_size or not text.is_ascii() { return none }
  opened = try time.parse("{text[..4]}-{text[4..6]}-{text[6..11]}:{text[11..13]}:{text[13..]}")
  if name(opened) == text { opened } else { none }
}

expect name(Moment.from_ms(1_799_330_520_123)) == "20270107T140200.123Z"
expect opened_from_name("20270107T140200.123Z") == Moment.from_ms(1_799_330_520_123)
expect opened_from_name("20270107T140200.123Z.keep") is none
expect opened_from_name("20271307T140200.123Z") is none
