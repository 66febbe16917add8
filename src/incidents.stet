// An incident is a run of faults whose windows overlap, all within --longest of the first, with the
// segments that are pinned for it.
import time
import ./faults { Fault }
import ./segments { Segment }
import ./spans { Span }

pub type Incident {
  pub readonly opened: Moment,  // the time of its first fault, which identifies it
  pub readonly latest: Moment,  // the time of its last fault
  pub readonly latest_crash: Moment?,
  pub readonly window: Span,
  pub readonly worst: Fault,  // the first of its most severe faults
  pub readonly fault_count: Int = 1,
  pub readonly pins: Set<Segment> = Set(),
}

pub fn Incident.of(opened: Moment, take first: Fault) -> Incident {
  latest_crash: Moment? = if first.is_crash { first.time } else { none }
  Incident { opened, latest: first.time, latest_crash, window: first.window, worst: first }
}

pub fn Incident.rank(self) -> Int { @worst.severity.rank }

// Whether the recorder has dealt with all of the window.
pub fn Incident.is_over(self, settled: Moment) -> Bool { @window.end <= settled }

// A fault that keeps coming mustn't keep one incident waiting for ever, as it couldn't be deleted.
pub fn Incident.can_take(self, fault: Fault, longest: Duration) -> Bool {
  @window.overlaps(fault.window) and 0s <= fault.time - @opened < longest
}

pub fn Incident.extend(edit self, fault: Fault) {
  @window = @window.joined(fault.window)
  if fault.severity.rank > @rank() { @worst = fault }
  @latest = max(@latest, fault.time)
  if fault.is_crash { @latest_crash = fault.time }
  @fault_count += 1
}

pub fn Incident.add_pin(edit self, segment: Segment) { @pins.add(segment) }

// Whether the segment may have readings from the window, and isn't pinned yet.
pub fn Incident.lacks(self, segment: Segment) -> Bool {
  @window.overlaps(segment.extent()) and not @pins.has(segment)
}

pub const name_size = 20

// An incident's name is its time without the punctuation that scp and FAT disks trip over.
pub fn name(opened: Moment) -> Text { time.format_ms(opened).replace("-", "").replace(":", "") }

// The recorder reads every name before each deletion, so this has to be quick.
pub fn opened_from_name(text: Str) -> Moment? {
  if text.size != name_size or text[8] != 'T' or text[15] != '.' or text[19] != 'Z' { return none }
  date = time.Date.of(try digits(text, 0, 4), try digits(text, 4, 6), try digits(text, 6, 8))
  time_of_day =
    time.TimeOfDay.of(try digits(text, 9, 11), try digits(text, 11, 13), try digits(text, 13, 15))
  (try date).at(try time_of_day) + 1ms * try digits(text, 16, 19)
}

// For so few digits, this is quicker than `parse_digits`.
inline fn digits(text: [u8], start: Int, end: Int) -> Int? {
  var number = 0
  for digit in text[start..end] {
    if not digit.is_digit() { return none }
    number = 10 * number + (digit - '0')
  }

  number
}

expect name(Moment.from_ms(1_799_330_520_123)) == "20270107T140200.123Z"
expect opened_from_name("20270107T140200.123Z") == Moment.from_ms(1_799_330_520_123)
expect opened_from_name("20270107T140200.123Z.keep") is none
expect opened_from_name("20271307T140200.123Z") is none
