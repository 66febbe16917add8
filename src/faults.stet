// Faults, and how they're reported.
import json { Json }
import ./spans { Span }

pub table Severity | rank: Int {
  info             | 0
  warning          | 1
  error            | 2
  critical         | 3
}

pub data Report { severity: Severity, message: Text }

pub data Fault {
  time: Moment,
  severity: Severity,
  message: Text,
  // This is saved with the fault, because a later run may have other settings.
  window: Span,
  system_date: Moment? = none,  // what the system's clock said, which other logs will go by
  is_crash: Bool = false,       // whether it stands for an unclean stop of the recorder itself
}

pub Fault is Json { is_saved = true }

// A device that ends its lines with LF CR leaves the CR at the start of the next.
const indent = ascii_set(" \t\r")

// Reads a line such as "FAULT critical bumper hit". Returns none for an ordinary reading.
pub fn Report.parse(line: [u8]) -> Report? {
  rest = try line[line.skip(0, indent)..].strip_prefix("FAULT")
  if rest.first() is some(next) and not next.is_space() { return none }

  text = rest.trim().utf8_lossy()
  word = text.words().first() else ""

  // A misspelled severity is no reason to lose the readings.
  severity = Severity.from_name(word.lower_ascii())
    else return Report { severity: :error, message: text }

  Report { severity, message: text[word.size..].trim() }
}

pub fn reports_in(lines: [u8]) -> List<Report> {
  lines.split('\n').filter_map(line => Report.parse(line))
}

pub spec fn is_among(wanted: [Fault], log: [Fault]) -> Bool {
  wanted.size <= log.size and every fault in wanted { log.has(fault) }
}

// Whether `log` has each of `wanted`, in the same order. Faults that are alike count separately.
pub fn has_all(log: [Fault], wanted: [Fault]) -> Bool {
  claim if result { is_among(wanted, log) }

  var found = 0
  for at, fault in log {
    invariant 0 <= found <= at
      and found <= wanted.size
      and every i in 0..found { log.has(wanted[i]) }

    if found < wanted.size and wanted[found] == fault { found += 1 }
  }

  found == wanted.size
}

expect Report.parse("FAULT critical bumper hit\r")
  == Report { severity: :critical, message: "bumper hit" }

expect Report.parse("FAULT\tINFO\tslow") == Report { severity: :info, message: "slow" }
expect Report.parse("FAULT fatal stall") == Report { severity: :error, message: "fatal stall" }
expect Report.parse("FAULT") == Report { severity: :error, message: "" }
expect reports_in("FAULTS 0\nno FAULT here\n\nFAULT info a\nFAULT info b\n").size == 2

test "any bytes may follow the word FAULT" (rest: List<u8>) {
  expect Report.parse(concat(["FAULT ", rest])) is not none
}

test "a line is a fault just if its first word is FAULT, however its words are spaced" (
  lead: List<u8>,
  gap: List<u8>,
  trail: List<u8>,
  severity: Severity,
) {
  blanks = [lead, gap + [u8(each(0..3))], trail].map(picks => {
    picks.map(pick => [" ", "\t", "\r"][pick % 3]).join("")
  })

  first_word = each("FAULT", "FAULT:", "FAULTY", "fault", "no FAULT")
  line = "{blanks[0]}{first_word}{blanks[1]}{severity.name}{blanks[1]}wheel slip{blanks[2]}\n"
  expect reports_in(line)
    == if first_word == "FAULT" { [Report { severity, message: "wheel slip" }] } else { [] }
}

test "a log has all of what's left when any of its faults are taken out" (
  kept: List<(Severity, Bool)>,
) {
  time = Moment.epoch()
  log = kept.map(((severity, _)) => {
    Fault { time, severity, message: "", window: Span { start: time, end: time } }
  })

  var rest = List<Fault>()
  for i, fault in log {
    if kept[i].1 { rest.push(fault) }
  }

  expect has_all(log, rest) and has_all(rest, log) == (rest == log)
}
