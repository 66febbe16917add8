fn at(ms: Int) -> Moment { Moment.from_ms(ms) }

fn three_batches() -> List<u8> {
  [(1000, "a\n"), (1200, "b\n@1 2 c\n"), (1400, "d\n")].flat_map(
    ((ms, readings)) => encode(at(1000), Batch { time: at(ms), readings })
  )
}

test "a name reads back" (start: u32, length: u16, size: u32, is_cut: Bool) {
  segment = Segment { start: at(start), end: at(Int(start) + length + 1), size, is_cut }
  expect Segment.from_name(segment.name()) == segment
  expect start_from_open_name(open_name(at(start))) == at(start)
}

test "other files aren't taken for segments" {
  name = each("notes", "1-2.seg", "01-2-3.seg", "2-1-3.seg", "1-2-3.seg~", "01.open", ".open")
  expect Segment.from_name(name) is none and start_from_open_name(name) is none
}

test "batches read back" {
  var seen = List<Text>()
  _ = read_batches(at(1000), three_batches(), batch => {
    seen.push("{batch.time.ms()} {batch.readings.utf8_lossy()}")
  })

  expect seen == ["1000 a\n", "1200 b\n@1 2 c\n", "1400 d\n"]
}

test "a salvaged segment doesn't vouch for its last millisecond" {
  contents = three_batches()
  expect salvage(at(1000), contents)?.covered() == Span { start: at(1000), end: at(1400) }
  expect salvage(at(1000), contents[..contents.size - 1])?.covered()
    == Span { start: at(1000), end: at(1200) }
}

test "another segment's batches aren't salvaged" {
  expect salvage(at(999), three_batches()) is none
}

test "any changed byte or lost ending shortens what a segment covers" {
  var contents = three_batches()
  segment = Segment { start: at(1000), end: at(2000), size: contents.size }
  expect segment.verified(contents) == segment.extent()

  position = each(0..contents.size)
  if each(true, false) { contents[position] ^= 1 } else { contents.truncate(position) }
  if segment.verified(contents) is some(span) { expect span.end <= at(1200) }
}
