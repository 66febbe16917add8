fn at(ms: Int) -> Moment { Moment.from_ms(ms) }

fn three_batches() -> List<u8> {
  [(1000, "a\n"), (1200, "b\n@1 2 c\n"), (1400, "d\n")].flat_map(
    ((ms, readings)) => encode(at(1000), Batch { time: at(ms), readings })
  )
}

test "a name reads back" (start: u32, length: u16, size: u32, is_cut: Bool) {
  segment = Segment { start: at(start), end: at(Int(start) + length + 1), size, is_cut }
  expect Segment.from_name(segment.name()) == segment
  expect start_from_open_name(open_name(at(start))) == at(start)
}

test "other files aren't taken for segments" {
  name = each("notes", "1-2.seg", "01-2-3.seg", "2-1-3.seg", "1-2-3.seg~", "01.open", ".open")
  expect Segment.from_name(name) is none and start_from_open_name(name) is none
}

test "batches read back" {
  var seen = List<Text>()
  _ = read_batches(at(1000), three_batches(), batch => {
    seen.push("{batch.time.ms()} {batch.readings.utf8_lossy()}")
  })

  expect seen == ["1000 a\n", "1200 b\n@1 2 c\n", "1400 d\n"]
}

test "a salvaged segment doesn't vouch for its last millisecond" {
  contents = three_batches()
  expect salvage(at(1000), contents)?.covered() == Span { start: at(1000), end: at(1400) }
  expect salvage(at(1000), contents[..contents.size - 1])?.covered()
    == Span { start: at(1000), end: at(1200) }
}

test "another segment's batches aren't salvaged" {
  expect salvage(at(999), three_batches()) is none
}

test "any changed byte or lost ending shortens what a segment covers" {
  var contents = three_batches()
  segment = Segment { start: at(1000), end: at(2000), size: contents.size }
  expect segment.verified(contents) == segment.extent()

  position = each(0..contents.size)
  if each(true, false) { contents[position] ^= 1 } else { contents.truncate(position) }
  if segment.verified(contents) is some(span) { expect span.end <= at(1200) }
}

// A segment of four batches, and where each of them ends.
fn four_batches(last: Str = "d\n") -> (Segment, List<u8>, List<Int>) {
  start = Moment.from_ms(1000)
  var contents = List<u8>(), ends = List<Int>()
  for i, readings in ["a\n", "bb\nb\n", "c\n", last] {
    contents.extend(encode(start, Batch { time: start + i * 1ms, readings: readings.bytes }))
    ends.push(contents.size)
  }

  (Segment { start, end: start + 1s, size: contents.size }, contents, ends)
}

type Harm = spared | changed(at: u8) | cut(at: u8) | lengthened

// Returns the harmed file, and which of its batches are still good.
fn harmed(contents: [u8], ends: [Int], harm: Harm) -> (List<u8>, List<Bool>) {
  var file = copy contents
  match harm {
    :spared => (file, ends.map(_ => true))
    :lengthened => (file + ['x'], ends.map(_ => true))
    :cut(at) => (copy file[..Int(at) % file.size], ends.map(end => end <= Int(at) % file.size))
    :changed(at) => {
      place = Int(at) % file.size
      file[place] = '?'
      (file, ends.map(end => end != ends.first_where(each => each > place)))
    }
  }
}

test "mending gives every batch up to the first that both files have lost" (
  ours: Harm,
  theirs: Harm,
) {
  (segment, whole, ends) = four_batches()
  (kept, is_kept) = harmed(whole, ends, ours)
  (offered, is_offered) = harmed(whole, ends, theirs)
  mending = segment.mend(kept, offered)
  expect mending is not :at_odds
  result = if mending is :mended(mended) { mended } else { kept }
  for i, end in ends {
    if not is_kept[i] and not is_offered[i] { break }
    expect result.starts_with(whole[..end])
  }

  expect result.size >= min(whole.size, max(kept.size, offered.size))
  expect segment.mend(result, offered) is :nothing
  if is_kept.all(is_good => is_good) { expect mending is :nothing }
}

test "two files with different readings in one place are at odds" {
  (segment, kept, _) = four_batches()
  expect segment.mend(kept, four_batches(last: "e\n").1) is :at_odds
}
