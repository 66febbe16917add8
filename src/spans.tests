type Second = Int where 0 <= it <= 12

fn seconds(start: Int, end: Int) -> Span {
  Span { start: Moment.from_seconds(start), end: Moment.from_seconds(end) }
}

test "gaps at the start, in the middle and at the end" {
  present = [seconds(6, 8), seconds(2, 3), seconds(3, 4)]
  expect gaps(seconds(0, 10), present) == [seconds(0, 2), seconds(4, 6), seconds(8, 10)]
  expect gaps(seconds(0, 10), []) == [seconds(0, 10)]
  expect gaps(seconds(2, 4), present).is_empty()
}

test "spans that only touch don't overlap" {
  expect not seconds(0, 5).overlaps(seconds(5, 9))
  expect seconds(0, 6).overlaps(seconds(5, 9))
}

test "gaps agree with a look at every second" (
  start: Second,
  end: Second,
  present: List<(Second, Second)>,
) {
  found = gaps(seconds(start, end), present.map(((from, to)) => seconds(from, to)))
  for second in 0..=12 {
    is_absent = start <= second < end and not present.any(((from, to)) => from <= second < to)
    expect found.count(gap => gap.has(Moment.from_seconds(second))) == if is_absent { 1 } else { 0 }
  }
}
