import ./files { stat_of_size }

test "a segment takes space until its last link is gone" {
  segment = Segment { start: Moment.from_ms(0), end: Moment.from_ms(1), size: 4097 }
  var usage = Usage.new()
  usage.link(segment)
  usage.link(segment)
  usage.unlink(segment)
  expect usage.bytes == 8192
  usage.unlink(segment)
  expect usage.bytes == 0
}

test "a log that grows is counted at its latest size" {
  var usage = Usage.new()
  for size in [100, 5000] {
    usage.set_log(Moment.epoch(), SavedLog { stat: stat_of_size(size) })
  }

  expect usage.bytes == 8192 + 4096
  usage.remove_log(Moment.epoch())
  expect usage.bytes == 0
}
