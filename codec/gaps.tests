import ../tests/helpers/recordings { FewChannels }

const three = Sensor { channels: 3, low: 0, high: 4095, mark: -1 }

test "a list of gaps, worked by hand" {
  // The gaps start at 0, 4, 5 and 6, and last for 1, 2, 3 and 1 frames.
  expect list(three, [-1, 10, 20, 5, -1, -1, -1, -1, -1, 4095, 0, -1]) == [0, 7, 0, 1, 1, 0]
  expect list(three, [1, 2, 3]) == []
  expect list(three, List.filled(3000, i32(-1))) == [1, 230, 7, 1, 230, 7, 1, 230, 7]
}

test "any pattern of gaps is put back" (channels: FewChannels, pattern: List<Bool>) {
  sensor = Sensor(channels, 0, 9, mark: 10)
  readings = pattern.map(is_missing => i32(if is_missing { 10 } else { 3 }))
  var restored = List.filled(readings.size, i32(3))
  restore(sensor, list(sensor, readings), edit restored)
  expect restored == readings
}

test "a gap that's cut short, goes past the end or overlaps another is refused" {
  bad: List<List<u8>> = [[1], [128], [12], [1, 1], [7, 0], [1, 0, 4], [10, 0]]
  for listed in bad {
    var readings = [i32(1), 2, 3, 4, 5, 6]
    expect restore(three, listed, edit readings) fails
  }
}

test "the furthest and longest gaps that can be written are refused" {
  var listed = List<u8>(), readings = [i32(1), 2, 3]
  leb128.put(edit listed, each(1, (1 << 56) - 1, 1 << 56, u64.max_value()))
  leb128.put(edit listed, each(1 << 56, u64.max_value()))
  expect restore(three, listed, edit readings) fails
}

test "stand-ins lie on a line across their gap, and stay level at the ends" {
  one = Sensor(1, 0, 4095, mark: -1)
  expect filled(one, [-1, -1, 10, -1, -1, 20, -1, 5, -1]) == [10, 10, 10, 13, 16, 20, 13, 5, 5]
  expect filled(three, [0, -1, 9, -1, -1, -1, 8, -1, -1]) == [0, 2048, 9, 4, 2048, 9, 8, 2048, 9]
  expect filled(three, []) == []
}

test "stand-ins are in range, however far away the mark is" (
  channels: FewChannels,
  pattern: List<u8>,
) {
  (low, mark) =
    each((i32.min_value(), i32.max_value()), (i32.max_value() - 1_048_575, i32.min_value()))
  sensor = Sensor(channels, low, low + 1_048_575, mark)
  readings = pattern.map(choice => [sensor.low, sensor.high, mark][choice % 3])
  output = filled(sensor, readings)
  expect output.size == readings.size and sensor.covers(output)
  for at, reading in readings { expect reading == mark or output[at] == reading }
}
