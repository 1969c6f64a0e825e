test "a sensor is refused just past each limit" {
  expect Sensor(1, 5, 5) succeeds
  expect Sensor(255, 0, 1_048_575) succeeds
  expect Sensor(each(-1, 0, 256), 0, 10) fails :channel_count
  expect Sensor(24, 6, 5) fails :empty_range
  expect Sensor(24, 0, 1_048_576) fails :range_too_wide
  expect Sensor(24, i32.min_value(), i32.max_value()) fails :range_too_wide
}

test "a mark has to be outside the range, and the other reasons come first" {
  expect Sensor(3, 0, 4095).mark is none
  for mark in [i32(0), 2048, 4095] { expect Sensor(3, 0, 4095, mark) fails :mark_in_range }
  for mark in [-1, 4096, i32.min_value(), i32.max_value()] {
    expect Sensor(3, 0, 4095, mark).mark == mark
  }

  expect Sensor(0, 0, 4095, mark: 5) fails :channel_count
  expect Sensor(3, 6, 5, mark: 5) fails :empty_range
  expect Sensor(3, 0, 1_048_576, mark: 5) fails :range_too_wide
}

test "a bad reading is refused, with its place" {
  sensor = Sensor(2, 10, 20)
  expect sensor.validate([]) succeeds
  expect sensor.validate([10, 20]) succeeds
  expect sensor.validate([10, 20, 15]) fails :incomplete_frame
  expect sensor.validate([10, 20, 9, 21]) fails :out_of_range(1, 0)
  expect sensor.validate([10, 21]) fails :out_of_range(0, 1)
}

test "readings are centered and come back, wherever their range lies" {
  low = each(i32.min_value(), 0, i32.max_value() - 9)
  sensor = Sensor(2, low, low + 9)
  readings = [low, low + 9, low + 1, low + 5]
  var block = List.filled(2, [i32(77); block_frames])
  sensor.load_block(readings, edit block)
  expect block[0][..3] == [-5, -4, 0] and block[1][..3] == [4, 0, 0]

  var restored = [i32(0); 4]
  sensor.store_block(block, edit restored)
  expect restored == readings
}
