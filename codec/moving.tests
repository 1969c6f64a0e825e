fn carried_over(origin: Sensor, target: Sensor, take readings: List<i32>) -> List<i32> {
  carry_over(origin, target, edit readings)
  readings
}

test "a missing reading gets the new mark, and the others keep their numbers" {
  origin = Sensor(2, 0, 9, mark: -1)
  expect carried_over(origin, Sensor(2, -5, 20, mark: 99), [0, -1, -1, 9]) == [0, 99, 99, 9]
  expect carried_over(origin, Sensor(2, 3, 4, mark: -1), [3, -1, -1, 4]) == [3, -1, -1, 4]
  expect carried_over(origin, Sensor(2, 3, 4), [3, 4]) == [3, 4]
}

test "a real reading that equals the new mark is refused, so it can't go missing" {
  origin = Sensor(2, 0, 4095, mark: each(none, -1))
  expect carried_over(origin, Sensor(2, 1, 4095, mark: 0), [5, 6, 7, 0]) fails :out_of_range(1, 1)
}

test "an old mark that's in the new range never becomes a real reading" {
  origin = Sensor(2, 1, 4095, mark: 0)
  expect carried_over(origin, Sensor(2, 0, 4095), [5, 6, 0, 7]) fails MissingReading {
    frame: 1,
    channel: 0,
  }

  expect carried_over(origin, Sensor(2, 0, 4095, mark: -1), [5, 6, 0, 7]) == [5, 6, -1, 7]
}

test "the first reading that doesn't fit is named, whatever is wrong with the later ones" {
  origin = Sensor(2, 0, 9, mark: -1)
  (marked, plain) = (Sensor(2, 1, 8, mark: 0), Sensor(2, -1, 8))
  expect carried_over(origin, marked, [-1, 9, 0, 5]) fails :out_of_range(0, 1)
  expect carried_over(origin, marked, [-1, 0, 9, 5]) fails :out_of_range(0, 1)
  expect carried_over(origin, plain, [5, 9, -1, 5]) fails :out_of_range(0, 1)
  expect carried_over(origin, plain, [5, -1, 9, 5]) fails MissingReading { frame: 0, channel: 1 }
}

test "another number of channels is refused, with both numbers" {
  refusal = DifferentChannels { recording: 3, model: 2 }
  expect carried_over(Sensor(3, 0, 9), Sensor(2, 0, 9), []) fails DifferentChannels(found)
    and found == refusal
  expect "{refusal}" == "the recording's count of channels is 3, and the new model's is 2"
}
