// README.md's first example, through each call. The other tests of these calls are in tests/.

import ./tests/helpers/recordings { with_mark }
import ./tests/helpers/round_trip { expect_round_trip }
import ./tests/helpers/samples { readme_readings }

test "the README's example has the bytes that it had before marks, and a mark adds few" {
  readings = readme_readings()
  model = train(Sensor(3, 0, 4095), readings)
  encoded = encode(model, readings)
  expect encoded.size == 2459 and encoded.le32(encoded.size - 4) == 0x914b0e46

  marked = with_mark(model, -1)
  expect encode(marked, readings).size == encoded.size + 5
  expect decode(encode(marked, readings)) == Recording { model: marked, readings }
}

test "training finds the same rotations wherever the range lies, and with a mark" {
  readings = readme_readings()
  rotations = train(Sensor(3, 0, 4095), readings).rotations

  lowered = readings.map(reading => reading - 1_000_000)
  shifted = train(Sensor(3, -1_000_000, -995_905), lowered)
  expect shifted.rotations == rotations and encode(shifted, lowered).size == 2459

  marked = train(Sensor(3, 0, 4095, mark: -1), readings)
  expect marked.rotations == rotations and encode(marked, readings).size == 2464
}

test "the README's example returns with gaps" {
  var readings = readme_readings()
  model = with_mark(train(Sensor(3, 0, 4095), readings), -1)
  readings[3 * 60..3 * 70].fill(-1)
  readings[3 * 999 + 2] = -1
  expect readings.count(reading => reading == -1) == 31
  expect_round_trip(model, readings)
}

test "the README's example needs a limit of 3,000, in either width" {
  readings = readme_readings()
  encoded = encode(train(Sensor(3, 0, i32(each(4095, 1_048_575))), readings), readings)
  expect decode(encoded, 3000).readings == readings
  expect decode(encoded, 2999) fails TooLarge { readings: 3000, limit: 2999 }
}

test "the README's example moves to its trained model, and back" {
  (sensor, readings) = (Sensor(3, 0, 4095), readme_readings())
  (untrained, trained) = (Model.untrained(sensor), train(sensor, readings))
  first = encode(untrained, readings)
  moved = move(first, trained)
  expect moved.size == 2459 and moved == encode(trained, readings)
  expect move(moved, untrained) == first
  expect first.size > moved.size
}
