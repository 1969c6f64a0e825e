import ../tests/helpers/gathering { gathering }
import ./rows { block_frames, max_magnitude }

type RotationOfFour = Rotation where it.second < 4

test "combining undoes separating" (rotations: List<RotationOfFour>, original: [Row; 4]) {
  model = Model.from_rotations(Sensor(4, 0, 4095), rotations) else panic("the model is valid")
  var block = copy original
  separate(model, edit block)
  combine(model, edit block)
  expect block == original
}

test "a model can't name a missing channel, or have more rotations than there is room for" {
  sensor = Sensor(24, 0, 1_048_575)
  rotation = Rotation { first: 0, second: 23, angle: 50 }
  room = max_rotations(sensor)
  expect room >= 24 * 23 / 2  // That many can turn 24 channels in any direction.
  expect Model.from_rotations(sensor, List.filled(room, rotation)) is not none
  expect Model.from_rotations(sensor, List.filled(room + 1, rotation)) is none
  expect Model.from_rotations(sensor, [Rotation { ..rotation, second: 24 }]) is none
}

test "a range of 20 bits has room for 178 rotations of 64 joints, and 89 of 128" {
  (joints, room) = each((64, 178), (128, 89))
  (sensor, rotation) = (Sensor(joints, 0, 1_048_575), Rotation { first: 0, second: 1, angle: 50 })
  expect Model.from_rotations(sensor, List.filled(room, rotation)) is not none
  expect Model.from_rotations(sensor, List.filled(room + 1, rotation)) is none
}

test "128 joints at the limit of a wide range can be gathered into one channel" {
  model = Model.from_rotations(Sensor(128, 0, 800_000), gathering(128)) else panic("there is room")
  var block = List.filled(128, [i32(400_000); block_frames])
  separate(model, edit block)
  expect 4_500_000 <= block[0][0] <= max_magnitude  // That is about the square root of 128 times.
  combine(model, edit block)
  expect block.all(row => row.all(value => value == 400_000))
}

test "the room for rotations is as documented, and its count always fits the format's two bytes" {
  expect max_rotations(Sensor(24, 0, 4095)) > 1600
  expect max_rotations(Sensor(24, 0, 1_048_575)) > 300
  expect max_rotations(Sensor(255, 0, 1_048_575)) == 0
  expect max_rotations(Sensor(24, 0, 4095), enough: 70) == 70
  expect max_rotations(Sensor(255, 0, 1_048_575), enough: 70) == 0
  expect max_rotations(Sensor(2, 0, 0)) <= 65_535  // No sensor starts with less energy.
}
