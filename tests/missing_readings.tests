// A missing reading returns as the mark, in just its own place.

import handmotion { Model, Sensor, TooLarge, decode, encode, train }
import random

import ../codec/headroom
import ./helpers/recordings { EdgeCase, random_model, with_mark }
import ./helpers/round_trip { expect_round_trip }
import ./helpers/samples { gappy_frames, one_value_recording, one_value_sensor }

test "every reading returns exactly, whatever the gaps" (edge: EdgeCase, rotations: u8) {
  var rng = random.new(edge.seed)
  (plain, whole) = edge.record(rotations, edit rng)
  mark = if edge.placement is :lowest { i32.max_value() } else { i32.min_value() }
  var readings = copy whole

  // Each channel drops out and comes back at random, so gaps have any length.
  (drop, stay) = (rng.float().powi(3), rng.float().sqrt())
  for at in 0..readings.size {
    was_missing = readings.get(at - edge.channels) == mark
    if rng.chance(if was_missing { stay } else { drop }) { readings[at] = mark }
  }

  expect_round_trip(with_mark(plain, mark), readings)
}

test "missing readings return as the mark, and count toward the limit" {
  model = train(Sensor(3, 0, 4095, mark: -1), gappy_frames)
  encoded = encode(model, gappy_frames)
  expect_round_trip(model, gappy_frames)
  expect decode(encoded).model.sensor.mark == -1
  expect decode(encoded, 12).readings == gappy_frames
  expect decode(encoded, 11) fails TooLarge { readings: 12, limit: 11 }
  expect_round_trip(Model.untrained(Sensor(1, 1, 4095, mark: 0)), [0, 1, 0, 4095])
}

test "every reading may be missing" {
  readings = List.filled(24 * 1000, i32(-1))
  model = train(Sensor(24, 0, 4095, mark: -1), readings)
  expect_round_trip(model, readings)
  expect_round_trip(model, readings[..24])
  expect decode(encode(model, []), 0).model.sensor.mark == -1
}

test "a sensor with only one value returns it, and its gaps" {
  model = Model.untrained(one_value_sensor)
  expect encode(model, [7, 8, 7]) == one_value_recording() and one_value_recording().size == 28
  expect_round_trip(model, [7, 8, 7])
}

test "the furthest mark takes no room from the range or the rotations" {
  var rng = random.new(1)
  (low, high, mark) = (i32.min_value(), i32(-2_146_435_073), i32.max_value())
  room = headroom.max_rotations(Sensor(24, low, high))
  model = random_model(Sensor(24, low, high, mark), room, edit rng)
  expect Model.from_rotations(model.sensor, model.rotations + [model.rotations[0]]) is none
  expect_round_trip(model, List.filled_by(24 * 200, at => [low, mark, high, mark][at / 24 % 4]))
}
