// Every reading returns exactly, from any sensor and through any model.

import handmotion { Model, Rotation, Sensor, decode, encode, train }
import random

import ../codec/headroom
import ../codec/narrow/rotations as narrow { fit_16_bits }
import ../demo/glove { Hand }
import ./helpers/gathering { gathering }
import ./helpers/recordings { EdgeCase, Motion, Session, random_model }
import ./helpers/round_trip { expect_round_trip }

test "every reading returns exactly, whatever the model" (edge: EdgeCase, rotations: u8) {
  var rng = random.new(edge.seed)
  (model, readings) = edge.record(rotations, edit rng)
  expect_round_trip(model, readings)
}

test "every reading returns exactly, from many joints of few bits" (session: Session) {
  var rng = random.new(session.seed)
  (model, readings) = session.record(edit rng)
  expect_round_trip(model, readings)
}

test "a hand's grasps return, with a model that was saved as an empty recording" {
  var hand = Hand(2)
  model = train(glove.sensor, hand.record(5, 100))
  saved = encode(model, [])
  expect decode(saved).model == model
  expect_round_trip(decode(saved).model, hand.record(10, 100))
}

test "the limits of the widest sensor return, through the most rotations, at a block's edges" {
  var rng = random.new(1)
  sensor = Sensor(each(2, 24, 255), 0, 1_048_575)
  model = random_model(sensor, headroom.max_rotations(sensor), edit rng)
  readings = Motion.slamming.record(sensor, each(0, 1, 63, 64, 65, 128), edit rng)
  expect_round_trip(model, readings)
}

test "the most joints return, when their range is narrow" {
  var rng = random.new(1)
  sensor = Sensor(each(100, 255), 0, 1023)
  model = random_model(sensor, 300, edit rng)
  expect_round_trip(model, Motion.wandering.record(sensor, 70, edit rng))
}

test "every joint can jump between the limits at once" {
  sensor = Sensor(each(24, 100), 0, 1_048_575)
  period = each(1, 20)
  readings =
    List.filled_by(70 * sensor.channels, at => i32(at / sensor.channels / period % 2) * sensor.high)
  model = train(sensor, readings)
  expect model.rotations.size >= sensor.channels - 1  // They're all gathered into one channel.
  expect_round_trip(model, readings)
}

test "joints at the limits of the widest range that fits in 16 bits return, and so do the next" {
  // These gather all that 16 joints share into the first, which comes within 2% of its limit.
  rotations = gathering(16)
  limit = i32(each(4032, 4033))
  period = each(1, 20, 63, 64)
  model = Model.from_rotations(Sensor(16, -limit, limit), rotations) else panic("there is room")
  expect fit_16_bits(model.sensor, rotations) == (limit == 4032)
  expect_round_trip(model, List.filled_by(16 * 300, at => if at / 16 / period % 2 == 0 {
    limit
  } else {
    -limit
  }))
}

test "joints that leap between their limits return, through 125 rotations in 16 bits or 126 in 32" {
  count = each(125, 126)
  rotations = List.filled(count, Rotation { first: 0, second: 1, angle: 50 })
  model = Model.from_rotations(Sensor(24, 0, 4095), rotations) else panic("there is room")
  expect fit_16_bits(model.sensor, rotations) == (count == 125)
  expect_round_trip(model, List.filled_by(24 * 300, at => i32(at / 24 % 2 * 4095)))
}

test "a still hand takes one byte for each channel of each block" {
  model = Model.untrained(Sensor(24, 0, 4095))
  short = encode(model, List.filled(24 * 64 * 2, i32(900)))
  expect encode(model, List.filled(24 * 64 * 12, i32(900))).size == short.size + 24 * 10
}
