import random

import ../../demo/glove { Hand }
import ../../tests/recordings { Session }
import ../format
import ../training
import ./rotations { fit_16_bits }

fn expect_same_bytes(model: Model, readings: [i32]) {
  var expected = List<u8>()
  format.write_blocks(model, readings, edit expected)
  expect encode(model, readings).flatten() == expected
  expect encode(model, readings, part_size: 1).flatten() == expected
}

test "the bytes are those of 32 bits, in one part or many" (session: Session) {
  var rng = random.new(session.seed)
  (model, readings) = session.record(edit rng)
  if fit_16_bits(model.sensor, model.rotations) { expect_same_bytes(model, readings) }
}

test "a hand's bytes are those of 32 bits" {
  var hand = Hand(5, independence: 40.0)
  rate = each(25, 100)
  model = training.train(Sensor(glove.joints, 0, glove.highest_reading), hand.record(3, rate))
  expect fit_16_bits(model.sensor, model.rotations)
  expect_same_bytes(model, hand.record(900 / rate, rate))
}
