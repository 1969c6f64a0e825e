import random

import ../../demo/glove { Hand }
import ../../tests/helpers/recordings { Session }
import ../training
import ../wide/encoder as wide
import ./rotations { fit_16_bits }

fn expect_same_bytes(model: Model, readings: [i32]) {
  var expected = List<u8>()
  wide.encode(model, readings, edit expected)
  for part_size in [part_readings, 1] {
    var output = List<u8>()
    encode(model, readings, edit output, part_size)
    expect output == expected
  }
}

test "the bytes are those of 32 bits, in one part or many" (session: Session) {
  var rng = random.new(session.seed)
  (model, readings) = session.record(edit rng)
  if fit_16_bits(model.sensor, model.rotations) { expect_same_bytes(model, readings) }
}

test "a hand's bytes are those of 32 bits" {
  var hand = Hand(5, independence: 40.0)
  rate = each(25, 100)
  model = training.train(glove.sensor, hand.record(3, rate))
  expect fit_16_bits(model.sensor, model.rotations)
  expect_same_bytes(model, hand.record(900 / rate, rate))
}

test "the bytes are the same over several batches of parts" {
  model = Model.untrained(Sensor(2, 0, 4095))
  frames = batch_parts * strip_frames + each(0, 1, 300)
  expect_same_bytes(model, List.filled_by(2 * frames, at => i32(at / 3 + at * at % 11)))
}
