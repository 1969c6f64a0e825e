import cursor
import random { Rng }

import ../../demo/glove { Hand }
import ../../tests/recordings { Session }
import ../format
import ../training

data Parts { model: Model, frames: Size, first_values: List<i32>, blocks: List<u8> }

fn encoded_parts(model: Model, readings: [i32]) -> Parts {
  encoded = format.encode(model, readings)
  var input = cursor.new(encoded[15 + 3 * model.rotations.size..encoded.size - 4])
  frames = input.varint_size()
  first_values = List.filled_by(model.sensor.channels, _ => i32(input.zigzag_varint()))
  Parts { model, frames, first_values, blocks: input.rest }
}

fn Parts.in_16_bits(self) -> List<i32>? { decode(@blocks, @model, @first_values, @frames) }

fn Parts.in_32_bits(self) -> List<i32>? {
  format.read_blocks(@blocks, @model, @first_values, @frames) catch _ { return none }
}

test "any readings that it returns are those that 32 bits give, even from a forgery" (
  session: Session,
) {
  var rng = random.new(session.seed)
  (model, readings) = session.record(edit rng)
  if readings.is_empty() { return }

  var parts = encoded_parts(model, readings)
  for _ in 0..4 {
    if parts.in_16_bits() is some(decoded) { expect parts.in_32_bits() == decoded }
    parts.blocks[rng.below(parts.blocks.size)] ^= u8(1) << rng.below(8)
  }
}

test "a hand's grasps are decoded without the 32-bit code" {
  var hand = Hand(3, independence: 40.0)
  rate = each(25, 100)
  model = training.train(Sensor(glove.joints, 0, glove.highest_reading), hand.record(3, rate))
  readings = hand.record(600 / rate, rate)[..each(1, 256, 300, 577) * glove.joints].list()
  expect encoded_parts(model, readings).in_16_bits() == readings
}

test "a value that's in range only once it has wrapped is refused" {
  var parts = encoded_parts(Model.untrained(Sensor(1, 0, 100)), [50])
  parts.first_values[0] = 65_536
  expect parts.in_16_bits() is none and parts.in_32_bits() is none

  // The only row has 17 low bits, and the code 2^17.
  parts.first_values[0] = 0
  parts.blocks = concat([[17], List.filled(17, u8(0)), [0b10]])
  expect parts.in_16_bits() is none and parts.in_32_bits() is none
}

test "a reading just outside the range is refused, in any channel" {
  channels = each(1, 8, 11)
  for channel in 0..channels {
    var parts =
      encoded_parts(Model.untrained(Sensor(channels, 0, 9)), List.filled(channels, i32(5)))
    for value in [-6, -5, 4, 5] {
      parts.first_values[channel] = i32(value)
      expect (parts.in_16_bits() is none) == (value == -6 or value == 5)
    }
  }
}
