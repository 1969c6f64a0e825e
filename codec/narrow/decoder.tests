import cursor
import random { Rng }

import ../../demo/glove { Hand }
import ../../tests/helpers/recordings { Session, random_model }
import ../format
import ../training
import ../wide/decoder as wide

data Encoded { model: Model, frames: Size, first_values: List<i32>, blocks: List<u8> }

fn encode(model: Model, readings: [i32]) -> Encoded {
  encoded = format.encode(model, readings)
  var input = cursor.new(encoded[15 + 3 * model.rotations.size..encoded.size - 4])
  frames = input.varint_size()
  first_values = List.filled_by(model.sensor.channels, _ => i32(input.zigzag_varint()))
  Encoded { model, frames, first_values, blocks: input.rest }
}

fn Encoded.in_16_bits(self) -> List<i32>? { decode(@blocks, @model, @first_values, @frames) }

fn Encoded.in_parts(self, parts: PartCount) -> List<i32>? {
  var readings = List.filled(@frames * @first_values.size, i32(0))
  spec blocks = Blocks { input: @blocks, first_values: numbers(@first_values), frames: @frames }
  reader = Reader(@first_values, proof_only(BlockPlace { blocks, model: @model, block: 0 }))
  end = Parts.decode(@blocks, @model, reader, @frames, parts, edit readings)
  if end == @blocks.size { readings } else { none }
}

fn Encoded.in_32_bits(self) -> List<i32>? {
  wide.decode(@blocks, @model, @first_values, @frames) catch _ { return none }
}

test "any readings that it returns are those that 32 bits give, even from a forgery" (
  session: Session,
) {
  var rng = random.new(session.seed)
  (model, readings) = session.record(edit rng)
  if readings.is_empty() { return }

  var encoded = encode(model, readings)
  for _ in 0..4 {
    if encoded.in_16_bits() is some(decoded) { expect encoded.in_32_bits() == decoded }
    encoded.blocks[rng.below(encoded.blocks.size)] ^= u8(1) << rng.below(8)
  }
}

test "a hand's grasps are decoded without the 32-bit code" {
  var hand = Hand(3, independence: 40.0)
  rate = each(25, 100)
  model = training.train(glove.sensor, hand.record(3, rate))
  readings = hand.record(600 / rate, rate)[..each(1, 256, 300, 577) * glove.joints].list()
  expect encode(model, readings).in_16_bits() == readings
}

test "a recording is decoded alike in any number of parts, and damage to any of them is noticed" (
  parts: PartCount,
  seed: u32,
) {
  var rng = random.new(seed)
  (channels, frames) = (rng.between(1, 10), rng.between(1, 5 * strip_frames))
  readings = List.filled_by(frames * channels, at => i32(at / channels + rng.below(9)))
  var encoded = encode(random_model(Sensor(channels, 0, 2000), 5, edit rng), readings)
  expect encoded.in_parts(parts) == readings

  encoded.blocks[rng.below(encoded.blocks.size)] ^= u8(1) << rng.below(8)
  expect encoded.in_parts(parts) == encoded.in_16_bits()
}

test "a value that's in range only once it has wrapped is refused" {
  var encoded = encode(Model.untrained(Sensor(1, 0, 100)), [50])
  encoded.first_values[0] = 65_536
  expect encoded.in_16_bits() is none and encoded.in_32_bits() is none

  // The only row has 17 low bits, and the code 2^17.
  encoded.first_values[0] = 0
  encoded.blocks = concat([[17], List.filled(17, u8(0)), [0b10]])
  expect encoded.in_16_bits() is none and encoded.in_32_bits() is none
}

test "a reading just outside the range is refused, in any channel" {
  channels = each(1, 8, 11)
  for channel in 0..channels {
    var encoded = encode(Model.untrained(Sensor(channels, 0, 9)), List.filled(channels, i32(5)))
    for value in [-6, -5, 4, 5] {
      encoded.first_values[channel] = i32(value)
      expect (encoded.in_16_bits() is none) == (value == -6 or value == 5)
    }
  }
}

test "a recording is decoded in the most parts" {
  readings = List.filled_by(max_parts * strip_frames + 70, at => i32(at / 3 + at * at % 7))
  expect encode(Model.untrained(Sensor(1, 0, 4095)), readings).in_parts(max_parts) == readings
}
