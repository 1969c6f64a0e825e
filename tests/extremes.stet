// Trains on, encodes and decodes recordings that leap as far as each width allows, for
// test/no_wrapping.sh.

import handmotion { Model, Rotation, Sensor }
import random { Rng }

const joints = 16
const frames = 2000  // The last block is short.

fn main() {
  var rng = random.new(1)

  // The first is the widest range that can be gathered in 16 bits, and the last is the widest of
  // all.
  for limit in [4032, 3700, 524_287] {
    sensor = Sensor(joints, i32(-limit), i32(limit))
    for _ in 0..200 {
      readings = record(limit, edit rng)
      for model in [gathering(sensor), handmotion.train(sensor, readings)] {
        decoded = handmotion.decode(handmotion.encode(model, readings))
        if decoded.readings != readings { panic("the readings changed") }
      }
    }
  }
}

// Gathers all that the joints share into the first.
fn gathering(sensor: Sensor) -> Model {
  var rotations = List<Rotation>()
  for level in 0..4 {
    for first in 0..joints by 2 << level {
      rotations.push(Rotation { first: u8(first), second: u8(first + (1 << level)), angle: 106 })
    }
  }

  Model.from_rotations(sensor, rotations) else panic("there is room")
}

// Joints that sweep, shake and leap together, and often rest at a limit.
fn record(limit: Int, edit rng: Rng) -> List<i32> {
  (leap, chance) = ((4 * limit) >> rng.below(5), 1.0 / F64(1 << rng.below(8)))
  (speed, shake, noise) = (limit >> rng.between(3, 12), limit >> rng.below(20), 1 << rng.below(6))
  var readings = List<i32>(), position = limit, velocity = 0
  for frame in 0..frames {
    if rng.chance(0.02) { velocity = rng.between(-speed, speed) }
    if rng.chance(chance) { position += rng.between(-leap, leap) }
    position = (position + velocity).clamp(-limit, limit)
    for _ in 0..joints {
      readings.push(i32((position + frame % 2 * shake + rng.below(noise)).clamp(-limit, limit)))
    }
  }

  readings
}
