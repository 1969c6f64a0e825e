// Trains on, encodes and decodes recordings that leap as far as each width allows, for
// test/no_wrapping.sh. They have any number of joints and frames, so most leave some lanes empty.
// Some are tried again with gaps, and a mark that's far from their range.

import handmotion { Model, Rotation, Sensor }
import random { Rng }

import ../helpers/gathering { gathering }

fn main() {
  rounds = Env.args()[0].to_int() else panic("pass the number of rounds")
  var rng = random.new(1)

  // The first is the widest range that 16 joints can be gathered from in 16 bits, and the last is
  // the widest of all.
  for limit in [4032, 3700, 524_287] {
    for _ in 0..rounds {
      for frames in [2000, 2048] { run_through(16, limit, frames, edit rng) }
    }
  }

  for _ in 0..60 * rounds {
    joints = rng.between(1, 1 << rng.between(1, 5))

    // With this limit, the joints would just fill 16 bits when they're gathered.
    brim = (16_383 * 16_383 / joints).isqrt()
    limit = if rng.chance(0.8) {
      brim * rng.between(85, 100) / 100
    } else {
      524_287 >> rng.below(20)
    }

    run_through(joints, limit, rng.below(1 << rng.between(7, 12)), edit rng)
  }
}

fn run_through(joints: Int, limit: Int, frames: Int, edit rng: Rng) {
  sensor = Sensor(joints, i32(-limit), i32(limit))
  readings = record(joints, limit, frames, edit rng)
  return_from(sensor, readings, edit rng)
  if rng.chance(0.25) {
    (mark, chance) = (if rng.chance(0.5) { i32.min_value() } else { i32.max_value() }, rng.float())
    gappy = readings.map(reading => if rng.chance(chance) { mark } else { reading })
    return_from(Sensor(joints, sensor.low, sensor.high, mark), gappy, edit rng)
  }
}

fn return_from(sensor: Sensor, readings: [i32], edit rng: Rng) {
  for model in [
    Model.from_rotations(sensor, gathering(sensor.channels)) else panic("there is room"),
    scrambling(sensor, edit rng),
    handmotion.train(sensor, readings),
  ] {
    decoded = handmotion.decode(handmotion.encode(model, readings))
    if decoded.readings != readings { panic("the readings changed") }
  }
}

// Turns each joint with an earlier one, by any angle.
fn scrambling(sensor: Sensor, edit rng: Rng) -> Model {
  var rotations = List<Rotation>()
  for second in 1..sensor.channels {
    angle = i32(rng.between(-106, 106))
    rotations.push(Rotation { first: u8(rng.below(second)), second: u8(second), angle })
  }

  Model.from_rotations(sensor, rotations) else panic("there is room")
}

// Joints that sweep, shake and leap together or against each other, and often rest at a limit.
fn record(joints: Int, limit: Int, frames: Int, edit rng: Rng) -> List<i32> {
  (leap, chance) = ((4 * limit) >> rng.below(5), 1.0 / F64(1 << rng.below(8)))
  (speed, shake, noise) = (limit >> rng.between(3, 12), limit >> rng.below(20), 1 << rng.below(6))
  is_mixed = rng.chance(0.5)
  signs = List.filled_by(joints, _ => if is_mixed and rng.chance(0.5) { -1 } else { 1 })
  var readings = List<i32>(), position = limit, velocity = 0
  for frame in 0..frames {
    if rng.chance(0.02) { velocity = rng.between(-speed, speed) }
    if rng.chance(chance) { position += rng.between(-leap, leap) }
    position = (position + velocity).clamp(-limit, limit)
    for sign in signs {
      reading = sign * (position + frame % 2 * shake) + rng.below(noise)
      readings.push(i32(reading.clamp(-limit, limit)))
    }
  }

  readings
}
