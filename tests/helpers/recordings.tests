// Generates recordings and models.

import random { Rng }

import ../../codec/model { Model, Rotation }
import ../../codec/sensor { Sensor }

// A recording like a glove's, on either side of what fits in 16 bits.
pub data Session {
  channels: Int where 1 <= it <= 26,
  frames: Int where 0 <= it <= 600,
  bits: Int where 0 <= it <= 15,
  low: i16,
  seed: u32,
}

// Each joint sweeps at its own speed, with its own share of a common motion, noise and leaps.
pub fn Session.record(self, edit rng: Rng) -> (Model, List<i32>) {
  sensor = Sensor(@channels, @low, i32(Int(@low) + (1 << @bits) - 1))
  var readings = List.filled(@frames * @channels, i32(0))
  speed = 1 << rng.below(@bits / 2 + 1)
  common = List.filled_by(@frames, _ => rng.between(-speed, speed))
  for channel in 0..@channels {
    var position = rng.between(sensor.low, sensor.high), velocity = 0
    (share, noise) = (rng.between(-3, 3), (1 << rng.below(rng.below(@bits + 1) + 1)) - 1)
    leaps = if rng.chance(0.2) { 0.02 } else { 0.0 }
    for frame in 0..@frames {
      if rng.chance(0.02) { velocity = rng.between(-speed, speed) * rng.below(4) }
      if rng.chance(leaps) {
        position = if rng.chance(0.5) { sensor.low } else { sensor.high }
      }

      position = (position + velocity + share * common[frame]).clamp(sensor.low, sensor.high)
      reading = (position + rng.between(-noise, noise)).clamp(sensor.low, sensor.high)
      readings[frame * @channels + channel] = i32(reading)
    }
  }

  (random_model(sensor, rng.below(3 * @channels), edit rng), readings)
}

pub type FewChannels = Int where 1 <= it <= 5
pub type FewFrames = Int where 0 <= it <= 200
pub type RangeBits = Int where 0 <= it <= 20
pub type Motion = still | wandering | noise | slamming
pub type Placement = lowest | around_zero | highest

// A short recording of a few joints, whose range may be the widest, and at an end of 32 bits.
pub data EdgeCase {
  channels: FewChannels,
  frames: FewFrames,
  bits: RangeBits,
  placement: Placement,
  motion: Motion,
  seed: u32,
}

pub fn EdgeCase.record(self, rotations: Int, edit rng: Rng) -> (Model, List<i32>) {
  span = i32((1 << @bits) - 1)
  low = match @placement {
    :lowest => i32.min_value()
    :around_zero => -span / 2
    :highest => i32.max_value() - span
  }

  model = random_model(Sensor(@channels, low, low + span), rotations, edit rng)
  readings = @motion.record(model.sensor, @frames, edit rng)
  (model, readings)
}

pub fn Motion.record(self, sensor: Sensor, frames: Int, edit rng: Rng) -> List<i32> {
  var position = rng.between(sensor.low, sensor.high)
  List.filled_by(frames * sensor.channels, _ => {
    position = match self {
      :still => position
      :wandering => (position + rng.between(-40, 40)).clamp(sensor.low, sensor.high)
      :noise => rng.between(sensor.low, sensor.high)
      :slamming => if rng.chance(0.5) { sensor.low } else { sensor.high }
    }

    i32(position)
  })
}

pub fn random_model(sensor: Sensor, count: Int, edit rng: Rng) -> Model {
  if sensor.channels == 1 { return Model.untrained(sensor) }
  rotations = List.filled_by(count, _ => {
    second = rng.between(1, sensor.channels - 1)
    Rotation {
      first: u8(rng.below(second)),
      second: u8(second),
      angle: i32(rng.between(-106, 106)),
    }
  })

  Model.from_rotations(sensor, rotations) else panic("the test asked for too many rotations")
}

pub fn with_mark(model: Model, mark: i32) -> Model {
  Sensor { channels, low, high, .. } = model.sensor
  Model.from_rotations(Sensor(channels, low, high, mark), model.rotations)
    else panic("a mark takes no room")
}
