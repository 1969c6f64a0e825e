// A model is a sequence of rotations between pairs of a sensor's channels.

part model_bounds

import ./energy { rotation_adds_little }
import ./headroom { energy_limit, has_room, max_energy, max_rotations }
import ./lifting { Angle, exact_rotation, product_is_within }
import ./rows { Row, block_frames, is_bounded, max_magnitude }
import ./sensor { Sensor, is_centered }

pub data Rotation { first: u8, second: u8, angle: Angle } where first < second

pub type Model { pub readonly sensor: Sensor, pub readonly rotations: List<Rotation> }
  where rotations.all(rotation => rotation.second < sensor.channels)
  claim has_room(@sensor, @rotations.size)

// A model with no rotations, which codes each channel by itself.
pub fn Model.untrained(sensor: Sensor) -> Model { Model { sensor, rotations: [] } }

// Returns none if a rotation names a channel that the sensor lacks, or if there are so many
// rotations that a value might overflow.
pub fn Model.from_rotations(sensor: Sensor, take rotations: List<Rotation>) -> Model? {
  if rotations.size > max_rotations(sensor, enough: rotations.size) { return none }
  if not rotations.all(rotation => rotation.second < sensor.channels) { return none }
  Model { sensor, rotations }
}

// Turns a block of joints into a block of separate motions.
pub simd fn separate(model: Model, edit block: [Row]) {
  require block.size == model.sensor.channels

  // With readings in range, nothing overflows: each value is the one that unlimited integers give.
  claim if is_centered(model.sensor, old block) {
    is_exact(block, old block, model, model.rotations.size)
  }

  for done, rotation in model.rotations {
    proof stays_bounded(old block, model, done + 1)
    block.edit_two(rotation.first, rotation.second, (first, second) => {
      lifting.rotate_rows(edit first, edit second, rotation.angle)
    })
  }
}

// Undoes `separate`.
pub simd fn combine(model: Model, edit block: [Row]) {
  require block.size == model.sensor.channels

  for rotation in reverse model.rotations {
    block.edit_two(rotation.first, rotation.second, (first, second) => {
      lifting.unrotate_rows(edit first, edit second, rotation.angle)
    })
  }
}

// Whether a block is exactly the joints after `done` rotations, and is within `max_magnitude`.
pub spec fn is_exact(block: [Row], joints: [Row], model: Model, done: Int) -> Bool {
  every channel in 0..block.size {
    every frame in 0..block_frames {
      block[channel][frame] == exact_value(joints, model, done, channel, frame)
        and is_bounded(block[channel][frame])
    }
  }
}

// One value after a model's first `done` rotations, worked out with unlimited integers.
pub spec fn exact_value(joints: [Row], model: Model, done: Int, channel: Int, frame: Int) -> Int {
  if not (0 <= channel < joints.size and 0 <= frame < block_frames) { return 0 }
  if done <= 0 or done > model.rotations.size { return joints[channel][frame] }
  rotation = model.rotations[done - 1]
  pair = exact_rotation(
    exact_value(joints, model, done - 1, rotation.first, frame),
    exact_value(joints, model, done - 1, rotation.second, frame),
    rotation.angle,
  )

  if channel == rotation.first { return pair.0 }
  if channel == rotation.second { return pair.1 }
  exact_value(joints, model, done - 1, channel, frame)
}
