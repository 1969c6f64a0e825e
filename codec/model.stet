// A model is a sequence of rotations between pairs of a sensor's channels.

part model_bounds

import ./energy { rotation_adds_little }
import ./headroom { energy_limit, has_room, max_rotations }
import ./lifting { Angle, exact_rotation }
import ./rows { Row, block_frames, frame_of, is_bounded }
import ./sensor { Sensor, is_centered }

pub data Rotation { first: u8, second: u8, angle: Angle } where first < second

internal spec fn Rotation.turns(self, channel: Int) -> Bool {
  channel == @first or channel == @second
}

pub type Model { pub readonly sensor: Sensor, pub readonly rotations: List<Rotation> }
  where rotations.all(rotation => rotation.second < sensor.channels)
  claim has_room(@sensor, @rotations.size)

// A model with no rotations, which codes each channel by itself.
pub fn Model.untrained(sensor: Sensor) -> Model { Model { sensor, rotations: [] } }

// Returns none if a rotation names a channel that the sensor lacks, or if there are so many
// rotations that a value might overflow.
pub fn Model.from_rotations(sensor: Sensor, take rotations: List<Rotation>) -> Model? {
  claim (result is not none)
    == (has_room(sensor, rotations.size)
      and every rotation in rotations { rotation.second < sensor.channels })
  claim if result is some(model) { model.sensor == sensor and model.rotations == rotations }

  if rotations.size > max_rotations(sensor, enough: rotations.size) { return none }
  if not rotations.all(rotation => rotation.second < sensor.channels) { return none }
  Model { sensor, rotations }
}

// Turns a block of joints into a block of separate motions.
pub simd fn separate(model: Model, edit block: [Row]) {
  require block.size == model.sensor.channels

  // With readings in range, nothing overflows: each value is the one that unlimited integers give.
  claim every frame in 0..block_frames {
    if is_centered(model.sensor, frame_of(old block, frame)) {
      frame_of(block, frame) == separated(frame_of(old block, frame), model.rotations)
    }
  }

  for done, rotation in model.rotations {
    spec before = block
    block.edit_two(rotation.first, rotation.second, (first, second) => {
      lifting.rotate_rows(edit first, edit second, rotation.angle)
    })

    prove every frame in 0..block_frames {
      if is_centered(model.sensor, frame_of(old block, frame)) {
        frame_of(block, frame) == separated(frame_of(old block, frame), model.rotations[..done + 1])
      }
    } by {
      step_is_exact(model, frame_of(old block, frame), done, before, block, frame)
    }
  }
}

// Undoes `separate`.
pub simd fn combine(model: Model, edit block: [Row]) {
  require block.size == model.sensor.channels

  // The motions of any joints in range give those joints back, and no other values do.
  claim every frame in 0..block_frames {
    every joints: List<Int> {
      if is_centered(model.sensor, joints) {
        (frame_of(block, frame) == joints)
          == (frame_of(old block, frame) == separated(joints, model.rotations))
      }
    }
  }

  for left, rotation in reverse model.rotations {
    invariant every frame in 0..block_frames {
      every joints: List<Int> {
        if is_centered(model.sensor, joints) {
          (frame_of(block, frame) == separated(joints, model.rotations[..left]))
            == (frame_of(old block, frame) == separated(joints, model.rotations))
        }
      }
    }

    spec after = block
    block.edit_two(rotation.first, rotation.second, (first, second) => {
      lifting.unrotate_rows(edit first, edit second, rotation.angle)
    })

    prove every frame in 0..block_frames {
      every joints: List<Int> {
        if is_centered(model.sensor, joints) {
          (frame_of(block, frame) == separated(joints, model.rotations[..left]))
            == (frame_of(after, frame) == separated(joints, model.rotations[..left + 1]))
        }
      }
    } by {
      step_is_exact(model, joints, left, block, after, frame)
    }
  }
}

// A frame's values after some rotations, worked out with unlimited integers.
pub spec fn separated(joints: [Int], rotations: [Rotation]) -> [Int] {
  claim result.size == joints.size

  last = rotations.last() else return joints
  turned(separated(joints, rotations[..rotations.size - 1]), last)
}

pub spec fn turned(values: [Int], rotation: Rotation) -> [Int] {
  if rotation.second >= values.size { return values }
  pair = exact_rotation(values[rotation.first], values[rotation.second], rotation.angle)
  values.with_item_at(rotation.first, pair.0).with_item_at(rotation.second, pair.1)
}
