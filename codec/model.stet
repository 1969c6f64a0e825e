// A model is a sequence of rotations between pairs of a sensor's channels.

import ./headroom { max_rotations }
import ./lifting { Angle }
import ./rows { Row }
import ./sensor { Sensor }

pub data Rotation { first: u8, second: u8, angle: Angle } where first < second

pub type Model { pub readonly sensor: Sensor, pub readonly rotations: List<Rotation> }
  where rotations.all(rotation => rotation.second < sensor.channels)

// A model with no rotations, which codes each channel by itself.
pub fn Model.untrained(sensor: Sensor) -> Model { Model { sensor, rotations: [] } }

// Returns none if a rotation names a channel that the sensor lacks, or if there are so many
// rotations that a value might overflow.
pub fn Model.from_rotations(sensor: Sensor, take rotations: List<Rotation>) -> Model? {
  if rotations.size > max_rotations(sensor) { return none }
  if not rotations.all(rotation => rotation.second < sensor.channels) { return none }
  Model { sensor, rotations }
}

// Turns a block of joints into a block of separate motions.
pub simd fn separate(model: Model, edit block: [Row]) {
  require block.size == model.sensor.channels

  for rotation in model.rotations {
    block.edit_two(rotation.first, rotation.second, (first, second) => {
      lifting.rotate_rows(edit first, edit second, rotation.angle)
    })
  }
}

// Undoes `separate`.
pub simd fn combine(model: Model, edit block: [Row]) {
  require block.size == model.sensor.channels

  for rotation in reverse model.rotations {
    block.edit_two(rotation.first, rotation.second, (first, second) => {
      lifting.unrotate_rows(edit first, edit second, rotation.angle)
    })
  }
}
