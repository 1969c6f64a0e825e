// Applies a model's rotations in 16 bits, for the models that are sure not to overflow them.

import ../lifting { Angle, max_angle, sine_of }
import ../model { Model, Rotation }
import ../rows { block_frames }
import ../sensor { Sensor, max_channels }
import ./vectors { Vector, lanes, max_magnitude, zeros }

// Blocks are rotated several at a time, since each rotation has to wait for the one before it.
pub const strip_blocks = 4
pub const strip_frames = strip_blocks * block_frames

// One channel's values in those blocks.
pub type Strip = [Vector; 2 * strip_blocks]
pub type StripFrames = Int where 1 <= it <= strip_frames
pub type BlockCount = Int where 0 <= it <= strip_blocks

pub const empty_strip: Strip = [zeros; 2 * strip_blocks]

// Whether any readings from the sensor stay within `max_magnitude`, all through these rotations
// and any `more` after them.
//
// This limits a frame's energy as headroom.stet does, but more tightly. A rotation only adds to the
// energy of its own pair, so a whole layer of rotations that share no channel adds the fraction
// once.
pub fn fit_16_bits(sensor: Sensor, rotations: [Rotation], more: u8 = 0) -> Bool {
  var layers = [0; max_channels + 1], depth = 0
  for rotation in rotations {
    layer = max(layers[rotation.first], layers[rotation.second]) + 1
    layers[rotation.first] = layer
    layers[rotation.second] = layer
    depth = max(depth, layer)
  }

  limit = max_magnitude * max_magnitude
  var energy =
    sensor.channels * (sensor.radius() * sensor.radius()) + 4096 * (rotations.size + more)
  depth += more
  while depth > 0 and energy <= limit {
    energy += energy / 128 + 1
    depth -= 1
  }

  energy <= limit
}

// Turns the first few blocks of each channel's strip from joints into separate motions.
pub simd fn separate(model: Model, edit strips: [Strip], blocks: BlockCount) {
  require strips.size >= model.sensor.channels

  for rotation in model.rotations {
    turn = turn_of(rotation.angle)
    strips.edit_two(rotation.first, rotation.second, (first, second) => {
      for block in 0..blocks {
        for half in 0..2 {
          rotate(edit first[2 * block + half], edit second[2 * block + half], turn)
        }
      }
    })
  }
}

// Undoes `separate`.
pub simd fn combine(model: Model, edit strips: [Strip], blocks: BlockCount) {
  require strips.size >= model.sensor.channels

  for rotation in reverse model.rotations {
    turn = turn_of(rotation.angle)
    strips.edit_two(rotation.first, rotation.second, (first, second) => {
      for block in 0..blocks {
        for half in 0..2 {
          unrotate(edit first[2 * block + half], edit second[2 * block + half], turn)
        }
      }
    })
  }
}

// An angle's two factors, in the 32,768ths that a processor's rounding multiply takes.
pub data Turn { tangent: i16, sine: i16 }

pub fn turn_of(angle: Angle) -> Turn { turns[angle + max_angle] }

const turns = list_turns()

fn list_turns() -> [Turn; 2 * max_angle + 1] {
  var list = [Turn { tangent: 0, sine: 0 }; 2 * max_angle + 1]
  for angle in -max_angle..=max_angle {
    list[angle + max_angle] = Turn {
      tangent: i16(128 * angle),
      sine: i16(128 * sine_of(i32(angle))),
    }
  }

  list
}

inline fn scale(value: i16, factor: i16) -> i16 {
  i16.wrap((i32(value) * i32(factor) + 16_384) >> 15)
}

// As in lifting.stet, these wrap so that a forged recording can't cause a panic.
inline fn rotated(first: i16, second: i16, turn: Turn) -> (i16, i16) {
  sheared = first +% scale(second, turn.tangent)
  new_second = second -% scale(sheared, turn.sine)
  (sheared +% scale(new_second, turn.tangent), new_second)
}

inline fn unrotated(first: i16, second: i16, turn: Turn) -> (i16, i16) {
  sheared = first -% scale(second, turn.tangent)
  old_second = second +% scale(sheared, turn.sine)
  (sheared -% scale(old_second, turn.tangent), old_second)
}

pub inline fn rotate(edit first: Vector, edit second: Vector, turn: Turn) {
  for lane in 0..lanes {
    (first[lane], second[lane]) = rotated(first[lane], second[lane], turn)
  }
}

inline fn unrotate(edit first: Vector, edit second: Vector, turn: Turn) {
  for lane in 0..lanes {
    (first[lane], second[lane]) = unrotated(first[lane], second[lane], turn)
  }
}

pub proof fn rotation_is_reversible(first: i16, second: i16, turn: Turn) {
  spec pair = rotated(first, second, turn)
  claim unrotated(pair.0, pair.1, turn) == (first, second)
}
