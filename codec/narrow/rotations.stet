// Applies a model's rotations in 16 bits, for the models that are sure not to overflow them.

part rotation_bounds

import ../energy { rotation_adds_little }
import ../lifting { Angle, exact_rotation, exact_scale, max_angle, product_is_within, sine_of }
import ../model { Model, Rotation, separated, square }
import ../rows { block_frames }
import ../sensor { Sensor, is_centered, max_channels }
import ./vectors { Tile, Vector, is_narrow, lanes, narrow_limit, zeros }

// Blocks are rotated several at a time, since each rotation has to wait for the one before it.
pub const strip_blocks = 4
pub const strip_frames = strip_blocks * block_frames

// One channel's values in those blocks.
pub type Strip = [Vector; 2 * strip_blocks]
pub type StripFrames = Int where 1 <= it <= strip_frames
pub type BlockCount = Int where 0 <= it <= strip_blocks

pub const empty_strip: Strip = [zeros; 2 * strip_blocks]

// Each channel's value in one frame of the strips.
pub spec fn frame_of(strips: [Strip], channels: Int, frame: Int) -> [Int] {
  opaque

  require 0 <= channels <= strips.size, 0 <= frame < strip_frames

  claim result.size == channels
  claim every channel in 0..channels { result[channel] == value_of(strips[channel], frame) }

  strips[..channels].map(strip => Int(value_of(strip, frame)))
}

pub spec fn value_of(strip: Strip, frame: Int) -> i16 {
  require 0 <= frame < strip_frames

  strip[frame / lanes][frame % lanes]
}

// Puts each row of a tile at the same place in its own strip.
pub inline fn store_rows(rows: Tile, index: Int, edit strips: [Strip]) {
  require strips.size == vectors.run, 0 <= index < 2 * strip_blocks

  claim every channel in 0..strips.size {
    every at in 0..2 * strip_blocks {
      strips[channel][at] == if at == index { rows[channel] } else { old strips[channel][at] }
    }
  }

  for channel in 0..vectors.run { strips[channel][index] = rows[channel] }
}

// Whether any readings from the sensor stay within `narrow_limit`, all through these rotations
// and any `more` after them.
//
// This limits a frame's energy as headroom.stet does, but more tightly. A rotation only adds to the
// energy of its own pair, so a whole layer of rotations that share no channel adds the fraction
// once.
pub fn fit_16_bits(sensor: Sensor, rotations: [Rotation], more: u8 = 0) -> Bool {
  claim if result { fits_with_more(sensor, rotations, more) }

  var layers = [0; max_channels + 1], depth = 0
  for done, rotation in rotations {
    invariant depth == depth_of(rotations[..done])
    invariant every channel in 0..max_channels + 1 {
      layers[channel] == layer_of(rotations[..done], channel)
    }

    layer = max(layers[rotation.first], layers[rotation.second]) + 1
    layers[rotation.first] = layer
    layers[rotation.second] = layer
    depth = max(depth, layer)
  }

  limit = narrow_limit * narrow_limit
  var energy =
    sensor.channels * (sensor.radius() * sensor.radius()) + 4096 * (rotations.size + more)
  depth += more
  spec start = energy
  spec all_layers = depth
  while depth > 0 and energy <= limit {
    invariant 0 <= depth <= all_layers and energy == grown(start, all_layers - depth)

    energy += energy / 128 + 1
    depth -= 1
  }

  energy <= limit
}

// Turns the first few blocks of each channel's strip from joints into separate motions.
pub simd fn separate(model: Model, edit strips: [Strip], blocks: BlockCount) {
  require strips.size >= model.sensor.channels
  proved require is_sure_to_fit(model.sensor, model.rotations)

  spec channels = model.sensor.channels

  // With readings in range, nothing overflows: each value is the one that unlimited integers give.
  claim every frame in 0..blocks * block_frames {
    is_separated(model, old strips, strips, frame, model.rotations.size)
  }

  for done, rotation in model.rotations {
    spec before = strips
    turn = turn_of(rotation.angle)
    strips.edit_two(rotation.first, rotation.second, (first, second) => {
      rotate_strips(edit first, edit second, turn, blocks)
    })

    prove every frame in 0..blocks * block_frames {
      is_separated(model, old strips, strips, frame, done + 1)
    } by {
      step_is_exact(model, frame_of(old strips, channels, frame), done, before, strips, frame)
    }
  }
}

// Whether a frame of `motions` is exactly that of `joints` after `done` rotations, if it's in
// range.
pub spec fn is_separated(
  model: Model,
  joints: [Strip],
  motions: [Strip],
  frame: Int,
  done: Int,
) -> Bool {
  require model.sensor.channels <= min(joints.size, motions.size)
  require 0 <= frame < strip_frames, 0 <= done <= model.rotations.size

  values = frame_of(joints, model.sensor.channels, frame)
  if is_centered(model.sensor, values) {
    frame_of(motions, model.sensor.channels, frame) == separated(values, model.rotations[..done])
  }
}

// Undoes `separate`.
pub simd fn combine(model: Model, edit strips: [Strip], blocks: BlockCount) {
  require strips.size >= model.sensor.channels
  proved require is_sure_to_fit(model.sensor, model.rotations)

  spec channels = model.sensor.channels

  // The motions of any joints in range give those joints back, and no other values do.
  claim every frame in 0..blocks * block_frames {
    every joints: List<Int> {
      if is_centered(model.sensor, joints) {
        (frame_of(strips, channels, frame) == joints)
          == (frame_of(old strips, channels, frame) == separated(joints, model.rotations))
      }
    }
  }

  for left, rotation in reverse model.rotations {
    invariant every frame in 0..blocks * block_frames {
      every joints: List<Int> {
        if is_centered(model.sensor, joints) {
          (frame_of(strips, channels, frame) == separated(joints, model.rotations[..left]))
            == (frame_of(old strips, channels, frame) == separated(joints, model.rotations))
        }
      }
    }

    spec after = strips
    turn = turn_of(rotation.angle)
    strips.edit_two(rotation.first, rotation.second, (first, second) => {
      unrotate_strips(edit first, edit second, turn, blocks)
    })

    prove every frame in 0..blocks * block_frames {
      every joints: List<Int> {
        if is_centered(model.sensor, joints) {
          (frame_of(strips, channels, frame) == separated(joints, model.rotations[..left]))
            == (frame_of(after, channels, frame) == separated(joints, model.rotations[..left + 1]))
        }
      }
    } by {
      step_is_exact(model, joints, left, strips, after, frame)
    }
  }
}

inline fn rotate_strips(edit first: Strip, edit second: Strip, turn: Turn, blocks: BlockCount) {
  claim every at in 0..2 * blocks {
    is_rotated(old first[at], old second[at], turn, first[at], second[at])
  }

  for block in 0..blocks {
    rotate(edit first[2 * block], edit second[2 * block], turn)
    rotate(edit first[2 * block + 1], edit second[2 * block + 1], turn)
  }
}

inline fn unrotate_strips(edit first: Strip, edit second: Strip, turn: Turn, blocks: BlockCount) {
  claim every at in 0..2 * blocks {
    is_rotated(first[at], second[at], turn, old first[at], old second[at])
  }

  for block in 0..blocks {
    unrotate(edit first[2 * block], edit second[2 * block], turn)
    unrotate(edit first[2 * block + 1], edit second[2 * block + 1], turn)
  }
}

// An angle's two factors, in the 32,768ths that a processor's rounding multiply takes.
pub data Turn { tangent: i16, sine: i16 }

pub fn turn_of(angle: Angle) -> Turn {
  claim result.tangent == 128 * angle and result.sine == 128 * sine_of(angle)

  turns[angle + max_angle]
}

const turns = list_turns()

fn list_turns() -> [Turn; 2 * max_angle + 1] {
  var list = [Turn { tangent: 0, sine: 0 }; 2 * max_angle + 1]
  for angle in -max_angle..=max_angle {
    list[angle + max_angle] = Turn {
      tangent: i16(128 * angle),
      sine: i16(128 * sine_of(i32(angle))),
    }
  }

  list
}

inline fn scale(value: i16, factor: i16) -> i16 {
  i16.wrap((i32(value) * i32(factor) + 16_384) >> 15)
}

// As in lifting.stet, these wrap so that a forged recording can't cause a panic.
inline fn rotated(first: i16, second: i16, turn: Turn) -> (i16, i16) {
  sheared = first +% scale(second, turn.tangent)
  new_second = second -% scale(sheared, turn.sine)
  (sheared +% scale(new_second, turn.tangent), new_second)
}

inline fn unrotated(first: i16, second: i16, turn: Turn) -> (i16, i16) {
  sheared = first -% scale(second, turn.tangent)
  old_second = second +% scale(sheared, turn.sine)
  (sheared -% scale(old_second, turn.tangent), old_second)
}

pub inline fn rotate(edit first: Vector, edit second: Vector, turn: Turn) {
  claim is_rotated(old first, old second, turn, first, second)

  for lane in 0..lanes {
    (first[lane], second[lane]) = rotated(first[lane], second[lane], turn)
  }
}

inline fn unrotate(edit first: Vector, edit second: Vector, turn: Turn) {
  claim is_rotated(first, second, turn, old first, old second)

  for lane in 0..lanes {
    (first[lane], second[lane]) = unrotated(first[lane], second[lane], turn)
  }
}

// Whether (x, y) is (a, b) rotated, in every lane.
pub spec fn is_rotated(a: Vector, b: Vector, turn: Turn, x: Vector, y: Vector) -> Bool {
  every lane in 0..lanes { (x[lane], y[lane]) == rotated(a[lane], b[lane], turn) }
}

pub proof fn rotation_is_reversible(first: i16, second: i16, turn: Turn) {
  spec pair = rotated(first, second, turn)
  claim unrotated(pair.0, pair.1, turn) == (first, second)
}
