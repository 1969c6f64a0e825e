// A recording is worked on in short blocks of frames. A block has one row for each channel, so that
// a loop over time becomes vector instructions, and the whole block stays in the fastest cache.

pub const block_frames = 64

// The frames before a row that its predictors start from.
pub const history = 16

// One channel's values in one block.
pub type Row = [i32; block_frames]

// How many of a row's values are in use. Only a recording's last block can be short.
pub type FrameCount = Int where 1 <= it <= block_frames

// No value in a row is further from 0 than this, before or after any rotation.
pub const max_magnitude = 1 << 23

pub spec fn is_bounded(value: Int) -> Bool { -max_magnitude <= value <= max_magnitude }

// Each channel's value in one frame of a block.
pub spec fn frame_of(block: [Row], frame: Int) -> [Int] {
  opaque

  require 0 <= frame < block_frames

  claim result.size == block.size
  claim every channel in 0..block.size { result[channel] == block[channel][frame] }

  block.map(row => Int(row[frame]))
}

// The same values, as unlimited integers.
pub spec fn numbers(values: [i32]) -> [Int] {
  opaque

  claim result.size == values.size
  claim every at in 0..values.size { result[at] == values[at] }

  values.map(value => Int(value))
}
