// Writes a row of 16-bit Rice codes in the layout of rice.stet, with no branch on any one code.

import masks

import ../rice { plane_size }
import ../rows { FrameCount, block_frames }
import ./vectors { Vector, lanes }

pub type LowBits = Int where 0 <= it <= 15

// The bytes that may be written for a row, including some past its end.
pub const row_room = 8 * 16 + 32

// This many planes are written whatever the row needs, and those that it doesn't are written over.
const usual_low_bits = 3

// The codes past `count` must be 0, and the quotients must take at most 256 bits.
pub inline fn write_codes(
  early: Vector,
  late: Vector,
  count: FrameCount,
  low_bits: LowBits,
  edit output: [u8],
) {
  require output.size == row_room

  for index in 0..usual_low_bits {
    output.store_le64(index * plane_size(count), plane(early, late, (low_bits - 1 - index) & 15))
  }

  for index in usual_low_bits..low_bits {
    output.store_le64(index * plane_size(count), plane(early, late, low_bits - 1 - index))
  }

  // Each quotient's 1 bit is placed by a running total of their lengths.
  var ends = [u8(0); block_frames]
  for lane in 0..lanes { ends[lane] = u8.wrap(u16.wrap(early[lane]) >> low_bits) }
  for lane in 0..lanes {
    ends[lanes + lane] = u8.wrap(u16.wrap(late[lane]) >> low_bits)
  }

  for step in 0..6 {
    var earlier = [u8(0); block_frames]
    for frame in 0..block_frames {
      earlier[frame] = if frame >= 1 << step { ends[frame - (1 << step)] } else { 0 }
    }

    for frame in 0..block_frames { ends[frame] +%= earlier[frame] }
  }

  // Frames past `count` repeat the first one's bit, which changes nothing.
  var places = [u8(0); block_frames]
  for frame in 0..block_frames {
    places[frame] = if u8(frame) < u8(count) { ends[frame] +% u8(frame) } else { ends[0] }
  }

  var words = [[u64(0); 8]; 4]
  for eighth in 0..8 {
    for lane in 0..8 {
      place = u64(places[8 * eighth + lane])
      bit = u64(1) << Int(place & 63)
      for word in 0..4 {
        words[word][lane] |= if place >> 6 == u64(word) { bit } else { 0 }
      }
    }
  }

  for word in 0..4 {
    var bits = u64(0)
    for lane in 0..8 { bits |= words[word][lane] }
    output.store_le64(low_bits * plane_size(count) + 8 * word, bits)
  }
}

inline fn plane(early: Vector, late: Vector, bit: LowBits) -> u64 {
  mask = i16.wrap(1 << bit)
  low = masks.bitmask_x32(lane => early[lane] & mask != 0)
  u64(low) | (u64(masks.bitmask_x32(lane => late[lane] & mask != 0)) << 32)
}
