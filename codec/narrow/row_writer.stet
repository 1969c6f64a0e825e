// Writes a row of 16-bit Rice codes in the layout of rice.stet, with no branch on any one code.

import masks

import ../exact/bits { bit_at, has_bit, stored_bits_are_bytes }
import ../exact/codes { can_code, code_of, zero_bits }
import ../exact/layout {
  code_has_bit, codes_bytes, ends_a_quotient, plane_bytes, planes_bytes, quotient_has_one_bit,
  quotients_bytes, quotients_end,
}
import ../exact/windows { item }
import ../rice { plane_size }
import ../rows { FrameCount, block_frames }
import ./vectors { Vector, lanes }

pub type NarrowLowBits = Int where 0 <= it <= 15

// The bytes that may be written for a row, including some past its end.
pub const row_room = 8 * 16 + 32

// Any of these planes that a row doesn't need are written over.
const planes_always_written = 3

// Whether two vectors hold the codes of these residuals, followed by zeros.
pub spec fn are_codes_of(early: Vector, late: Vector, row: [Int]) -> Bool {
  every lane in 0..lanes {
    u16.wrap(early[lane]) == code_of(item(row, lane))
      and u16.wrap(late[lane]) == code_of(item(row, lanes + lane))
  }
}

pub inline fn write_codes(
  early: Vector,
  late: Vector,
  count: FrameCount,
  low_bits: NarrowLowBits,
  row: ProofOnly<List<Int>>,
  edit output: [u8],
) {
  require output.size == row_room
  proved require row.size == count
    and are_codes_of(early, late, row)
    and can_code(row, :rice(low_bits))

  claim codes_bytes(row, :rice(low_bits)).is_prefix_of(output)
  claim never panics
  claim terminates

  for index in 0..planes_always_written {
    invariant planes_bytes(row, low_bits, min(index, low_bits)).is_prefix_of(output)

    write_plane(
      early,
      late,
      (low_bits - 1 - index) & 15,
      row,
      index * plane_size(count),
      edit output,
    )
  }

  for index in planes_always_written..low_bits {
    invariant planes_bytes(row, low_bits, min(index, low_bits)).is_prefix_of(output)

    write_plane(early, late, low_bits - 1 - index, row, index * plane_size(count), edit output)
  }

  places = places_of_ones(early, late, count, low_bits, row)
  write_ones(
    places,
    proof_only(quotients_bytes(row, low_bits)),
    edit output[low_bits * plane_size(count)..][..32],
  )
}

inline fn write_plane(
  early: Vector,
  late: Vector,
  bit: NarrowLowBits,
  row: ProofOnly<List<Int>>,
  at: Size,
  edit output: [u8],
) {
  require at + 8 <= output.size
  proved require row.size <= block_frames and are_codes_of(early, late, row)

  spec bytes = plane_bytes(row, bit)

  claim output[..at + bytes.size] == old output[..at] + bytes

  mask = i16.wrap(1 << bit)
  low = masks.bitmask_x32(lane => early[lane] & mask != 0)
  high = masks.bitmask_x32(lane => late[lane] & mask != 0)
  plane = u64(low) | (u64(high) << 32)
  prove every frame in 0..block_frames {
    has_bit(plane, frame) == code_has_bit(row, frame, bit)
  } by {
    mask_tests_a_bit(if frame < lanes { early[frame] } else { late[frame - lanes] }, bit)
  }

  proof stored_bits_are_bytes(plane, bytes, 0, bytes.size)
  output[at..at + 8].copy_from(plane.le_bytes())
}

// Each quotient's 1 bit is placed by a running total of their lengths.
inline fn places_of_ones(
  early: Vector,
  late: Vector,
  count: FrameCount,
  low_bits: NarrowLowBits,
  row: ProofOnly<List<Int>>,
) -> Places {
  proved require row.size == count
    and are_codes_of(early, late, row)
    and can_code(row, :rice(low_bits))

  claim are_ones_of(result, quotients_bytes(row, low_bits))

  prove every frames in 0..block_frames + 1 { zero_bits(row, low_bits, frames) <= 256 - count }

  var ends = [u8(0); block_frames]
  for lane in 0..lanes { ends[lane] = u8.wrap(u16.wrap(early[lane]) >> low_bits) }
  for lane in 0..lanes {
    ends[lanes + lane] = u8.wrap(u16.wrap(late[lane]) >> low_bits)
  }

  for step in 0..6 {
    invariant every frame in 0..block_frames {
      ends[frame] == latest_zeros(row, low_bits, frame, 1 << step)
    }

    var earlier = [u8(0); block_frames]
    for frame in 0..block_frames {
      earlier[frame] = if frame >= 1 << step { ends[frame - (1 << step)] } else { 0 }
    }

    for frame in 0..block_frames { ends[frame] +%= earlier[frame] }
  }

  // Frames past `count` repeat the first one's bit, which changes nothing.
  var places = [u8(0); block_frames]
  for frame in 0..block_frames {
    places[frame] = if u8(frame) < u8(count) { ends[frame] +% u8(frame) } else { ends[0] }
  }

  proof places_are_the_ones(places, row, low_bits)
  places
}

type Places = [u8; block_frames]

// Sets the bits at these places, and clears the rest.
inline fn write_ones(places: Places, bytes: ProofOnly<List<u8>>, edit output: [u8]) {
  require output.size == 32
  proved require bytes.size <= 32 and are_ones_of(places, bytes)

  claim output[..bytes.size] == bytes

  var words = [[u64(0); 8]; 4]
  for eighth in 0..8 {
    for lane in 0..8 {
      invariant have_ones(words, places, 8 * eighth + lane, bytes)

      place = u64(places[8 * eighth + lane])
      bit = u64(1) << Int(place & 63)
      for word in 0..4 {
        words[word][lane] |= if place >> 6 == u64(word) { bit } else { 0 }
      }
    }
  }

  for word in 0..4 {
    invariant every at in 0..min(8 * word, bytes.size) { output[at] == bytes[at] }

    var ones = u64(0)
    for lane in 0..8 {
      invariant every bit in 0..64 {
        if has_bit(ones, bit) { bit_at(bytes, 64 * word + bit) }
      }

      invariant every done in 0..lane {
        every bit in 0..64 {
          if has_bit(words[word][done], bit) { has_bit(ones, bit) }
        }
      }

      ones |= words[word][lane]
    }

    proof stored_bits_are_bytes(ones, bytes, 8 * word, 8)
    output[8 * word..8 * word + 8].copy_from(ones.le_bytes())
  }
}

spec fn are_ones_of(places: Places, bytes: [u8]) -> Bool {
  (every frame in 0..block_frames { bit_at(bytes, places[frame]) }) and every place in 0..256 {
    if bit_at(bytes, place) { places.has(u8(place)) }
  }
}

// Whether the words have the bits of the first few places, and none that the bytes lack.
spec fn have_ones(words: [[u64; 8]; 4], places: Places, count: Int, bytes: [u8]) -> Bool {
  (every frame in 0..min(count, block_frames) {
    has_bit(words[places[frame] / 64][frame % 8], places[frame] % 64)
  })
    and every word in 0..4 {
      every lane in 0..8 {
        every bit in 0..64 {
          if has_bit(words[word][lane], bit) { bit_at(bytes, 64 * word + bit) }
        }
      }
    }
}

// The 0 bits in `count` quotients, ending with this frame's.
spec fn latest_zeros(row: [Int], low_bits: NarrowLowBits, frame: Int, count: Int) -> Int {
  zero_bits(row, low_bits, frame + 1) - zero_bits(row, low_bits, frame + 1 - count)
}

proof fn places_are_the_ones(places: Places, row: [Int], low_bits: NarrowLowBits) {
  require 1 <= row.size <= block_frames
  require every frame in 0..block_frames {
    places[frame] + 1 == quotients_end(row, low_bits, if frame < row.size { frame + 1 } else { 1 })
  }

  spec bytes = quotients_bytes(row, low_bits)

  claim are_ones_of(places, bytes)

  prove every frame in 0..block_frames { bit_at(bytes, places[frame]) } by {
    quotient_has_one_bit(row, low_bits, if frame < row.size { frame } else { 0 })
  }

  prove every place in 0..256 {
    if bit_at(bytes, place) { places.has(u8(place)) }
  } by {
    prove every frames in 0..row.size + 1 { not ends_a_quotient(row, low_bits, frames, place) } by {
      prove frames == 0 or places[frames - 1] != place
    }
  }
}

proof fn mask_tests_a_bit(code: i16, bit: NarrowLowBits) {
  claim (code & i16.wrap(1 << bit) != 0) == has_bit(u16.wrap(code), bit)
}
