// Reads the rows of eight channels into 16-bit residuals. A usual row is read a byte to a lane,
// with no branch that depends on its contents, and any other is left to rice.stet.

import masks

import ../format { parse_row_header }
import ../rice { ones_in_byte, plane_size }
import ../rows { FrameCount, block_frames }
import ./vectors { Tile, lanes, max_magnitude, run }

// One block of up to eight channels. No residual is further from 0 than `max_magnitude`, and nor is
// any running total of them.
pub data Group { predictors: [u8; run] = [0; run], halves: [Tile; 2] = [[[0; lanes]; run]; 2] }

pub type GroupSize = Int where 1 <= it <= run

// A usual row has at most this many low bits, bytes of quotients, and 0 bits in any one quotient.
// Its residuals then fit in a byte. The encoder seldom needs more bytes, whatever the readings.
const usual_low_bits = 4
const usual_bytes = 21
const usual_quotient = 14

// The bytes after a row's planes that can be loaded while it's read.
const margin = 32

// A row is finished this many rows after it's scanned, so that its small stores are done by then.
const lag = 2

// Space for the positions of each row's 1 bits. The first stands for a 1 bit at position -1.
pub type Scratch { ones: [Ones; run] = [[255; 3 * block_frames]; run] }
type Ones = [u8; 3 * block_frames]

pub fn Scratch.new() -> Scratch { Scratch {} }

// Reads rows from `start`, and returns where they end. Returns none if they aren't in the format,
// or are too large for a Group. Residuals past `count` are unspecified.
pub inline fn read_group(
  input: [u8],
  start: Size,
  size: GroupSize,
  count: FrameCount,
  edit scratch: Scratch,
  edit group: Group,
) -> Size? {
  var at = start, starts = [Size(0); run], low_bits = [u8(0); run]
  for channel in 0..size + lag {
    invariant every done in 0..min(channel, size) {
      if low_bits[done] <= usual_low_bits { starts[done] + margin < input.size }
    }

    if channel < size {
      if at >= input.size { return none }
      header = input[at]
      group.predictors[channel] = header / 32
      low_bits[channel] = header % 32
      starts[channel] = at

      quotients = at + 1 + Int(header % 32) * plane_size(count)
      if header % 32 <= usual_low_bits
          and quotients <= input.size - margin
          and find_ones(input[quotients..][..margin], count, edit scratch.ones[channel])
            is some(bytes) {
        at = quotients + bytes
      } else {
        low_bits[channel] = usual_low_bits + 1
        at += try read_unusual(input[at..], count, channel, edit group)
      }
    }

    if channel < lag { continue }
    earlier = channel - lag
    bits = low_bits[earlier]
    if bits > usual_low_bits { continue }
    row = input[starts[earlier]..]
    if not read_usual(row[1..][..margin], bits, count, scratch.ones[earlier], earlier, edit group) {
      _ = try read_unusual(row, count, earlier, edit group)
    }
  }

  for unused in size..run {
    group.predictors[unused] = 0
    for half in 0..2 { group.halves[half][unused].fill(0) }
  }

  at
}

// Lists where the 1 bits are, and returns the bytes that `count` quotients take. It goes on into
// the next row, since stopping at the right byte would be a branch that can't be predicted.
inline fn find_ones(input: [u8], count: FrameCount, edit ones: Ones) -> Size? {
  require input.size == margin

  var found = 0
  for word in 0..3 {
    invariant 0 <= found <= 64 * word

    var next = found
    for at in 8 * word..min(8 * word + 8, usual_bytes) {
      byte = input[at]
      ones.store_le64(1 + next, ones_in_byte[byte] +% u64(at) * 0x0808_0808_0808_0808)
      next += byte.count_ones()
    }

    found = if word < 2 { found + input.load_le64(8 * word).count_ones() } else { next }
  }

  last = ones[count]
  if found < count or input[last / 8] >> (last % 8) != 1 { return none }
  Int(last / 8) + 1
}

// Returns false if a quotient is too large.
inline fn read_usual(
  planes: [u8],
  low_bits: u8,
  count: FrameCount,
  ones: Ones,
  channel: Int,
  edit group: Group,
) -> Bool {
  require planes.size == margin, low_bits <= usual_low_bits, 0 <= channel < run

  var gaps = [u8(0); block_frames]
  for frame in 0..block_frames { gaps[frame] = ones[frame + 1] -% ones[frame] }
  too_long = masks.bitmask_x64(frame => gaps[frame] > usual_quotient + 1)
  if too_long <<% (block_frames - count) != 0 { return false }

  // The last plane holds the signs, and the rest of a code is its residual's size.
  weights = weights_by_low_bits[low_bits]
  var by_gap = [i8(0); 16], residuals = [i8(0); block_frames]
  for gap in 0..16 { by_gap[gap] = weights.by_gap[gap] }
  for frame in 0..block_frames { residuals[frame] = by_gap[Int(gaps[frame] & 15)] }
  for index in 0..usual_low_bits - 1 {
    plane = planes.load_le64(index * plane_size(count))
    for frame in 0..block_frames {
      sum = residuals[frame] +% weights.by_plane[index][frame]
      residuals[frame] = if (plane >> frame) & 1 == 1 { sum } else { residuals[frame] }
    }
  }

  signs = planes.load_le64(weights.sign_plane * plane_size(count)) & weights.sign_mask
  for frame in 0..block_frames {
    residuals[frame] = if (signs >> frame) & 1 == 1 {
      -1 -% residuals[frame]
    } else {
      residuals[frame]
    }
  }

  for half in 0..2 {
    for lane in 0..lanes {
      group.halves[half][channel][lane] = residuals[half * lanes + lane]
    }
  }

  true
}

// What each part of a code adds to its residual, for one number of low bits.
data Weights {
  by_plane: [[i8; block_frames]; usual_low_bits - 1] = [[0; block_frames]; usual_low_bits - 1],
  by_gap: [i8; 16] = [0; 16],
  sign_plane: Int where 0 <= it < usual_low_bits = 0,
  sign_mask: u64 = 0,
}

const weights_by_low_bits = list_weights()

fn list_weights() -> [Weights; usual_low_bits + 1] {
  var list = [Weights {}; usual_low_bits + 1]
  for quotient in 0..=usual_quotient {
    list[0].by_gap[quotient + 1] =
      i8(if quotient % 2 == 0 { quotient / 2 } else { -(quotient + 1) / 2 })
  }

  for bits in 1..=usual_low_bits {
    edit weights = list[bits]
    for quotient in 0..=usual_quotient { weights.by_gap[quotient + 1] = i8(quotient << (bits - 1)) }
    for index in 0..bits - 1 { weights.by_plane[index].fill(i8(1 << (bits - 2 - index))) }
    weights.sign_plane = bits - 1
    weights.sign_mask = u64.max_value()
  }

  list
}

// Reads any row that a Group can hold, and returns its size with its header.
simd fn read_unusual(row: [u8], count: FrameCount, channel: Int, edit group: Group) -> Size? {
  require row.size >= 1, 0 <= channel < run

  claim if result is some(size) { size <= row.size }

  var residuals = [i32(0); block_frames]
  size = try rice.read(row[1..], count, parse_row_header(row[0]).1, edit residuals)
  if not totals_fit(residuals[..count]) { return none }
  for half in 0..2 {
    for lane in 0..lanes {
      group.halves[half][channel][lane] = i16.wrap(residuals[half * lanes + lane])
    }
  }

  1 + size
}

inline fn totals_fit(residuals: [i32]) -> Bool {
  require residuals.size <= block_frames

  var distance = 0, total = 0
  for residual in residuals { distance += residual.abs() }
  if distance <= max_magnitude { return true }

  for residual in residuals {
    total += residual
    if residual.abs() > max_magnitude or total.abs() > max_magnitude { return false }
  }

  true
}
