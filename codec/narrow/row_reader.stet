// Reads the rows of eight channels into 16-bit residuals. A usual row is read a byte to a lane,
// with no branch that depends on its contents, and any other is left to rice.stet.

part row_weights

import masks

import ../exact/bits as exact { byte_at, loaded_bytes_are_bits, ones_are_in_order, ones_before }
import ../exact/codes { residual_of }
import ../exact/decoding { Rows, coded_at }
import ../exact/reading { Coded, has_quotients, quotients_size }
import ../exact/windows { are_within, total }
import ../ones as listing { add_ones, byte_adds_its_ones, lists_ones, ones_below }
import ../rice { plane_size }
import ../row_header { coding_field, parse_row_header, predictor_field }
import ../rows { FrameCount, block_frames, numbers }
import ./vectors { Tile, Vector, is_narrow, lanes, narrow_limit, run, vector_of }

// One block of up to eight channels.
pub data ResidualGroup {
  predictors: [u8; run] = [0; run],
  halves: [Tile; 2] = [[[0; lanes]; run]; 2],
}

// Whether the first few rows are in the format, and the group has them.
pub spec fn ResidualGroup.has_rows(self, rows: Rows, size: Int) -> Bool {
  size <= run and every channel in 0..size {
    rows.is_valid(channel)
      and @predictors[channel] == Int(rows.predictor(channel))
      and @has_residuals(channel, rows.residuals(channel))
  }
}

// Whether a channel has these residuals, and they're small enough to restore in 16 bits.
pub spec fn ResidualGroup.has_residuals(self, channel: Int, residuals: [Int]) -> Bool {
  require 0 <= channel < run

  are_residuals(@halves[0][channel], @halves[1][channel], residuals)
}

pub spec fn are_residuals(early: Vector, late: Vector, residuals: [Int]) -> Bool {
  opaque
  residuals.size <= block_frames
    and have_small_totals(residuals)
    and every frame in 0..residuals.size {
      residuals[frame] == if frame < lanes { early[frame] } else { late[frame - lanes] }
    }
}

pub spec fn have_small_totals(residuals: [Int]) -> Bool {
  are_within(residuals, narrow_limit)
    and every count in 0..residuals.size + 1 { is_narrow(total(residuals, count)) }
}

pub type GroupSize = Int where 1 <= it <= run

// A usual row has at most this many low bits, bytes of quotients, and 0 bits in any one quotient.
// Its residuals then fit in a byte. The encoder seldom needs more bytes, whatever the readings.
const usual_low_bits = 4
const usual_bytes = 21
const usual_quotient = 14

// The bytes after a row's planes that can be loaded while it's read.
const margin = 32

// A row is finished this many rows after it's scanned, so that its small stores are done by then.
const lag = 2

// Space for the positions of each row's 1 bits. The first stands for a 1 bit at position -1.
pub type Scratch { ones: [Ones; run] = [[255; 3 * block_frames]; run] }
  claim every channel in 0..run { @ones[channel][0] == 255 }

type Ones = [u8; 3 * block_frames]

pub fn Scratch.new() -> Scratch { Scratch {} }

// Reads rows from `start`, and returns where they end. Returns none if they aren't in the format,
// or are too large for a ResidualGroup. Residuals past `count` are unspecified.
pub inline fn read_group(
  input: [u8],
  start: Size,
  size: GroupSize,
  count: FrameCount,
  edit scratch: Scratch,
  edit group: ResidualGroup,
) -> Size? {
  spec rows = Rows { input, start, count }

  claim if result is some(end) { end == rows.start_of(size) and group.has_rows(rows, size) }
  claim never panics
  claim terminates

  var at = start, starts = [Size(0); run], low_bits = [u8(0); run]
  for channel in 0..size + lag {
    invariant every done in 0..min(channel, size) {
      if low_bits[done] <= usual_low_bits { starts[done] + margin < input.size }
    }

    invariant at == rows.start_of(min(channel, size))
    invariant every done in 0..min(channel, size) {
      starts[done] == rows.start_of(done)
        and rows.is_valid(done)
        and group.predictors[done] == predictor_field(byte_at(input, starts[done]))
    }

    invariant every done in 0..min(channel, size) {
      if done + lag >= channel and low_bits[done] <= usual_low_bits {
        is_scanned(coded_at(input, starts[done], count), low_bits[done], scratch.ones[done])
      } else {
        group.has_residuals(done, coded_at(input, starts[done], count).residuals())
      }
    }

    if channel < size {
      if at >= input.size { return none }
      starts[channel] = at
      group.predictors[channel] = predictor_field(input[at])
      (at, low_bits[channel]) =
        try scan_row(input, at, count, channel, edit scratch.ones[channel], edit group)
    }

    if channel < lag { continue }
    earlier = channel - lag
    bits = low_bits[earlier]
    if bits > usual_low_bits { continue }
    if not read_usual(
      input,
      starts[earlier],
      bits,
      count,
      scratch.ones[earlier],
      earlier,
      edit group,
    ) {
      _ = try read_unusual(input, starts[earlier], count, earlier, edit group)
    }
  }

  spec full = group
  for unused in size..run {
    invariant every channel in 0..size { is_unchanged(group, full, channel) }

    group.predictors[unused] = 0
    for half in 0..2 { group.halves[half][unused].fill(0) }
  }

  at
}

// Returns where a row ends, and its low bits if it's usual. Any other row is read at once.
inline fn scan_row(
  input: [u8],
  at: Size,
  count: FrameCount,
  channel: Int,
  edit ones: Ones,
  edit group: ResidualGroup,
) -> (Size, u8)? {
  require at < input.size, 0 <= channel < run
  proved require ones[0] == 255

  spec coded = coded_at(input, at, count)

  claim ones[0] == 255 and changes_only(group, old group, channel)
  claim if result is some((end, low_bits)) {
    coded.is_valid()
      and end == at + 1 + coded.size()
      and if low_bits <= usual_low_bits {
        at + margin < input.size and is_scanned(coded, low_bits, ones)
      } else {
        group.has_residuals(channel, coded.residuals())
      }
  }

  low_bits = coding_field(input[at])
  quotients = at + 1 + Int(low_bits) * plane_size(count)
  if low_bits <= usual_low_bits and quotients <= input.size - margin {
    if find_ones(input[quotients..][..margin], count, edit ones) is some(bytes) {
      return (quotients + bytes, low_bits)
    }
  }

  (try read_unusual(input, at, count, channel, edit group), usual_low_bits + 1)
}

// Lists where the 1 bits are, and returns the bytes that `count` quotients take. It goes on into
// the next row, since stopping at the right byte would be a branch that can't be predicted.
inline fn find_ones(input: [u8], count: FrameCount, edit ones: Ones) -> Size? {
  require input.size == margin
  proved require ones[0] == 255

  claim ones[0] == 255
  claim if result is some(size) {
    has_quotients(input, count)
      and size == quotients_size(input, count)
      and lists_usual_ones(ones, input, count)
  }

  var found = 0
  for word in 0..3 {
    invariant 0 <= found <= 64 * word
    invariant found == ones_before(input, 8 * min(8 * word, usual_bytes))
      and lists_ones(ones, input, found)

    var next = found
    for at in 8 * word..min(8 * word + 8, usual_bytes) {
      invariant next == ones_before(input, 8 * at) and lists_ones(ones, input, next)

      add_ones(input, at, next, edit ones)
      next += input[at].count_ones()
    }

    proof word_adds_its_ones(input, 8 * word)
    found = if word < 2 { found + input.load_le64(8 * word).count_ones() } else { next }
  }

  last = ones[count]
  if found < count or input[last / 8] >> (last % 8) != 1 { return none }
  proof last_one_ends_its_byte(input, last)
  Int(last / 8) + 1
}

// Returns false if a quotient is too large.
inline fn read_usual(
  input: [u8],
  at: Size,
  low_bits: u8,
  count: FrameCount,
  ones: Ones,
  channel: Int,
  edit group: ResidualGroup,
) -> Bool {
  spec coded = coded_at(input, at, count)

  require at + margin < input.size, low_bits <= usual_low_bits, 0 <= channel < run
  proved require is_scanned(coded, low_bits, ones)

  claim changes_only(group, old group, channel)
  claim if result { group.has_residuals(channel, coded.residuals()) }

  // Each 1 bit's spacing from the one before it is its quotient plus 1.
  var spacings = [u8(0); block_frames]
  for frame in 0..block_frames { spacings[frame] = ones[frame + 1] -% ones[frame] }
  too_long = masks.bitmask_x64(frame => spacings[frame] > usual_quotient + 1)
  if too_long <<% (block_frames - count) != 0 { return false }
  prove every frame in 0..count {
    1 <= spacings[frame] <= usual_quotient + 1 and spacings[frame] == coded.code(frame, 0) + 1
  } by {
    ones_are_in_order(coded.quotients(), frame, 8 * usual_bytes)
    low_bits_are_clear(too_long, count, frame)
  }

  // The last plane holds the signs, and the rest of a code is its residual's size.
  planes = input[at + 1..][..margin]
  weights = weights_by_low_bits[low_bits]
  var by_spacing = [i8(0); 16], residuals = [i8(0); block_frames]
  for spacing in 0..16 { by_spacing[spacing] = weights.by_spacing[spacing] }
  for frame in 0..block_frames { residuals[frame] = by_spacing[Int(spacings[frame] & 15)] }
  prove every frame in 0..count { is_weighed(coded, frame, 0, residuals[frame]) } by {
    spacing_is_weighed(coded, frame, spacings[frame])
  }

  for index in 0..usual_low_bits - 1 {
    invariant every frame in 0..count { is_weighed(coded, frame, index, residuals[frame]) }

    spec before = residuals
    plane = planes.load_le64(index * plane_size(count))
    for frame in 0..block_frames {
      sum = residuals[frame] +% weights.by_plane[index][frame]
      residuals[frame] = if (plane >> frame) & 1 == 1 { sum } else { residuals[frame] }
    }

    proof plane_is_loaded(coded, planes, index)
    prove every frame in 0..count { is_weighed(coded, frame, index + 1, residuals[frame]) } by {
      plane_is_weighed(coded, frame, index, before[frame])
    }
  }

  spec sizes = residuals
  signs = planes.load_le64(weights.sign_plane * plane_size(count)) & weights.sign_mask
  for frame in 0..block_frames {
    residuals[frame] = if (signs >> frame) & 1 == 1 {
      -1 -% residuals[frame]
    } else {
      residuals[frame]
    }
  }

  proof plane_is_loaded(coded, planes, weights.sign_plane)
  prove every frame in 0..count { residuals[frame] == coded.residual(frame) } by {
    sign_is_weighed(
      coded,
      frame,
      sizes[frame],
      planes.load_le64(weights.sign_plane * plane_size(count)),
    )
  }

  store_row(
    vector_of(lane => residuals[lane]),
    vector_of(lane => residuals[lanes + lane]),
    channel,
    edit group,
  )
  proof bytes_have_small_totals(coded.residuals())
  true
}

inline fn store_row(early: Vector, late: Vector, channel: Int, edit group: ResidualGroup) {
  require 0 <= channel < run

  claim changes_only(group, old group, channel)
  claim group.halves[0][channel] == early and group.halves[1][channel] == late

  for lane in 0..lanes { group.halves[0][channel][lane] = early[lane] }
  for lane in 0..lanes { group.halves[1][channel][lane] = late[lane] }
}

// What each part of a code adds to its residual, for one number of low bits.
data Weights {
  by_plane: [[i8; block_frames]; usual_low_bits - 1] = [[0; block_frames]; usual_low_bits - 1],
  by_spacing: [i8; 16] = [0; 16],
  sign_plane: Int where 0 <= it < usual_low_bits = 0,
  sign_mask: u64 = 0,
}

const weights_by_low_bits = list_weights()

fn list_weights() -> [Weights; usual_low_bits + 1] {
  var list = [Weights {}; usual_low_bits + 1]
  for quotient in 0..=usual_quotient {
    list[0].by_spacing[quotient + 1] =
      i8(if quotient % 2 == 0 { quotient / 2 } else { -(quotient + 1) / 2 })
  }

  for bits in 1..=usual_low_bits {
    edit weights = list[bits]
    for quotient in 0..=usual_quotient {
      weights.by_spacing[quotient + 1] = i8(quotient << (bits - 1))
    }

    for index in 0..bits - 1 { weights.by_plane[index].fill(i8(1 << (bits - 2 - index))) }
    weights.sign_plane = bits - 1
    weights.sign_mask = u64.max_value()
  }

  list
}

// Reads any row that a ResidualGroup can hold, and returns where it ends.
simd fn read_unusual(
  input: [u8],
  at: Size,
  count: FrameCount,
  channel: Int,
  edit group: ResidualGroup,
) -> Size? {
  require at < input.size, 0 <= channel < run

  spec coded = coded_at(input, at, count)

  claim changes_only(group, old group, channel)
  claim if result is some(end) {
    coded.is_valid()
      and end == at + 1 + coded.size()
      and group.has_residuals(channel, coded.residuals())
  }

  claim never panics
  claim terminates

  var residuals = [i32(0); block_frames]
  size = try rice.read(input[at + 1..], count, parse_row_header(input[at]).1, edit residuals)
  if not totals_fit(residuals[..count]) { return none }
  early = vector_of(lane => i16.wrap(residuals[lane]))
  store_row(early, vector_of(lane => i16.wrap(residuals[lanes + lane])), channel, edit group)
  at + 1 + size
}

inline fn totals_fit(residuals: [i32]) -> Bool {
  require residuals.size <= block_frames

  spec values = numbers(residuals)

  claim if result { have_small_totals(values) }

  var distance = 0, sum = 0
  for at, residual in residuals {
    invariant every done in 0..at { values[done].abs() <= distance }
    invariant every done in 0..at + 1 { total(values, done).abs() <= distance }

    distance += residual.abs()
  }

  if distance <= narrow_limit { return true }

  for at, residual in residuals {
    invariant sum == total(values, at) and every done in 0..at { is_narrow(values[done]) }
    invariant every done in 0..at + 1 { is_narrow(total(values, done)) }

    sum += residual
    if residual.abs() > narrow_limit or sum.abs() > narrow_limit { return false }
  }

  true
}
