// Rice codes for one row of residuals, laid out so that they can be read without a branch for each.
//
// The residuals 0, -1, 1, -2, 2… have the codes 0, 1, 2, 3, 4… Each code is split into its k low
// bits and a quotient, and a row of n is written as:
//
//   k planes   each has one of the low bits of all n codes, and the highest plane comes first
//   quotients  for each, that many 0 bits and then a 1 bit. Together they take at most 32 bytes
//
// Bits fill a byte from its lowest. Each plane, and the last quotient, is padded to a whole byte.

import masks

import ./exact/bits {
  bit_at, has_bit, loaded_bytes_are_bits, one_if, ones_add_up, ones_are_in_order, ones_before,
  place_of_one, stored_bits_are_bytes,
}
import ./exact/codes as exact {
  all_zero_bits, best_coding, best_low_bits, code_of, codes_size, fewest_low_bits, residual_limit,
  rice_size, zero_bits,
}
import ./exact/layout {
  code_has_bit, codes_bytes, plane_bytes, planes_bytes, quotient_has_one_bit, quotients_bytes,
  quotients_end,
}
import ./exact/reading { Coded, has_quotients, quotient_in, quotients_size }
import ./exact/windows { are_within, item }
import ./ones as listing { add_ones }
import ./rows { FrameCount, Row, block_frames, numbers }

pub const max_low_bits = 30
pub type LowBits = Int where 0 <= it <= max_low_bits

// A row of zeros takes no bytes, so a hand that keeps still costs almost nothing.
pub type Coding = all_zero | rice(LowBits)

pub data Plan { coding: Coding, size: Size }

// With this limit, the position of any bit among a row's quotients fits in a byte.
pub const max_quotient_bytes = 32

// Whether a row holds these residuals, followed by zeros.
pub spec fn holds(row: Row, residuals: [Int]) -> Bool {
  are_within(residuals, residual_limit)
    and every frame in 0..block_frames { row[frame] == item(residuals, frame) }
}

// Chooses how to code a row, and says how many bytes that takes.
pub simd fn plan(residuals: Row, count: FrameCount) -> Plan {
  spec row = numbers(residuals[..count])

  proved require holds(residuals, row)

  claim result.coding == best_coding(row) and result.size == codes_size(row, result.coding)
  claim never panics
  claim terminates

  var total = 0
  for frame, residual in residuals {
    invariant total == zero_bits(row, 0, frame)

    total += to_code(residual)
  }

  proof exact.zero_bits_are_limited(row, 0, block_frames)
  if total == 0 { return Plan { coding: :all_zero, size: 0 } }

  // With this many low bits the quotients average at most 3, which keeps them within their limit.
  spec fewest = fewest_low_bits(total, count, 0)
  var low_bits = 0
  while low_bits < max_low_bits and total >> low_bits > 3 * count {
    invariant 0 <= low_bits <= max_low_bits and fewest_low_bits(total, count, low_bits) == fewest

    low_bits += 1
  }

  proof exact.quotients_are_short(row, low_bits)
  var size = coded_size(residuals, count, low_bits)
  while low_bits < max_low_bits {
    invariant fewest <= low_bits <= max_low_bits and size == rice_size(row, low_bits)
    invariant best_low_bits(row, low_bits) == best_low_bits(row, fewest)

    next_size = coded_size(residuals, count, low_bits + 1)
    if next_size > size { break }
    low_bits += 1
    size = next_size
  }

  Plan { coding: :rice(low_bits), size }
}

inline fn coded_size(residuals: Row, count: FrameCount, low_bits: LowBits) -> Size {
  spec row = numbers(residuals[..count])

  proved require holds(residuals, row) and all_zero_bits(row, low_bits) <= 3 * count

  claim result == rice_size(row, low_bits)

  var zeros = u32(0)
  for frame, residual in residuals {
    invariant zeros == zero_bits(row, low_bits, frame)

    zeros +%= to_code(residual) >> low_bits
  }

  low_bits * plane_size(count) + (count + zeros).ceil_div(8)
}

// Writes a row with the coding that `plan` chose for it.
pub simd fn write(residuals: Row, count: FrameCount, coding: Coding, edit output: List<u8>) {
  spec row = numbers(residuals[..count])

  proved require holds(residuals, row)

  claim output == old output + codes_bytes(row, coding)
  claim never panics
  claim terminates

  :rice(low_bits) = coding else return
  var codes = [u32(0); block_frames]
  for frame in 0..block_frames { codes[frame] = to_code(residuals[frame]) }

  for bit in reverse 0..low_bits {
    invariant output == old output + planes_bytes(row, low_bits, low_bits - bit)

    plane = masks.bitmask_x64(frame => (codes[frame] >> bit) & 1 == 1)
    prove every frame in 0..block_frames { has_bit(plane, frame) == code_has_bit(row, frame, bit) }
    proof stored_bits_are_bytes(plane, plane_bytes(row, bit), 0, plane_size(count))
    output.extend(plane.le_bytes()[..plane_size(count)])
  }

  write_quotients(codes[..count], low_bits, proof_only(row), edit output)
}

inline fn write_quotients(
  codes: [u32],
  low_bits: LowBits,
  row: ProofOnly<List<Int>>,
  edit output: List<u8>,
) {
  require codes.size <= block_frames
  proved require codes.size == row.size
    and every frame in 0..codes.size { codes[frame] == code_of(row[frame]) }

  spec bytes = quotients_bytes(row, low_bits)

  claim output == old output + bytes
  claim never panics
  claim terminates

  var word = u64(0), used = 0
  spec var written = 0
  for frame, code in codes {
    invariant 0 <= used <= 64 and 8 * written + used == quotients_end(row, low_bits, frame)
    invariant 0 <= written <= bytes.size and output == old output + bytes[..written]
    invariant has_first_bits(word, bytes, written, used)

    proof quotient_has_one_bit(row, low_bits, frame)
    used += code >> low_bits
    while used >= 64 {
      invariant used >= 0 and 8 * written + used + 1 == quotients_end(row, low_bits, frame + 1)
      invariant has_first_bits(word, bytes, written, used)

      proof stored_bits_are_bytes(word, bytes, written, 8)
      output.extend(word.le_bytes())
      word = 0
      used -= 64
      spec written += 8
    }

    word |= u64(1) << used
    used += 1
  }

  proof stored_bits_are_bytes(word, bytes, written, used.ceil_div(8))
  output.extend(word.le_bytes()[..used.ceil_div(8)])
}

// Whether a word has the first few bits of the bytes from `at` on, and no others.
spec fn has_first_bits(word: u64, bytes: [u8], at: Int, count: Int) -> Bool {
  every bit in 0..64 {
    has_bit(word, bit) == (bit < count and bit_at(bytes, 8 * at + bit))
  }
}

// Reads `count` residuals from the start of the input, and returns how many bytes they took.
// Returns none if the input is too short or isn't in this format. The rest of the row is
// unspecified.
pub simd fn read(input: [u8], count: FrameCount, coding: Coding, edit residuals: Row) -> Size? {
  spec coded = Coded { bytes: input, count, coding }

  claim if result is some(size) { size <= input.size }
  claim (result is not none) == coded.is_valid()
  claim if result is some(size) {
    size == coded.size() and numbers(residuals[..count]) == coded.residuals()
  }

  claim never panics
  claim terminates

  :rice(low_bits) = coding else {
    residuals.fill(0)
    return 0
  }

  planes_size = low_bits * plane_size(count)
  if planes_size > input.size { return none }
  var codes = [u32(0); block_frames]
  quotients = input[planes_size..].first_items(max_quotient_bytes)
  size = try read_quotients(quotients, count, edit codes)
  for index in 0..low_bits {
    invariant every frame in 0..count { codes[frame] == coded.code(frame, index) }

    plane = input[index * plane_size(count)..].load_le64_padded()
    proof loaded_bytes_are_bits(plane, input, index * plane_size(count))
    add_plane(plane, edit codes)
  }

  for frame in 0..block_frames { residuals[frame] = from_code(codes[frame]) }
  planes_size + size
}

inline fn add_plane(plane: u64, edit codes: [u32; block_frames]) {
  claim every frame in 0..block_frames {
    codes[frame] == (2 * Int(old codes[frame]) + one_if(has_bit(plane, frame))).floor_mod(1 << 32)
  }

  (early, late) = (u32.wrap(plane), u32(plane >> 32))
  for frame in 0..32 { codes[frame] = with_bit(codes[frame], early, frame) }
  for frame in 0..32 { codes[32 + frame] = with_bit(codes[32 + frame], late, frame) }
}

inline fn with_bit(code: u32, plane: u32, frame: Int) -> u32 {
  require 0 <= frame < 32

  claim result == (2 * Int(code) + one_if(has_bit(plane, frame))).floor_mod(1 << 32)

  (code <<% 1) | ((plane >> frame) & 1)
}

// Each quotient is the number of 0 bits between two 1 bits.
inline fn read_quotients(
  input: [u8],
  count: FrameCount,
  edit quotients: [u32; block_frames],
) -> Size? {
  require input.size <= max_quotient_bytes

  claim (result is not none) == has_quotients(input, count)
  claim if result is some(size) {
    size == quotients_size(input, count)
      and every frame in 0..count { quotients[frame] == quotient_in(input, frame) }
  }

  var ones = [u8(255); 1 + block_frames + 8]
  var found = 0, size = 0
  while found < count {
    if size >= input.size { return none }
    add_ones(input, size, found, edit ones)
    found += input[size].count_ones()
    size += 1
  }

  proof last_one_is_in_the_last_byte(input, count, size)
  if found > count { return none }
  for frame in 0..block_frames {
    zeros = ones[frame + 1] -% ones[frame] -% 1
    quotients[frame] = u32(if u8(frame) < u8(count) { zeros } else { 0 })
  }

  prove every frame in 0..count { quotients[frame] == quotient_in(input, frame) } by {
    ones_are_in_order(input, frame, 8 * size)
  }

  size
}

proof fn last_one_is_in_the_last_byte(bytes: [u8], count: Int, size: Int) {
  require 1 <= size <= bytes.size,
    ones_before(bytes, 8 * (size - 1)) < count <= ones_before(bytes, 8 * size)

  claim quotients_size(bytes, count) == size

  spec last = place_of_one(bytes, count - 1)
  ones_are_in_order(bytes, count - 1, 8 * size)
  if last < 8 * (size - 1) { ones_add_up(bytes, last + 1, 8 * (size - 1)) }
}

pub fn plane_size(count: FrameCount) -> Size { (count + 7) / 8 }

inline fn to_code(residual: i32) -> u32 {
  claim from_code(result) == residual by bits
  claim result == code_of(residual)

  (u32.wrap(residual) <<% 1) ^ u32.wrap(residual >> 31)
}

inline fn from_code(code: u32) -> i32 {
  claim result == exact.residual_of(code)

  i32.wrap((code >> 1) ^ (u32(0) -% (code & 1)))
}
