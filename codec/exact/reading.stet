// Defines the residuals that any bytes stand for, and proves that a written row reads back.

import ../rice { Coding, LowBits, max_quotient_bytes }
import ../rows { FrameCount }
import ./bits { bit_at, has_bit, one_if, one_is_found, ones_add_up, ones_before, place_of_one }
import ./codes { bytes_for, can_code, code_of, residual_limit, residual_of }
import ./layout {
  codes_bytes, plane_bytes, planes_bytes, quotient_has_one_bit, quotients_bytes, quotients_end,
}
import ./windows { are_within }

// The bytes after a row's header, to the end of the input.
pub spec data Coded { bytes: List<u8>, count: FrameCount, coding: Coding }

pub spec fn Coded.low_bits(self) -> LowBits {
  if @coding is :rice(low_bits) { low_bits } else { 0 }
}

pub spec fn Coded.planes_size(self) -> Int { @low_bits() * bytes_for(@count) }

// The bytes that its quotients have to be in.
pub spec fn Coded.quotients(self) -> [u8] {
  @bytes[min(@planes_size(), @bytes.size)..min(@planes_size() + max_quotient_bytes, @bytes.size)]
}

pub spec fn quotients_size(bytes: [u8], count: Int) -> Int {
  bytes_for(place_of_one(bytes, count - 1) + 1)
}

// Whether there are this many quotients, and then only padding in the last one's byte.
pub spec fn has_quotients(bytes: [u8], count: Int) -> Bool {
  ones_before(bytes, 8 * quotients_size(bytes, count)) == count
}

pub spec fn quotient_in(bytes: [u8], frame: Int) -> Int {
  place_of_one(bytes, frame) - place_of_one(bytes, frame - 1) - 1
}

pub spec fn Coded.is_valid(self) -> Bool {
  @coding is :all_zero or has_quotients(@quotients(), @count)
}

pub spec fn Coded.size(self) -> Int {
  claim result >= 0 and if @is_valid() { result <= @bytes.size }

  if @coding is :all_zero { 0 } else { @planes_size() + quotients_size(@quotients(), @count) }
}

pub spec fn Coded.plane_has(self, plane: Int, frame: Int) -> Bool {
  bit_at(@bytes, 8 * (plane * bytes_for(@count)) + frame)
}

// A quotient, followed by its bits from the first few planes. A code has only 32 bits.
pub spec fn Coded.code(self, frame: Int, planes: Int) -> Int {
  if planes <= 0 { return quotient_in(@quotients(), frame) }
  (2 * @code(frame, planes - 1) + one_if(@plane_has(planes - 1, frame))).floor_mod(1 << 32)
}

pub spec fn Coded.residual(self, frame: Int) -> Int {
  if @coding is :all_zero { 0 } else { residual_of(@code(frame, @low_bits())) }
}

pub spec fn Coded.residuals(self) -> [Int] {
  opaque

  claim result.size == @count and every frame in 0..@count { result[frame] == @residual(frame) }

  range_list(0, @count).map(frame => @residual(frame))
}

// Any row that was written reads back, whatever follows it.
pub proof fn codes_read_back(residuals: [Int], coded: Coded) {
  spec written = codes_bytes(residuals, coded.coding)

  require residuals.size == coded.count, are_within(residuals, residual_limit)
  require can_code(residuals, coded.coding), written.is_prefix_of(coded.bytes)

  claim coded.is_valid() and coded.size() == written.size and coded.residuals() == residuals

  if coded.coding is :all_zero { return }
  spec low_bits = coded.low_bits()
  spec quotients = quotients_bytes(residuals, low_bits)
  same_bytes_have_same_bits(coded.quotients(), 0, quotients)
  ones_add_up(
    coded.quotients(),
    quotients_end(residuals, low_bits, coded.count),
    8 * quotients.size,
  )
  prove every frame in 0..coded.count { coded.residual(frame) == residuals[frame] } by {
    quotients_read_back(residuals, low_bits, coded.quotients(), frame)
    quotients_read_back(residuals, low_bits, coded.quotients(), frame + 1)
    planes_read_back(residuals, coded, frame, low_bits)
  }
}

pub proof fn same_bytes_have_same_bits(bytes: [u8], at: Int, part: [u8]) {
  require 0 <= at <= bytes.size, part.is_prefix_of(bytes[at..])

  claim every place in 0..8 * part.size { bit_at(bytes, 8 * at + place) == bit_at(part, place) }
}

proof fn quotients_read_back(residuals: [Int], low_bits: LowBits, bytes: [u8], frames: Int) {
  require quotients_bytes(residuals, low_bits).is_prefix_of(bytes), 0 <= frames <= residuals.size

  spec end = quotients_end(residuals, low_bits, frames)

  claim ones_before(bytes, end) == frames and place_of_one(bytes, frames - 1) == end - 1

  decreases frames

  if frames == 0 { return }
  quotients_read_back(residuals, low_bits, bytes, frames - 1)
  quotient_has_one_bit(residuals, low_bits, frames - 1)
  same_bytes_have_same_bits(bytes, 0, quotients_bytes(residuals, low_bits))
  ones_add_up(bytes, quotients_end(residuals, low_bits, frames - 1), end - 1)
  one_is_found(bytes, end - 1)
}

proof fn planes_read_back(residuals: [Int], coded: Coded, frame: Int, planes: Int) {
  require residuals.size == coded.count, are_within(residuals, residual_limit)
  require 0 <= frame < coded.count, 0 <= planes <= coded.low_bits()
  require planes_bytes(residuals, coded.low_bits(), planes).is_prefix_of(coded.bytes)
  require coded.code(frame, 0) == code_of(residuals[frame]) >> coded.low_bits()

  spec bit = coded.low_bits() - planes

  claim coded.code(frame, planes) == code_of(residuals[frame]) >> bit

  decreases planes

  if planes == 0 { return }
  planes_read_back(residuals, coded, frame, planes - 1)
  same_bytes_have_same_bits(
    coded.bytes,
    (planes - 1) * bytes_for(coded.count),
    plane_bytes(residuals, bit),
  )
  a_bit_comes_back(code_of(residuals[frame]), bit)
}

proof fn a_bit_comes_back(code: Int, bit: LowBits) {
  require 0 <= code < 1 << 32

  claim 2 * (code >> (bit + 1)) + one_if(has_bit(u64.wrap(code), bit)) == code >> bit
  claim 0 <= code >> bit <= code
}
