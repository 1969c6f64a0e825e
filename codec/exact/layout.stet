// Defines the bytes of a row's Rice codes, as rice.stet describes them.

import ../rice { Coding, LowBits }
import ./bits { bit_at, has_bit, packed }
import ./codes { bytes_for, code_of, codes_size, zero_bits }
import ./windows { item }

pub spec fn codes_bytes(residuals: [Int], coding: Coding) -> [u8] {
  claim result.size == codes_size(residuals, coding)

  :rice(low_bits) = coding else return []
  planes_bytes(residuals, low_bits, low_bits) + quotients_bytes(residuals, low_bits)
}

// The first few planes.
pub spec fn planes_bytes(residuals: [Int], low_bits: Int, planes: Int) -> [u8] {
  claim result.size == max(planes, 0) * bytes_for(residuals.size)

  if planes <= 0 { return [] }
  planes_bytes(residuals, low_bits, planes - 1) + plane_bytes(residuals, low_bits - planes)
}

pub spec fn code_has_bit(residuals: [Int], frame: Int, bit: Int) -> Bool {
  has_bit(u64.wrap(code_of(item(residuals, frame))), bit)
}

pub spec fn plane_bytes(residuals: [Int], bit: Int) -> [u8] {
  opaque

  claim result.size == bytes_for(residuals.size)
  claim every frame in 0..8 * result.size {
    bit_at(result, frame) == code_has_bit(residuals, frame, bit)
  }

  packed(
    range_list(0, 8 * bytes_for(residuals.size)).map(frame => code_has_bit(residuals, frame, bit))
  )
}

// The bits that the first few quotients take.
pub spec fn quotients_end(residuals: [Int], low_bits: LowBits, frames: Int) -> Int {
  frames + zero_bits(residuals, low_bits, frames)
}

// Whether one of the first few quotients has its 1 bit at this place.
pub spec fn ends_a_quotient(residuals: [Int], low_bits: LowBits, frames: Int, place: Int) -> Bool {
  claim if result { 0 <= place < quotients_end(residuals, low_bits, frames) }

  if frames <= 0 { return false }
  place + 1 == quotients_end(residuals, low_bits, frames)
    or ends_a_quotient(residuals, low_bits, frames - 1, place)
}

pub spec fn quotients_bytes(residuals: [Int], low_bits: LowBits) -> [u8] {
  opaque

  claim result.size == bytes_for(quotients_end(residuals, low_bits, residuals.size))
  claim every place in 0..8 * result.size {
    bit_at(result, place) == ends_a_quotient(residuals, low_bits, residuals.size, place)
  }

  size = bytes_for(quotients_end(residuals, low_bits, residuals.size))
  packed(
    range_list(0, 8 * size)
      .map(place => ends_a_quotient(residuals, low_bits, residuals.size, place))
  )
}

// A quotient is its 0 bits, and then a 1 bit.
pub proof fn quotient_has_one_bit(residuals: [Int], low_bits: LowBits, frame: Int) {
  require 0 <= frame < residuals.size

  spec bytes = quotients_bytes(residuals, low_bits)
  spec start = quotients_end(residuals, low_bits, frame)
  spec end = quotients_end(residuals, low_bits, frame + 1)

  claim start < end <= 8 * bytes.size
  claim every place in start..end { bit_at(bytes, place) == (place + 1 == end) }

  prove every place in start..end { bit_at(bytes, place) == (place + 1 == end) } by {
    later_quotients_end_later(residuals, low_bits, frame + 1, residuals.size, place)
  }
}

proof fn later_quotients_end_later(
  residuals: [Int],
  low_bits: LowBits,
  frames: Int,
  more: Int,
  place: Int,
) {
  require 0 <= frames <= more, place < quotients_end(residuals, low_bits, frames)

  claim ends_a_quotient(residuals, low_bits, more, place)
    == ends_a_quotient(residuals, low_bits, frames, place)
  decreases more

  if frames == more { return }
  later_quotients_end_later(residuals, low_bits, frames, more - 1, place)
}
