// Defines a row's Rice codes, their size, and how many low bits the encoder gives them.

import ../rice { Coding, LowBits, max_low_bits, max_quotient_bytes }
import ./windows { are_within, item }

pub spec fn code_of(residual: Int) -> Int {
  claim result >= 0 and residual_of(result) == residual

  if residual >= 0 { 2 * residual } else { -2 * residual - 1 }
}

pub spec fn residual_of(code: Int) -> Int {
  if code % 2 == 0 { code / 2 } else { -(code + 1) / 2 }
}

pub spec fn quotient(residuals: [Int], low_bits: LowBits, frame: Int) -> Int {
  claim result >= 0

  code_of(item(residuals, frame)) >> low_bits
}

// The 0 bits in the first few quotients. With no low bits, that's the total of their codes.
pub spec fn zero_bits(residuals: [Int], low_bits: LowBits, frames: Int) -> Int {
  claim result >= 0

  if frames <= 0 { return 0 }
  zero_bits(residuals, low_bits, frames - 1) + quotient(residuals, low_bits, frames - 1)
}

pub spec fn all_zero_bits(residuals: [Int], low_bits: LowBits) -> Int {
  zero_bits(residuals, low_bits, residuals.size)
}

pub spec fn bytes_for(bits: Int) -> Int { (bits + 7) / 8 }

pub spec fn rice_size(residuals: [Int], low_bits: LowBits) -> Int {
  low_bits * bytes_for(residuals.size)
    + bytes_for(residuals.size + all_zero_bits(residuals, low_bits))
}

pub spec fn codes_size(residuals: [Int], coding: Coding) -> Int {
  claim result >= 0

  if coding is :rice(low_bits) { rice_size(residuals, low_bits) } else { 0 }
}

// Whether a row can be written with this coding.
pub spec fn can_code(residuals: [Int], coding: Coding) -> Bool {
  :rice(low_bits) = coding else return are_within(residuals, 0)
  residuals.size + all_zero_bits(residuals, low_bits) <= 8 * max_quotient_bytes
}

pub spec fn best_coding(residuals: [Int]) -> Coding {
  opaque
  total = all_zero_bits(residuals, 0)
  if total == 0 { return :all_zero }
  :rice(best_low_bits(residuals, fewest_low_bits(total, residuals.size, 0)))
}

// The first number of low bits with which the quotients are sure to average at most 3.
pub spec fn fewest_low_bits(total: Int, count: Int, from: LowBits) -> LowBits {
  claim result >= from
  claim result == max_low_bits or total >> result <= 3 * count
  decreases max_low_bits - from

  if from < max_low_bits and total >> from > 3 * count {
    fewest_low_bits(total, count, from + 1)
  } else {
    from
  }
}

// Adds low bits until the next would make the row larger.
pub spec fn best_low_bits(residuals: [Int], from: LowBits) -> LowBits {
  claim result >= from
  decreases max_low_bits - from

  if from == max_low_bits or rice_size(residuals, from + 1) > rice_size(residuals, from) {
    return from
  }

  best_low_bits(residuals, from + 1)
}

// No residual of bounded values comes near this.
pub const residual_limit = 1 << 28

pub proof fn best_coding_fits(residuals: [Int]) {
  require are_within(residuals, residual_limit), residuals.size <= 64

  claim can_code(residuals, best_coding(residuals))
  claim codes_size(residuals, best_coding(residuals)) <= 8 * max_low_bits + max_quotient_bytes

  if best_coding(residuals) is :rice(low_bits) { quotients_are_short(residuals, low_bits) }
}

pub proof fn quotients_are_short(residuals: [Int], low_bits: LowBits) {
  require are_within(residuals, residual_limit)
  require low_bits >= fewest_low_bits(all_zero_bits(residuals, 0), residuals.size, 0)

  claim all_zero_bits(residuals, low_bits) <= 3 * residuals.size
  decreases low_bits

  if low_bits > fewest_low_bits(all_zero_bits(residuals, 0), residuals.size, 0) {
    quotients_are_short(residuals, low_bits - 1)
  } else if low_bits < max_low_bits {
    low_bits_divide(residuals, low_bits)
  }
}

proof fn low_bits_divide(residuals: [Int], low_bits: LowBits) {
  claim all_zero_bits(residuals, low_bits) <= all_zero_bits(residuals, 0) >> low_bits
  decreases low_bits

  if low_bits == 0 { return }
  low_bits_divide(residuals, low_bits - 1)
  a_low_bit_halves(residuals, low_bits - 1, residuals.size)
}

pub proof fn a_low_bit_halves(residuals: [Int], low_bits: LowBits, frames: Int) {
  require low_bits < max_low_bits

  claim 2 * zero_bits(residuals, low_bits + 1, frames) <= zero_bits(residuals, low_bits, frames)
  decreases frames

  if frames <= 0 { return }
  a_low_bit_halves(residuals, low_bits, frames - 1)
}

pub proof fn zero_bits_are_limited(residuals: [Int], low_bits: LowBits, frames: Int) {
  require frames >= 0

  claim zero_bits(residuals, low_bits, frames) <= all_zero_bits(residuals, low_bits)
  claim if frames >= residuals.size {
    zero_bits(residuals, low_bits, frames) == all_zero_bits(residuals, low_bits)
  }
}
