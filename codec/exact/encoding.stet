// Defines what the encoder writes for a row.

import ../prediction { step_fits }
import ../rice { Coding }
import ../rows { max_magnitude }
import ./codes { best_coding, best_coding_fits, can_code, codes_size, residual_limit }
import ./layout { codes_bytes }
import ./windows { Window, are_within }

pub spec fn best_residuals(window: Window) -> [Int] { window.residuals(window.best()) }
pub spec fn coding_of(window: Window) -> Coding { best_coding(best_residuals(window)) }

// The bytes that a row takes, with its header.
pub spec fn row_cost(window: Window) -> Int {
  opaque

  claim result >= 1

  1 + codes_size(best_residuals(window), coding_of(window))
}

pub const max_row_cost = 273

pub proof fn row_can_be_coded(window: Window) {
  require window.is_within(max_magnitude)

  spec residuals = best_residuals(window)

  claim are_within(residuals, residual_limit) and can_code(residuals, coding_of(window))
  claim row_cost(window) <= max_row_cost

  prove every frame in 0..residuals.size {
    -residual_limit <= residuals[frame] <= residual_limit
  } by {
    step_fits(window, window.best(), frame)
  }

  best_coding_fits(residuals)
}

// The part of a row's header that names its coding.
pub spec fn coding_field_of(coding: Coding) -> Int {
  if coding is :rice(low_bits) { low_bits } else { 31 }
}

pub spec fn header_of(window: Window) -> u8 {
  u8(32 * Int(window.best()) + coding_field_of(coding_of(window)))
}

pub spec fn row_bytes(window: Window) -> [u8] {
  opaque

  claim result.size == row_cost(window)

  [header_of(window)] + codes_bytes(best_residuals(window), coding_of(window))
}
