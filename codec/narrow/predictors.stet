// A lane holds its predictor as a position in prediction.stet's table. This names those positions,
// and works the table's columns out from them, since looking one up would take a load in each lane.

import ../prediction { Predictor, predictor_count }

pub const level_1 = Int(Predictor.level_1)
pub const level_2 = Int(Predictor.level_2)
pub const level_4 = Int(Predictor.level_4)
pub const level_16 = Int(Predictor.level_16)

// The trends follow steps. They come after the levels, in the order of their shifts.
pub const first_trend = Int(Predictor.trend_1)
pub const trend_count = predictor_count - first_trend

// Returns 1 for a trend and 0 for a level. There are four of each, so that's a position's top bit.
pub inline fn trend_bit(position: i16) -> i16 {
  claim if 0 <= position < predictor_count {
    (result != 0) == Predictor.all[position].follows_steps
  }

  position >> 2
}

// A position's other two bits are its shift, except for `level_16`.
pub inline fn shift_of(position: i16) -> i16 {
  claim if 0 <= position < predictor_count { result == Predictor.all[position].shift }

  if position == i16(level_16) { i16(Predictor.level_16.shift) } else { position & 3 }
}
