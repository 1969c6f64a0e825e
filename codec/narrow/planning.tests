import random { Rng }

import ../prediction
import ../rice
import ./vectors { narrow_limit }

// Checks each lane that fits against the 32-bit code, and returns how many do.
fn check_plans(window: [Vector], counts: Vector) -> Int {
  var codes = [[u16(0); lanes]; block_frames], residuals = [i32(0); block_frames]
  plans = plan(window, counts, edit codes)
  for lane in 0..lanes {
    if plans.fits[lane] == 0 { continue }
    (before, row) = widened_rows(window, lane)
    predictor = prediction.predict(before, row, counts[lane], edit residuals)
    expected = rice.plan(residuals, counts[lane])
    expect plans.predictors[lane] == Int(predictor)
    expect plans.sizes[lane] == 1 + expected.size
    expect plans.low_bits[lane] == if expected.coding is :rice(bits) { bits } else { 31 }
    for frame, residual in residuals {
      expect codes[frame][lane] == if residual >= 0 { 2 * residual } else { -2 * residual - 1 }
    }
  }

  plans.fits.count(fits => fits != 0)
}

// Rows that drift, jitter and leap by up to about `2^bits`, some of them at the limits.
fn random_window(bits: Int, edit rng: Rng) -> List<Vector> {
  var window = List.filled(window_size, zeros)
  for lane in 0..lanes {
    var position = rng.between(-17_000, 17_000)
    speed = rng.between(-1, 1) * rng.below(1 << rng.below(bits + 1))
    (noise, leap_at) = (1 << rng.below(bits + 1), rng.below(2 * window_size))
    for frame in 0..window_size {
      position += speed
        + if frame == leap_at { rng.between(-1, 1) * rng.below(64 << bits) } else { 0 }
      window[frame][lane] = i16((position + rng.below(noise)).clamp(-narrow_limit, narrow_limit))
    }
  }

  window
}

type Bits = Int where 0 <= it <= 10

test "each row that fits is planned as it is in 32 bits" (bits: Bits, seed: u32) {
  var rng = random.new(seed)
  window = random_window(bits, edit rng)
  fitting = check_plans(window, vector_of(_ => block_frames))
  if bits <= 5 { expect fitting == lanes }
  _ = check_plans(window, vector_of(_ => i16(rng.between(1, 1 << rng.below(7)))))
}

test "a leap to the limit of a row's travel fits at any frame, and one more doesn't" {
  leap = each(-max_travel - 1, -max_travel, max_travel, max_travel + 1)
  first = each(8, 40)
  window = List.filled_by(window_size, frame => {
    vector_of(lane => i16(leap.sign() * narrow_limit - if frame < first + lane { leap } else { 0 }))
  })

  expect check_plans(window, vector_of(_ => block_frames))
    == if leap.abs() > max_travel { 0 } else { lanes }
}
