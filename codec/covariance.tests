import random

// The second joint moves half as far as the first, the third mirrors the first, and the last is
// still.
fn coupled_joints() -> Covariance {
  readings = [0, 30, 10, 80, 20].flat_map(x => copy [i32(2 * x), i32(x + 500), i32(-2 * x), 7][..])
  Covariance.measure(readings, 4, 1)
}

test "joints that move together are found, with the angle between them" {
  covariance = coupled_joints()
  expect covariance.coupling(0, 1) == 1.0 and covariance.coupling(0, 3) == 0.0
  expect covariance.separating_angle(0, 1) == 60  // 26.6 degrees, whose tangent is a half.
  expect covariance.separating_angle(0, 2) == -106
  expect covariance.separating_angle(0, 3) == 0
}

test "the suggested rotation moves the shared motion into one channel" {
  var covariance = coupled_joints()
  covariance.rotate(Rotation { first: 0, second: 1, angle: 60 })
  expect covariance.products[1][1] < covariance.products[0][0] / 10_000.0
  expect covariance.separating_angle(0, 1) == 0
}

test "a recording that's shorter than the lag suggests nothing" {
  expect Covariance.measure([1, 2, 3, 4], 2, 8).coupling(0, 1) == 0.0
}

test "the sums are those of a plain loop" (width: u8, frames: u8, seed: u32) {
  var rng = random.new(seed)
  (channels, lag) = (Int(width) % 20 + 1, rng.between(1, 16))
  readings = List.filled_by(Int(frames) * channels, _ => i32(rng.below(1 << 20)))
  var products = List.filled(channels, List.filled(channels, 0.0))
  for frame in 2 * lag..Int(frames) {
    accelerations = List.filled_by(channels, channel => {
      at = frame * channels + channel
      F64(readings[at] - 2 * readings[at - lag * channels] + readings[at - 2 * lag * channels])
    })

    for one in 0..channels {
      for other in 0..channels {
        products[one][other] += accelerations[one] * accelerations[other]
      }
    }
  }

  expect Covariance.measure(readings, channels, lag).products == products
}

test "the suggested angle separates any pair, to within its rounding" (readings: [i16; 10]) {
  var covariance = Covariance.measure(readings.map(reading => i32(reading)), 2, 1)
  covariance.rotate(Rotation { first: 0, second: 1, angle: covariance.separating_angle(0, 1) })
  products = covariance.products
  expect products[0][1].abs() <= (products[0][0] + products[1][1]) / 256.0
}
