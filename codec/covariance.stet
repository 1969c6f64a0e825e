// Measures how channels vary together, to suggest rotations. Floats are safe here, since a
// suggestion is only ever judged by the bytes that it saves.

import ./lifting { Angle, max_angle }
import ./model { Rotation }

// For each pair of channels, the sum of the products of their accelerations.
pub type Covariance { products: List<List<F64>> }

// Measures valid readings, by comparing frames that are `lag` apart. It looks at accelerations
// because prediction already removes a joint's position and any steady speed.
pub simd fn Covariance.measure(readings: [i32], channels: Size, lag: Size) -> Covariance {
  var products = List.filled(channels, List.filled(channels, 0.0))
  var accelerations = List.filled(channels, 0.0)
  for frame in 2 * lag..readings.size / channels {
    now = readings[frame * channels..][..channels]
    earlier = readings[(frame - lag) * channels..][..channels]
    earliest = readings[(frame - 2 * lag) * channels..][..channels]
    for channel in 0..channels {
      accelerations[channel] =
        F64(now[channel]) - 2.0 * F64(earlier[channel]) + F64(earliest[channel])
    }

    for channel in 0..channels {
      acceleration = accelerations[channel]
      edit sums = products[channel][..channels]
      for other in 0..channels { sums[other] += acceleration * accelerations[other] }
    }
  }

  Covariance { products }
}

// The square of the correlation: 0 for unrelated channels, and 1 if either determines the other.
pub fn Covariance.coupling(self, first: u8, second: u8) -> F64 {
  variances = @products[first][first] * @products[second][second]
  if variances > 0.0 { @products[first][second].powi(2) / variances } else { 0.0 }
}

// The smallest rotation that leaves two channels uncorrelated.
pub fn Covariance.separating_angle(self, first: u8, second: u8) -> Angle {
  shared = @products[first][second]
  if shared == 0.0 { return 0 }

  // Equal variances make the quotient infinite, which gives 45 degrees.
  radians = (2.0 * shared / (@products[first][first] - @products[second][second])).atan() / 2.0
  angle = (256.0 * (radians / 2.0).tan()).round().to_int(-max_angle, max_angle)
  i32(angle else panic("half an arctangent is at most 45 degrees"))
}

// Follows a rotation of the channels, without measuring them again.
pub fn Covariance.rotate(edit self, rotation: Rotation) {
  Rotation { first, second, angle } = rotation
  radians = 2.0 * (F64(angle) / 256.0).atan()
  (sine, cosine) = (radians.sin(), radians.cos())
  for edit sums in @products {
    (sums[first], sums[second]) = turned(sums[first], sums[second], sine, cosine)
  }

  for other in 0..@products.size {
    (x, y) = turned(@products[first][other], @products[second][other], sine, cosine)
    @products[first][other] = x
    @products[second][other] = y
  }
}

fn turned(x: F64, y: F64, sine: F64, cosine: F64) -> (F64, F64) {
  (x * cosine + y * sine, y * cosine - x * sine)
}
