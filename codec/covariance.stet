// Measures how channels vary together, to suggest rotations. Floats are safe here, since a
// suggestion is only ever judged by the bytes that it saves.

import ./lifting { Angle, max_angle }
import ./model { Rotation }
import ./sensor { ChannelCount }

// For each pair of channels, the sum of the products of their accelerations.
pub type Covariance { products: List<List<F64>> }
  claim every sums in @products { sums.size == @products.size }

pub spec fn Covariance.channels(self) -> Int { @products.size }

// Measures valid readings, by comparing frames that are `lag` apart. It looks at accelerations
// because prediction already removes a joint's position and any steady speed.
pub simd fn Covariance.measure(readings: [i32], channels: ChannelCount, lag: Size) -> Covariance {
  claim result.channels() == channels
  claim never panics
  claim terminates

  groups = channels.ceil_div(group_size)
  var squares = List.filled(groups * groups, [[0.0; group_size]; group_size])
  var accelerations = List.filled(batch_frames * groups * group_size, 0.0)
  frames = readings.size / channels
  for start in 2 * lag..frames by batch_frames {
    count = min(batch_frames, frames - start)
    for frame in start..start + count {
      now = readings[frame * channels..][..channels]
      earlier = readings[(frame - lag) * channels..][..channels]
      earliest = readings[(frame - 2 * lag) * channels..][..channels]
      edit row = accelerations[(frame - start) * groups * group_size..][..channels]
      for channel in 0..channels {
        row[channel] = F64(now[channel]) - 2.0 * F64(earlier[channel]) + F64(earliest[channel])
      }
    }

    for first in 0..groups {
      for second in first..groups {
        add_products(
          accelerations,
          count,
          groups,
          first,
          second,
          edit squares[first * groups + second],
        )
      }
    }
  }

  // The matrix is symmetric, so only one side of it was worked out.
  products = List.filled_by(channels, one => List.filled_by(channels, other => {
    (first, second) = (min(one, other), max(one, other))
    squares[first / group_size * groups + second / group_size][first % group_size][second
      % group_size]
  }))

  Covariance { products }
}

// The sums for one pair of groups of channels stay in registers through a batch of frames.
const group_size = 8
const batch_frames = 96  // With 64 or fewer, the loop over them is unrolled and runs slower.
type Square = [[F64; group_size]; group_size]

inline fn add_products(
  accelerations: [F64],
  frames: Size,
  groups: Size,
  first: Size,
  second: Size,
  edit square: Square,
) {
  var sums = [[0.0; group_size]; group_size]
  for i in 0..group_size {
    for j in 0..group_size { sums[i][j] = square[i][j] }
  }

  for frame in 0..frames {
    ones = accelerations[(frame * groups + first) * group_size..][..group_size]
    others = accelerations[(frame * groups + second) * group_size..][..group_size]
    for i in 0..group_size {
      for j in 0..group_size { sums[i][j] += ones[i] * others[j] }
    }
  }

  for i in 0..group_size {
    for j in 0..group_size { square[i][j] = sums[i][j] }
  }
}

// The square of the correlation: 0 for unrelated channels, and 1 if either determines the other.
pub fn Covariance.coupling(self, first: u8, second: u8) -> F64 {
  proved require first < @channels() and second < @channels()

  claim never panics
  claim terminates

  variances = @products[first][first] * @products[second][second]
  if variances > 0.0 { @products[first][second].powi(2) / variances } else { 0.0 }
}

// The smallest rotation that leaves two channels uncorrelated.
pub fn Covariance.separating_angle(self, first: u8, second: u8) -> Angle {
  proved require first < @channels() and second < @channels()

  claim never panics
  claim terminates

  shared = @products[first][second]
  if shared == 0.0 { return 0 }

  // Equal variances make the quotient infinite, which gives 45 degrees.
  radians = (2.0 * shared / (@products[first][first] - @products[second][second])).atan() / 2.0

  // That's always in range, and any angle would be safe to suggest.
  i32((256.0 * (radians / 2.0).tan()).round().to_int_clamped(-max_angle, max_angle))
}

// Follows a rotation of the channels, without measuring them again.
pub fn Covariance.rotate(edit self, rotation: Rotation) {
  proved require rotation.second < @channels()

  claim @channels() == (old self).channels()
  claim never panics
  claim terminates

  Rotation { first, second, angle } = rotation
  radians = 2.0 * (F64(angle) / 256.0).atan()
  (sine, cosine) = (radians.sin(), radians.cos())
  for edit sums in @products {
    (sums[first], sums[second]) = turned(sums[first], sums[second], sine, cosine)
  }

  for other in 0..@products.size {
    (x, y) = turned(@products[first][other], @products[second][other], sine, cosine)
    @products[first][other] = x
    @products[second][other] = y
  }
}

fn turned(x: F64, y: F64, sine: F64, cosine: F64) -> (F64, F64) {
  (x * cosine + y * sine, y * cosine - x * sine)
}
