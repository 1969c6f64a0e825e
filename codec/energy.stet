// Proves that one rotation by lifting adds little to the sum of its pair's squares. None of this
// runs.
//
// Without its rounding, lifting would be a matrix that's very nearly a rotation. The proof limits
// how far that matrix can stretch a pair, and then how far rounding can move the result.

import ./lifting { Angle, exact_rotation, exact_scale, product_is_within, sine_of }

pub proof fn rotation_adds_little(a: Int, b: Int, angle: Angle) {
  spec x = exact_rotation(a, b, angle).0
  spec y = exact_rotation(a, b, angle).1

  claim 128 * (x * x + y * y) <= 129 * (a * a + b * b) + 128 * 4095

  spec unrounded_x = diagonal(angle) * a + upper(angle) * b
  spec unrounded_y = diagonal(angle) * b - lower(angle) * a
  matrix_is_nearly_a_rotation(angle)
  matrix_stretches_little(a, b, diagonal(angle), upper(angle), lower(angle))
  rounding_moves_little(a, b, angle, sine_of(angle))
  square_of_nearby(x, unrounded_x, 2)
  square_of_nearby(y, unrounded_y, 1)
}

// The matrix is [diagonal, upper; -lower, diagonal], divided by `unit`.
const unit = 1 << 24

spec fn diagonal(angle: Angle) -> Int { unit - 256 * Int(sine_of(angle)) * angle }
spec fn upper(angle: Angle) -> Int { (131_072 - Int(sine_of(angle)) * angle) * angle }
spec fn lower(angle: Angle) -> Int { 65_536 * Int(sine_of(angle)) }

// To within 1/512, the columns are no longer than 1 and are at right angles.
spec fn is_nearly_a_rotation(d: Int, u: Int, l: Int) -> Bool {
  slack = unit * unit / 512
  d * d + l * l <= 513 * slack and d * d + u * u <= 513 * slack and -slack <= d * (u - l) <= slack
}

proof fn matrix_is_nearly_a_rotation(angle: Angle) {
  claim is_nearly_a_rotation(diagonal(angle), upper(angle), lower(angle))
}

proof fn matrix_stretches_little(a: Int, b: Int, d: Int, u: Int, l: Int) {
  require is_nearly_a_rotation(d, u, l)

  spec x = d * a + u * b
  spec y = d * b - l * a
  spec slack = unit * unit / 512

  claim x * x + y * y <= 514 * slack * (a * a + b * b)

  // Multiplied out, each term has one of the factors that `is_nearly_a_rotation` limits.
  prove x * x + y * y
    == (d * d + l * l) * (a * a) + (d * d + u * u) * (b * b) + (d * (u - l)) * (2 * a * b)
  product_is_within(d * (u - l), slack, 2 * a * b, a * a + b * b)
}

proof fn rounding_moves_little(a: Int, b: Int, angle: Int, sine: Int) {
  require -106 <= angle <= 106, -181 <= sine <= 181

  spec sheared = a + exact_scale(b, angle)
  spec y = b - exact_scale(sheared, sine)
  spec x = sheared + exact_scale(y, angle)
  spec d = unit - 256 * sine * angle

  claim -unit <= unit * y - (d * b - 65_536 * sine * a) <= unit
  claim -2 * unit <= unit * x - (d * a + (131_072 - sine * angle) * angle * b) <= 2 * unit
}

proof fn square_of_nearby(value: Int, unrounded: Int, distance: Int) {
  require -distance * unit <= unit * value - unrounded <= distance * unit

  claim 512 * unit * unit * (value * value)
    <= 513 * (unrounded * unrounded) + 512 * 513 * unit * unit * (distance * distance)

  spec error = unit * value - unrounded
  square_is_nonnegative(unrounded - 512 * error)
}

proof fn square_is_nonnegative(a: Int) { claim a * a >= 0 }
