// Rotates a pair of integers by lifting. Each of three steps adds a rounded multiple of one value
// to the other, so subtracting the same amounts in the opposite order undoes it exactly.
//
// The operators wrap so that the vector loops have no guards, and so that a forged recording can't
// make the decoder panic. `rotation_is_exact` shows that nothing wraps within `max_magnitude`.

import ./rows { Row, block_frames, is_bounded }

// An angle, as the tangent of its half in 256ths. The ends are 45 degrees each way, which is enough
// to separate any pair, since a further quarter turn only swaps the two and changes a sign.
pub type Angle = i32 where -max_angle <= it <= max_angle
pub const max_angle = 106

// The angle's sine, to the nearest 256th.
pub fn sine_of(angle: Angle) -> i32 {
  claim -181 <= result <= 181

  divisor = 65_536 + angle * angle
  (131_072 * angle + divisor / 2).floor_div(divisor)
}

// Multiplies by a number of 256ths, and rounds to the nearest integer.
inline fn scale(value: i32, factor: i32) -> i32 {
  claim if fits_i32(value * factor) and fits_i32(value * factor + 128) {
    result == exact_scale(value, factor)
  }

  (value *% factor +% 128) >> 8
}

spec fn fits_i32(number: Int) -> Bool { -(1 << 31) <= number < 1 << 31 }

pub inline fn rotate(first: i32, second: i32, angle: Angle) -> (i32, i32) {
  sine = sine_of(angle)
  sheared = first +% scale(second, angle)
  new_second = second -% scale(sheared, sine)
  (sheared +% scale(new_second, angle), new_second)
}

pub inline fn unrotate(first: i32, second: i32, angle: Angle) -> (i32, i32) {
  sine = sine_of(angle)
  sheared = first -% scale(second, angle)
  old_second = second +% scale(sheared, sine)
  (sheared -% scale(old_second, angle), old_second)
}

pub simd fn rotate_rows(edit first: Row, edit second: Row, angle: Angle) {
  claim every i in 0..block_frames {
    (first[i], second[i]) == rotate(old first[i], old second[i], angle)
  }

  for i in 0..block_frames { (first[i], second[i]) = rotate(first[i], second[i], angle) }
}

pub simd fn unrotate_rows(edit first: Row, edit second: Row, angle: Angle) {
  claim every i in 0..block_frames {
    (old first[i], old second[i]) == rotate(first[i], second[i], angle)
  }

  for i in 0..block_frames { (first[i], second[i]) = unrotate(first[i], second[i], angle) }
}

// The same three steps on unlimited integers.
pub spec fn exact_rotation(first: Int, second: Int, angle: Angle) -> (Int, Int) {
  sheared = first + exact_scale(second, angle)
  new_second = second - exact_scale(sheared, sine_of(angle))
  (sheared + exact_scale(new_second, angle), new_second)
}

pub spec fn exact_scale(value: Int, factor: Int) -> Int { (value * factor + 128).floor_div(256) }

// Whether (x, y) is the exact rotation of (a, b), if those are within `max_magnitude`.
pub spec fn is_rotated(a: Int, b: Int, angle: Angle, x: Int, y: Int) -> Bool {
  if is_bounded(a) and is_bounded(b) { (x, y) == exact_rotation(a, b, angle) }
}

pub proof fn rotation_is_reversible(first: i32, second: i32, angle: Angle) {
  spec rotated = rotate(first, second, angle)
  claim unrotate(rotated.0, rotated.1, angle) == (first, second)
}

pub proof fn rotation_is_exact(first: i32, second: i32, angle: Angle) {
  spec rotated = rotate(first, second, angle)

  claim is_rotated(first, second, angle, rotated.0, rotated.1)

  if not (is_bounded(first) and is_bounded(second)) { return }
  spec sheared = first + exact_scale(second, angle)
  spec new_second = second - exact_scale(sheared, sine_of(angle))

  // The first and last steps multiply by the angle.
  product_is_within(second, 1 << 23, angle, max_angle)
  product_is_within(new_second, 1 << 24, angle, max_angle)

  // This is the product that sets `max_magnitude`: it comes within 0.1% of 2^31.
  product_is_within(sheared, 362 << 15, sine_of(angle), 181)
}

pub proof fn product_is_within(a: Int, a_limit: Int, b: Int, b_limit: Int) {
  require -a_limit <= a <= a_limit, -b_limit <= b <= b_limit

  claim -a_limit * b_limit <= a * b <= a_limit * b_limit
}
