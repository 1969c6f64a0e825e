import ../../tests/helpers/gathering { gathering }
import ../lifting
import ./vectors { vector_of }

type Value = i16 where -narrow_limit <= it <= narrow_limit

test "a pair is rotated as it is in 32 bits, and comes back" (a: Value, b: Value, angle: Angle) {
  var first: Vector = [a; lanes], second: Vector = [b; lanes]
  rotate(edit first, edit second, turn_of(angle))
  expect (i32(first[7]), i32(second[7])) == lifting.rotate(a, b, angle)
  unrotate(edit first, edit second, turn_of(angle))
  expect (first[7], second[7]) == (a, b)
}

test "the widest range that fits comes close to the limit, and stays within it" {
  sensor = Sensor(16, -4032, 4032)
  expect fit_16_bits(sensor, gathering(16))
  expect not fit_16_bits(sensor, gathering(16), more: 1)
  expect not fit_16_bits(Sensor(16, -4033, 4033), gathering(16))

  model = Model.from_rotations(sensor, gathering(16)) else panic("there is room")
  joints = List.filled(16, [vector_of(_ => 4032); 2 * strip_blocks])
  var strips = copy joints
  separate(model, edit strips, 3)
  expect 16_000 < strips[0][5][31] <= narrow_limit
  expect strips[0][6] == joints[0][6]
  combine(model, edit strips, 3)
  expect strips == joints
}

test "rotations only use up the room if they build on each other" {
  sensor = Sensor(24, 0, 4095)
  chain = List.filled(240, Rotation { first: 0, second: 1, angle: 50 })
  spread =
    List.filled_by(240, i => Rotation { first: u8(i % 12), second: u8(i % 12 + 12), angle: 50 })
  expect fit_16_bits(sensor, chain[..120]) and not fit_16_bits(sensor, chain)
  expect fit_16_bits(sensor, spread)
  expect not fit_16_bits(Sensor(1, 0, 65_535), [])
}
