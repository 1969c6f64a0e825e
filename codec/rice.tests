import random

// Follows the format one bit at a time, with none of the real code.
fn plain_write(residuals: [i32], low_bits: Int) -> List<u8> {
  codes = residuals.map(residual => if residual >= 0 {
    2 * Int(residual)
  } else {
    -2 * Int(residual) - 1
  })

  var bits = List<Int>()
  for bit in reverse 0..low_bits {
    for code in codes { bits.push((code >> bit) % 2) }
    while bits.size % 8 != 0 { bits.push(0) }
  }

  for code in codes {
    bits.grow_by(code >> low_bits, 0)
    bits.push(1)
  }

  var bytes = List.filled(bits.size.ceil_div(8), u8(0))
  for at, bit in bits { bytes[at / 8] += u8(bit << (at % 8)) }
  bytes
}

fn check_row(values: [i32]) {
  count = values.size
  var row = [i32(0); block_frames], written = List<u8>()
  row[..count].copy_from(values)
  chosen = plan(row, count)
  write(row, count, chosen.coding, edit written)
  expect written.size == chosen.size
  if chosen.coding is :rice(low_bits) { expect written == plain_write(values, low_bits) }

  row.fill(7)
  expect read(written + [255, 255], count, chosen.coding, edit row) == written.size
  expect row[..count] == values
  for size in 0..written.size {
    expect read(written[..size], count, chosen.coding, edit row) is none
  }
}

type Width = Int where 1 <= it <= 32

test "rows of any length and width match the plain format, and read back" (
  count: FrameCount,
  width: Width,
  seed: u32,
) {
  var rng = random.new(seed)
  check_row(List.filled_by(count, _ => i32.wrap(rng.next()) >> (32 - width)))
}

test "a lone spike, and a row of extremes, stay within the limit on quotients" {
  value = each(i32.min_value(), -97, -2, 0, 1, 96, 1 << 25, i32.max_value())
  check_row(List.filled(64, value))
  check_row(List.filled(each(0, 8, 63), i32(0)) + [value])
}

test "the format, worked by hand" {
  // The codes 6, 1 and 4 have the low bits 10, 01 and 00, and the quotients 1, 0 and 1.
  var row = [i32(0); block_frames]
  expect read([0b001, 0b010, 0b10_1_10], 3, :rice(2), edit row) == 3
  expect row[..3] == [3, -1, 2]
}

test "quotients that are too long or too many are refused" {
  var row = [i32(0); block_frames]
  expect read(List.filled(31, u8(0)) + [128], 1, :rice(0), edit row) == 32
  expect row[0] == -128
  expect read(List.filled(32, u8(0)) + [1], 1, :rice(0), edit row) is none
  expect read([0b11], 1, :rice(0), edit row) is none
}
