import random { Rng }

type Width = Int where 0 <= it <= 14

// Reads the same rows with rice.stet. Returns none where `read_group` should.
fn plain_read(input: [u8], size: Int, count: FrameCount) -> (Size, List<(u8, List<i32>)>)? {
  var at = 0, rows = List<(u8, List<i32>)>(), residuals = [i32(0); block_frames]
  for _ in 0..size {
    header = try input.get(at)
    at += 1 + try rice.read(input[at + 1..], count, parse_row_header(header).1, edit residuals)
    for frame in 0..count {
      total = residuals[..=frame].sum(residual => Int(residual))
      if max(Int(residuals[frame]).abs(), total.abs()) > 16_383 { return none }
    }

    rows.push((header / 32, copy residuals[..count]))
  }

  (at, rows)
}

fn expect_same_rows(input: [u8], size: GroupSize, count: FrameCount) {
  var scratch = Scratch(), group = ResidualGroup {}
  end = read_group(input, 0, size, count, edit scratch, edit group)
  rows = List.filled_by(
    size,
    channel => (
      group.predictors[channel],
      List.filled_by(count, frame => i32(group.halves[frame / lanes][channel][frame % lanes])),
    ),
  )

  expect end.map(at => (at, copy rows)) == plain_read(input, size, count)
}

fn random_rows(size: Int, count: FrameCount, width: Width, edit rng: Rng) -> List<u8> {
  var output = List<u8>()
  for _ in 0..size {
    var residuals = [i32(0); block_frames]
    limit = (1 << rng.below(width + 1)) - 1
    for frame in 0..count { residuals[frame] = i32(rng.between(-limit, limit)) }
    if rng.chance(0.3) {
      residuals[rng.below(count)] = i32(rng.between(-9 * limit, 9 * limit))
    }

    coding = rice.plan(residuals, count).coding
    output.push(u8(32 * rng.below(8) + if coding is :rice(bits) { bits } else { 31 }))
    rice.write(residuals, count, coding, edit output)
  }

  output
}

test "rows are read as rice.stet reads them, even if they're damaged" (
  size: GroupSize,
  count: FrameCount,
  width: Width,
  seed: u32,
) {
  var rng = random.new(seed)
  for frames in [count, block_frames] {
    var input = random_rows(size, frames, width, edit rng)
    for _ in 0..rng.below(2 * margin) { input.push(u8(rng.below(256))) }
    expect_same_rows(input, size, frames)
    input[rng.below(input.size)] ^= u8(1) << rng.below(8)
    expect_same_rows(input, size, frames)
    expect_same_rows(input[..rng.below(input.size)], size, frames)
  }
}

test "rows on each side of what's usual are read" {
  // With every low bit set, the first few quotients take these many 0 bits, and the rest none.
  (quotient, repeats) = each((14, 1), (15, 1), (13, 8), (7, 15), (3, 64))
  low_bits = each(0..6)
  var residuals = [i32(0); block_frames], input = [u8(low_bits)].list()
  for frame in 0..block_frames {
    code = ((if frame < repeats { quotient + 1 } else { 1 }) << low_bits) - 1
    residuals[frame] = i32(if code % 2 == 0 { code / 2 } else { -(code + 1) / 2 })
  }

  rice.write(residuals, block_frames, :rice(low_bits), edit input)
  input.grow_by(margin, 0)
  expect plain_read(input, 1, block_frames) is not none
  expect_same_rows(input, 1, block_frames)
}
