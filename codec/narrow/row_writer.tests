import random

import ../rice
import ./vectors { vector_of }

fn expect_same_bytes(codes: [Int], low_bits: NarrowLowBits) {
  var residuals = [i32(0); block_frames], expected = List<u8>(), output = [u8(255); row_room]
  for frame, code in codes {
    residuals[frame] = i32(if code % 2 == 0 { code / 2 } else { -(code + 1) / 2 })
  }

  rice.write(residuals, codes.size, :rice(low_bits), edit expected)

  early = vector_of(lane => i16.wrap(codes.get(lane) else 0))
  late = vector_of(lane => i16.wrap(codes.get(lanes + lane) else 0))
  write_codes(early, late, codes.size, low_bits, proof_only([]), edit output)
  expect output[..expected.size] == expected
}

test "a row's bytes are those of rice.stet" (
  count: FrameCount,
  low_bits: NarrowLowBits,
  seed: u32,
) {
  var rng = random.new(seed)
  limit = min(4 << low_bits, 65_536)
  expect_same_bytes(List.filled_by(count, _ => rng.below(limit)), low_bits)
}

test "quotients can fill all of their 256 bits" {
  expect_same_bytes(List.filled(64, 3), 0)
  expect_same_bytes([192].list() + List.filled(63, 0), 0)
  expect_same_bytes(List.filled(63, 1) + [385], 1)
}
