// Proves that scanning a usual row, and adding up its weights, gives its residuals. None of this
// runs.

part of row_reader

spec fn is_unchanged(group: ResidualGroup, earlier: ResidualGroup, channel: Int) -> Bool {
  require 0 <= channel < run

  group.predictors[channel] == earlier.predictors[channel]
    and group.halves[0][channel] == earlier.halves[0][channel]
    and group.halves[1][channel] == earlier.halves[1][channel]
}

spec fn changes_only(group: ResidualGroup, earlier: ResidualGroup, channel: Int) -> Bool {
  group.predictors == earlier.predictors
    and every other in 0..run { other == channel or is_unchanged(group, earlier, other) }
}

spec fn lists_usual_ones(ones: Ones, bytes: [u8], count: Int) -> Bool {
  lists_ones(ones, bytes, count)
    and bytes.size == margin
    and count <= ones_before(bytes, 8 * usual_bytes)
}

spec fn is_scanned(coded: Coded, low_bits: u8, ones: Ones) -> Bool {
  opaque
  coded.coding is :rice(bits)
    and bits == low_bits
    and lists_usual_ones(ones, coded.quotients(), coded.count)
}

proof fn word_adds_its_ones(bytes: [u8], at: Int) {
  require 0 <= at, at + 8 <= bytes.size

  claim ones_before(bytes, 8 * (at + 8))
    == ones_before(bytes, 8 * at) + bytes.load_le64(at).count_ones()

  spec word = bytes.load_le64(at)
  word_has_its_bytes(bytes, at)
  prove every count in 0..9 {
    ones_before(bytes, 8 * (at + count)) == ones_before(bytes, 8 * at) + ones_in_bytes(word, count)
  } by {
    if count > 0 { byte_adds_its_ones(bytes, at + count - 1, 8) }
  }

  word_has_its_ones(word)
}

spec fn ones_in_bytes(word: u64, count: Int) -> Int {
  require 0 <= count <= 8

  if count == 0 {
    0
  } else {
    ones_in_bytes(word, count - 1) + u8.wrap(word >> (8 * (count - 1))).count_ones()
  }
}

proof fn word_has_its_ones(word: u64) { claim ones_in_bytes(word, 8) == word.count_ones() }

proof fn word_has_its_bytes(bytes: [u8], at: Int) {
  require 0 <= at, at + 8 <= bytes.size

  claim every byte in 0..8 {
    u8.wrap(bytes.load_le64(at) >> (8 * byte)) == bytes[at + byte]
  }
}

proof fn last_one_ends_its_byte(bytes: [u8], last: u8) {
  require last / 8 < bytes.size, bytes[last / 8] >> (last % 8) == 1

  claim ones_before(bytes, 8 * (last / 8) + 8) == ones_before(bytes, last) + 1

  byte_adds_its_ones(bytes, last / 8, last % 8)
  byte_adds_its_ones(bytes, last / 8, 8)
  top_bit_adds_one(bytes[last / 8], last % 8)
}

proof fn top_bit_adds_one(byte: u8, bit: u8) {
  require bit < 8, byte >> bit == 1

  claim ones_below(byte, 8) == ones_below(byte, bit) + 1
}

proof fn low_bits_are_clear(word: u64, count: FrameCount, bit: Int) {
  require word <<% (block_frames - count) == 0, 0 <= bit < count

  claim (word >> bit) & 1 == 0 by bits
}

proof fn plane_is_loaded(coded: Coded, planes: [u8], index: Int) {
  require planes.size == margin, planes.is_prefix_of(coded.bytes), 0 <= index < usual_low_bits

  spec at = index * plane_size(coded.count)

  claim every frame in 0..block_frames {
    ((planes.load_le64(at) >> frame) & 1 == 1) == coded.plane_has(index, frame)
  }

  loaded_bytes_are_bits(planes.load_le64(at), coded.bytes, at)
}

// What a code's first few bits come to, as part of its residual's size.
spec fn weight_of(code: Int, low_bits: Int, planes: Int) -> Int {
  if low_bits == 0 { return residual_of(code) }
  match low_bits - planes {
    4 => 8 * code
    3 => 4 * code
    2 => 2 * code
    else => code
  }
}

// Whether this is the weight of a quotient and its first few planes, apart from its sign.
spec fn is_weighed(coded: Coded, frame: Int, planes: Int, weight: i8) -> Bool {
  opaque
  used = min(planes, max(coded.low_bits() - 1, 0))
  code = coded.code(frame, used)
  0 <= code < 120 and weight < 120 and weight == weight_of(code, coded.low_bits(), used)
}

proof fn spacing_is_weighed(coded: Coded, frame: Int, spacing: u8) {
  require coded.low_bits() <= usual_low_bits,
    1 <= spacing <= usual_quotient + 1,
    spacing == coded.code(frame, 0) + 1

  claim is_weighed(
    coded,
    frame,
    0,
    weights_by_low_bits[coded.low_bits()].by_spacing[Int(spacing & 15)],
  )
}

proof fn plane_is_weighed(coded: Coded, frame: Int, index: Int, weight: i8) {
  require coded.low_bits() <= usual_low_bits,
    0 <= frame < block_frames,
    0 <= index < usual_low_bits - 1
  require is_weighed(coded, frame, index, weight)

  spec more = weights_by_low_bits[coded.low_bits()].by_plane[index][frame]

  claim is_weighed(
    coded,
    frame,
    index + 1,
    if coded.plane_has(index, frame) { weight +% more } else { weight },
  )
}

proof fn sign_is_weighed(coded: Coded, frame: Int, size: i8, plane: u64) {
  require coded.coding is :rice(bits) and bits <= usual_low_bits, 0 <= frame < block_frames
  require is_weighed(coded, frame, usual_low_bits - 1, size)

  spec weights = weights_by_low_bits[coded.low_bits()]

  require ((plane >> frame) & 1 == 1) == coded.plane_has(weights.sign_plane, frame)

  claim coded.residual(frame)
    == if ((plane & weights.sign_mask) >> frame) & 1 == 1 { -1 -% size } else { size }
}

proof fn bytes_have_small_totals(residuals: [Int]) {
  require residuals.size <= block_frames, are_within(residuals, 128)

  claim have_small_totals(residuals)

  prove every count in 0..residuals.size + 1 { total(residuals, count).abs() <= 128 * count }
}
