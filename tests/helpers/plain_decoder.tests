// A slow decoder that follows the format's description a frame and a bit at a time, and uses none
// of the package. Its numbers have 64 bits and never wrap, so it gives wrong readings, or panics,
// if anything overflowed in the real encoder.

type Reader { bytes: [u8], position: Int = 0 }

fn Reader.bits(edit self, count: Int) -> Int {
  var number = 0
  for bit in 0..count {
    number += ((Int(@bytes[@position / 8]) >> (@position % 8)) % 2) << bit
    @position += 1
  }

  number
}

fn Reader.signed(edit self, count: Int) -> Int {
  number = @bits(count)
  if number < 1 << (count - 1) { number } else { number - (1 << count) }
}

fn Reader.leb128(edit self) -> Int {
  low = @bits(7)
  if @bits(1) == 0 { low } else { low + 128 * @leb128() }
}

fn Reader.residuals(edit self, count: Int, low_bits: Int) -> List<Int> {
  var codes = List.filled(count, 0)
  if low_bits == 31 { return codes }
  for _ in 0..low_bits {
    for edit code in codes { code = 2 * code + @bits(1) }
    @position = @position.round_up(8)
  }

  for edit code in codes {
    while @bits(1) == 0 { code += 1 << low_bits }
  }

  @position = @position.round_up(8)
  codes.map(unzigzag)
}

fn unzigzag(code: Int) -> Int {
  if code % 2 == 0 { code / 2 } else { -(code + 1) / 2 }
}

// Panics if the real coder couldn't have held the number.
fn narrow(number: Int) -> Int { i32(number) }

fn Reader.extend_track(edit self, edit track: List<Int>, count: Int) {
  low_bits = @bits(5)
  predictor = @bits(3)
  window = [1, 2, 4, 16, 1, 2, 4, 8][predictor]
  carry = if predictor >= 4 { 1 } else { 0 }

  var sum = window / 2
  for at in track.size - window..track.size { sum += track[at] - carry * track[at - 1] }
  for residual in @residuals(count, low_bits) {
    track.push(carry * track[track.size - 1] + narrow(sum).floor_div(window) + residual)
    sum += residual
  }
}

fn rounded(value: Int, factor: Int) -> Int { narrow(value * factor + 128).floor_div(256) }

fn unrotate(edit frame: [Int], first: Int, second: Int, angle: Int) {
  sine =
    (256.0 * (2.0 * (F64(angle) / 256.0).atan()).sin()).round().to_int() else panic("it's finite")
  frame[first] -= rounded(frame[second], angle)
  frame[second] += rounded(frame[first], sine)
  frame[first] -= rounded(frame[second], angle)
}

// The index of each gap's first reading, and its number of frames.
fn Reader.gaps(edit self) -> List<(Int, Int)> {
  size = @leb128()
  end = @position + 8 * size
  var gaps = List<(Int, Int)>(), start = -1
  while @position < end {
    code = @leb128()
    start += 1 + code / 2
    gaps.push((start, if code % 2 == 1 { 2 + @leb128() } else { 1 }))
  }

  gaps
}

pub fn decode(bytes: [u8]) -> List<i32> {
  var reader = Reader { bytes: bytes[4..] }
  channels = reader.bits(8)
  low = reader.signed(32)
  center = (low + reader.signed(32) + 1).floor_div(2)
  has_mark = bytes.starts_with("HMT2")
  mark = if has_mark { reader.signed(32) } else { 0 }
  rotation_count = reader.bits(16)
  rotations =
    List.filled_by(rotation_count, _ => (reader.bits(8), reader.bits(8), reader.signed(8)))
  gaps = if has_mark { reader.gaps() } else { List<(Int, Int)>() }
  frames = reader.leb128()
  if frames == 0 { return [] }

  var tracks = List.filled_by(channels, _ => List.filled(64, unzigzag(reader.leb128())))
  for start in 0..frames by 64 {
    for edit track in tracks { reader.extend_track(edit track, min(64, frames - start)) }
  }

  var readings = List<i32>()
  for time in 0..frames {
    var frame = tracks.map(track => track[64 + time])
    for (first, second, angle) in reverse rotations { unrotate(edit frame, first, second, angle) }
    for value in frame { readings.push(i32(value + center)) }
  }

  for (start, length) in gaps {
    for frame in 0..length { readings[start + frame * channels] = i32(mark) }
  }

  readings
}
