import handmotion { Limit, TooLarge, decode }
import random { Rng }

import ../tests/helpers/still { sealed }

// With a mark, it has some short gaps and a long one.
fn sample(mark: i32? = none) -> List<u8> {
  rotations = [
    Rotation { first: 0, second: 2, angle: 106 },
    Rotation { first: 1, second: 2, angle: -9 },
  ]
  model =
    Model.from_rotations(Sensor(3, -100, 900, mark), rotations) else panic("the model is valid")
  encode(model, List.filled_by(3 * 70, at => {
    reading = i32(4 * at + at * at % 7)
    if at % 17 == 0 or (at > 100 and at % 3 == 1) { mark else reading } else { reading }
  }))
}

// Two channels from 0 to 100, and one rotation of 45 degrees.
const header: List<u8> = concat(["HMT1", [2, 0, 0, 0, 0, 100, 0, 0, 0, 1, 0, 0, 1, 106]])

test "the format, worked by hand" {
  // Centered on 50 and rotated, the frames are (14, 0) and (15, 0). So the first row has the codes
  // 0 and 2, with no low bits, and the second is all zero.
  encoded = sealed(header + [2, 28, 0, 0, 0b100_1, 31])
  recording = decode(encoded)
  expect recording.readings == [60, 60, 60, 61]
  expect encode(recording.model, recording.readings) == encoded
  expect encode(recording.model, []) == sealed(header + [0])
}

// The same model, with the mark -2.
const marked_header: List<u8> =
  concat(["HMT2", [2, 0, 0, 0, 0, 100, 0, 0, 0, 254, 255, 255, 255, 1, 0, 0, 1, 106]])

test "a saved model with a mark, worked by hand" {
  saved = sealed(marked_header + [0, 0])
  model = decode(saved).model
  expect model.sensor == Sensor(2, 0, 100, mark: -2)
  expect encode(model, []) == saved
}

test "a recording with a gap, worked by hand" {
  // The second reading is missing, and its stand-in is the next one in its channel. So the frames
  // are (60, 60) twice, which is (14, 0) when it's centered and rotated.
  encoded = sealed(marked_header + [1, 2] + [2, 28, 0, 31, 31])
  recording = decode(encoded)
  expect recording.readings == [60, -2, 60, 60]
  expect encode(recording.model, recording.readings) == encoded
}

test "a saved mark that's in the range is refused" {
  var contents = marked_header + [0, 0]
  contents[13..17].copy_from(u32(each(0, 100)).le_bytes())
  expect decode(sealed(contents), 0) fails :malformed
}

test "a recording that's cut short, extended or changed in any bit is refused" {
  encoded = sample()
  expect decode(encoded) succeeds
  expect decode("RIFF and more") fails :unknown_format
  expect decode(encoded + [0]) fails :wrong_checksum
  for size in 0..encoded.size { expect decode(encoded[..size]) fails }
  for bit in 0..8 * encoded.size {
    var damaged = copy encoded
    damaged[bit / 8] ^= u8(1) << (bit % 8)
    expect decode(damaged) fails
  }
}

test "an impossible model is refused" {
  // No channels, a range that's empty or too wide, a bad pair of channels, and too large an angle.
  (at, byte) = each((4, 0), (5, 101), (11, 16), (15, 1), (16, 2), (17, 107))
  var contents = header + [0]
  contents[at] = u8(byte)
  expect decode(sealed(contents)) fails :malformed
}

test "impossible frames are refused" {
  expect decode(sealed(header + [1, 0, 0, 31, 31])).readings == [50, 50]
  expect decode(sealed(header + [1, 0, 0, 31])) fails :malformed
  expect decode(sealed(header + [1, 0, 0, 31, 31, 0])) fails :malformed

  // This one's first value is 2^31.
  expect decode(sealed(header + [1, 128, 128, 128, 128, 16, 0, 31, 31])) fails :malformed

  // The first gives readings above 100, and the second says that it has 2^49 frames.
  expect decode(sealed(header + [1, 200, 1, 0, 31, 31])) fails :malformed
  expect decode(sealed(header + List.filled(7, u8(128)) + [1, 0, 0, 31, 31])) fails :malformed
}

test "damage up to the count of frames comes before too large, and any later damage after it" {
  expect decode("RIFF and more", 0) fails :unknown_format
  expect decode(sample() + [0], 0) fails :wrong_checksum

  // An empty range, a bad pair of channels, and too few bytes for one frame.
  for (at, byte) in [(5, 101), (15, 1)] {
    var contents = header + [1, 0, 0, 31, 31]
    contents[at] = u8(byte)
    expect decode(sealed(contents), 0) fails :malformed
  }

  expect decode(sealed(header + [1, 0]), 0) fails :malformed

  // A first value of 2^31, readings above 100, missing rows, and a byte too many.
  later: List<List<u8>> = [
    [128, 128, 128, 128, 16, 0, 31, 31],
    [200, 1, 0, 31, 31],
    [0, 0],
    [0, 0, 31, 31, 0],
  ]
  for rest in later {
    expect decode(sealed(header + [1] + rest), 1) fails TooLarge { readings: 2, limit: 1 }
    expect decode(sealed(header + [1] + rest), 2) fails :malformed
  }
}

test "a list of gaps that the bytes can't hold comes before too large, and a bad gap after it" {
  frame: List<u8> = [1, 0, 0, 31, 31]
  expect decode(sealed(marked_header + [1, 2] + frame)).readings == [50, -2]
  expect decode(sealed(marked_header + [6] + frame), 0) fails :malformed
  expect decode(sealed(marked_header + [1, 0] + [0])) fails :malformed

  // Past the last reading, past the last frame, and cut short.
  bad: List<List<u8>> = [[1, 4], [2, 1, 0], [1, 1]]
  for listed in bad {
    expect decode(sealed(marked_header + listed + frame), 1) fails TooLarge {
      readings: 2,
      limit: 1,
    }

    expect decode(sealed(marked_header + listed + frame), 2) fails :malformed
  }
}

// The sample with a few bytes changed, and the right checksum.
fn forgery(mark: i32?, edit rng: Rng) -> List<u8> {
  var contents = sample(mark)
  contents.truncate(contents.size - checksum_size)
  for _ in 0..=rng.below(4) { contents[rng.below(contents.size)] = u8(rng.below(256)) }
  sealed(contents)
}

test "a forgery is refused, or gives whole frames that are in range or missing" (seed: u32) {
  marks: List<i32?> = [none, -101]
  for original_mark in marks {
    var rng = random.new(seed)
    recording = decode(forgery(original_mark, edit rng)) catch _ { continue }
    Sensor { channels, low, high, mark } = recording.model.sensor
    expect recording.readings.size % channels == 0
    expect recording.readings.all(
      reading => low <= reading <= high or (original_mark is not none and reading == mark)
    )
  }
}

// What `decode` answers, in a form that can be compared.
type Answer = decoded(Recording) | damaged(Damaged) | too_large(TooLarge)

fn answer_to(encoded: [u8], limit: Limit) -> Answer {
  Answer.decoded(decode(encoded, limit)) catch problem {
    match problem {
      Damaged(damage) => :damaged(damage)
      TooLarge(refusal) => :too_large(refusal)
    }
  }
}

test "a limit changes a forgery's answer only if it says that it has more readings" (seed: u32) {
  var rng = random.new(seed)
  forged = forgery(each(none, -101), edit rng)
  stated = if answer_to(forged, 0) is :too_large(refusal) { refusal.readings } else { 0 }
  unlimited = answer_to(forged, Int.max_value())
  expect unlimited is not :too_large(_)
  if unlimited is :decoded(recording) { expect recording.readings.size == stated }

  for limit in [0, rng.below(stated + 1), max(stated - 1, 0), stated, stated + 1] {
    expected = if stated > limit {
      :too_large(TooLarge { readings: stated, limit })
    } else {
      unlimited
    }

    expect answer_to(forged, limit) == expected
  }
}
