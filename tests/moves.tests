// Moving a recording to another model.

import handmotion {
  DifferentChannels, MissingReading, Model, Recording, Sensor, TooLarge, decode, encode, move,
  train,
}
import random { Rng }

import ./helpers/recordings { FewChannels, FewFrames, random_model }
import ./helpers/samples { one_value_recording, one_value_sensor, readme_readings }
import ./helpers/still { sealed }

fn with_gaps_to_move() -> List<u8> {
  encode(Model.untrained(Sensor(3, 0, 4095, mark: -1)), [-1, 10, 20, 5, -1, -1, 4095, 0, -1])
}

// The readings that come back, once they've been encoded for one sensor and moved to another.
fn moved_readings(origin: Sensor, target: Sensor, readings: [i32]) -> List<i32> {
  model = Model.untrained(target)
  moved = move(encode(Model.untrained(origin), readings), model)
  recording = decode(moved)
  expect recording.model == model and moved == encode(model, recording.readings)
  recording.readings
}

const from_zero = Sensor(2, 0, 4095)
const drops_to_zero = Sensor(2, 1, 4095, mark: 0)

test "a missing reading gets the new mark, and the others keep their numbers" {
  origin = Sensor(2, 0, 9, mark: -1)
  expect moved_readings(origin, Sensor(2, -5, 20, mark: 99), [0, -1, -1, 9]) == [0, 99, 99, 9]
  expect moved_readings(origin, Sensor(2, 3, 4, mark: -1), [3, -1, -1, 4]) == [3, -1, -1, 4]
  expect moved_readings(origin, Sensor(2, 3, 4), [3, 4]) == [3, 4]

  model = Model.untrained(Sensor(3, -100, 5000, mark: -9999))
  expect decode(move(with_gaps_to_move(), model))
    == Recording { model, readings: [-9999, 10, 20, 5, -9999, -9999, 4095, 0, -9999] }
}

test "a saved model moves to any range and mark, under a limit of 0" {
  model = Model.untrained(Sensor(1, 0, 1))
  moved = move(encode(Model.untrained(one_value_sensor), []), model, 0)
  expect moved == encode(model, []) and moved.size == 20
}

test "a row that names a worse predictor still decodes, and a move writes it afresh" {
  forged = one_value_recording(row: 255)
  expect decode(forged).readings == [7, 8, 7]
  expect move(forged, Model.untrained(one_value_sensor)) == one_value_recording()
}

test "a recording moves to a narrower range only if its readings fit" {
  readings: List<i32> = [7, 8, 9, 3000, 4000, 1]
  encoded = encode(Model.untrained(Sensor(2, 0, 4095)), readings)
  expect decode(move(encoded, Model.untrained(Sensor(2, 0, 4000, mark: -1)))).readings == readings
  expect move(encoded, Model.untrained(Sensor(2, 0, 2047, mark: -1))) fails :out_of_range(1, 1)
}

test "a recording moves to a sensor with no mark only if nothing is missing" {
  plain = Model.untrained(Sensor(3, 0, 4095))
  expect move(with_gaps_to_move(), plain) fails MissingReading { frame: 0, channel: 0 }

  whole = encode(Model.untrained(Sensor(3, 0, 4095, mark: -1)), [1, 2, 3])
  expect move(whole, plain) == encode(plain, [1, 2, 3])
}

test "a real reading that equals the new mark is refused, so it can't go missing" {
  origin = Sensor(2, 0, 4095, mark: each(none, -1))
  expect moved_readings(origin, drops_to_zero, [5, 6, 7, 0]) fails :out_of_range(1, 1)
  expect moved_readings(origin, drops_to_zero, [5, 6, 0, 7]) fails :out_of_range(1, 0)
}

test "a missing reading never becomes real, even if the old mark is in the new range" {
  expect moved_readings(drops_to_zero, Sensor(2, 0, 4095, mark: -1), [5, 6, 0, 7]) == [5, 6, -1, 7]

  plain = each(from_zero, Sensor(2, 1, 4095))
  expect moved_readings(drops_to_zero, plain, [5, 6, 7, 0]) fails MissingReading {
    frame: 1,
    channel: 1,
  }

  expect moved_readings(drops_to_zero, plain, [5, 6, 0, 7]) fails MissingReading(problem)
    and "{problem}"
      == "the reading in frame 1, channel 0 is missing, and the new sensor has no mark"
}

test "the first reading that doesn't fit decides, whatever is wrong with the later ones" {
  (origin, target) = (Sensor(2, 0, 4095, mark: -1), Sensor(2, 0, 2047))
  expect moved_readings(origin, target, [3000, -1]) fails :out_of_range(0, 0)
  expect moved_readings(origin, target, [-1, 3000]) fails MissingReading { frame: 0, channel: 0 }
  expect moved_readings(origin, target, [1, 3000, -1, 2]) fails :out_of_range(0, 1)
  expect moved_readings(origin, target, [1, 2]) == [1, 2]

  // The first target's mark is a real reading here, and the second's range has the old mark.
  (digits, marked, plain) = (Sensor(2, 0, 9, mark: -1), Sensor(2, 1, 8, mark: 0), Sensor(2, -1, 8))
  expect moved_readings(digits, marked, [-1, 9, 0, 5]) fails :out_of_range(0, 1)
  expect moved_readings(digits, marked, [-1, 0, 9, 5]) fails :out_of_range(0, 1)
  expect moved_readings(digits, plain, [5, 9, -1, 5]) fails :out_of_range(0, 1)
  expect moved_readings(digits, plain, [5, -1, 9, 5]) fails MissingReading { frame: 0, channel: 1 }
}

test "a move refuses what decoding does, before it looks at the new model" {
  encoded = with_gaps_to_move()
  model = Model.untrained(Sensor(3, -100, 5000, mark: -9999))
  expect move(encoded, model, 9) == move(encoded, model)

  var damaged = copy encoded
  damaged[damaged.size - 1] ^= 1
  nonsense = sealed(still.contents(Sensor(3, 0, 4095), 3, still.nonsense_row))
  for target in [model, Model.untrained(Sensor(2, 0, 4))] {
    expect move(encoded, target, 8) fails TooLarge { readings: 9, limit: 8 }
    expect move(damaged, target, each(8, 9)) fails :wrong_checksum
    expect move(nonsense, target) fails :malformed
    expect move("RIFF and more", target) fails :unknown_format
  }
}

test "the channels and the limit are judged before a missing reading" {
  encoded = encode(Model.untrained(drops_to_zero), [5, 6, 0, 7])
  (more, plain) = (Model.untrained(Sensor(3, 0, 4095)), Model.untrained(from_zero))
  expect move(encoded, more) fails DifferentChannels { recording: 2, model: 3 }
  expect move(encoded, plain, 3) fails TooLarge { readings: 4, limit: 3 }
}

test "another number of channels is refused before any reading, and even with no frames" {
  sensor = Sensor(3, 0, 4095)
  (model, fewer) = (Model.untrained(sensor), Model.untrained(Sensor(2, 0, 4)))
  saved = encode(model, [])
  for encoded in [encode(model, [1, 2, 3, 4, 5, 6]), saved] {
    expect move(encoded, fewer) fails DifferentChannels { recording: 3, model: 2 }
  }

  expect moved_readings(Sensor(3, 0, 9), Sensor(2, 0, 9), []) fails DifferentChannels(refusal)
    and "{refusal}" == "the recording's count of channels is 3, and the new model's is 2"

  trained = train(sensor, readme_readings())
  expect move(saved, trained) == encode(trained, [])
}

// It has a few values around 0, so that two of these often have a mark in each other's range.
fn small_sensor(channels: Int, edit rng: Rng) -> Sensor {
  (low, high) = (i32(rng.between(-3, 0)), i32(rng.between(0, 3)))
  marks: List<i32?> = [none, low - 1, high + 1, i32.min_value()]
  Sensor(channels, low, high, marks[rng.below(marks.size)])
}

test "a move gives what encoding would, or names the first reading that doesn't fit" (
  channels: FewChannels,
  frames: FewFrames,
  seed: u32,
) {
  var rng = random.new(seed)
  origin = random_model(small_sensor(channels, edit rng), rng.below(4), edit rng)
  target = random_model(small_sensor(channels, edit rng), rng.below(4), edit rng)
  Sensor { low, high, mark, .. } = origin.sensor

  // A missing reading is none here. Only 0 is sure to fit, so it's by far the most common.
  rarity = 1 << rng.below(8)
  values: List<i32?> = List.filled_by(frames * channels, _ => {
    if rng.below(rarity) > 0 { return 0 }
    if mark is not none and rng.chance(0.5) { none } else { i32(rng.between(low, high)) }
  })

  encoded = encode(origin, values.map(value => value else mark else panic("it has a mark")))
  expect move(encoded, origin) == encoded

  var expected = List<i32>()
  for at, value in values {
    fits = if value is some(real) {
      target.sensor.covers([real])
    } else {
      target.sensor.mark is not none
    }

    if not fits {
      place = (at / channels, at % channels)
      if value is none {
        expect move(encoded, target) fails MissingReading { frame, channel }
          and (frame, channel) == place
      } else {
        expect move(encoded, target) fails :out_of_range(frame, channel)
          and (frame, channel) == place
      }

      return
    }

    expected.push(value else target.sensor.mark else panic("it fits"))
  }

  expect move(encoded, target) == encode(target, expected)
}
