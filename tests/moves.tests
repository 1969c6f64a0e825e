// Moving a recording to another model.

import handmotion {
  DifferentChannels, MissingReading, Model, Recording, Sensor, TooLarge, decode, encode, move,
  train,
}
import random { Rng }

import ./helpers/recordings { FewChannels, FewFrames, random_model }
import ./helpers/samples { one_value_recording, one_value_sensor, readme_readings }
import ./helpers/still { sealed }

fn with_gaps_to_move() -> List<u8> {
  encode(Model.untrained(Sensor(3, 0, 4095, mark: -1)), [-1, 10, 20, 5, -1, -1, 4095, 0, -1])
}

fn with_a_dropped_zero() -> List<u8> {
  encode(Model.untrained(Sensor(2, 1, 4095, mark: 0)), [5, 6, 0, 7])
}

test "a move gives missing readings the new mark" {
  model = Model.untrained(Sensor(3, -100, 5000, mark: -9999))
  expect decode(move(with_gaps_to_move(), model))
    == Recording { model, readings: [-9999, 10, 20, 5, -9999, -9999, 4095, 0, -9999] }
}

test "a saved model moves to any range and mark, under a limit of 0" {
  model = Model.untrained(Sensor(1, 0, 1))
  moved = move(encode(Model.untrained(one_value_sensor), []), model, 0)
  expect moved == encode(model, []) and moved.size == 20
}

test "a row that names a worse predictor still decodes, and a move writes it afresh" {
  forged = one_value_recording(row: 255)
  expect decode(forged).readings == [7, 8, 7]
  expect move(forged, Model.untrained(one_value_sensor)) == one_value_recording()
}

test "a recording moves to a narrower range only if its readings fit" {
  readings: List<i32> = [7, 8, 9, 3000, 4000, 1]
  encoded = encode(Model.untrained(Sensor(2, 0, 4095)), readings)
  expect decode(move(encoded, Model.untrained(Sensor(2, 0, 4000, mark: -1)))).readings == readings
  expect move(encoded, Model.untrained(Sensor(2, 0, 2047, mark: -1))) fails :out_of_range(1, 1)
}

test "a recording moves to a sensor with no mark only if nothing is missing" {
  plain = Model.untrained(Sensor(3, 0, 4095))
  expect move(with_gaps_to_move(), plain) fails MissingReading { frame: 0, channel: 0 }

  whole = encode(Model.untrained(Sensor(3, 0, 4095, mark: -1)), [1, 2, 3])
  expect move(whole, plain) == encode(plain, [1, 2, 3])
}

test "a move never makes a real reading missing, or a missing one real" {
  (from_zero, drops_to_zero) =
    (Model.untrained(Sensor(2, 0, 4095)), Model.untrained(Sensor(2, 1, 4095, mark: 0)))
  expect move(encode(from_zero, [5, 6, 7, 0]), drops_to_zero) fails :out_of_range(1, 1)
  expect move(encode(from_zero, [5, 6, 0, 7]), drops_to_zero) fails :out_of_range(1, 0)
  expect move(encode(drops_to_zero, [5, 6, 7, 0]), from_zero) fails MissingReading {
    frame: 1,
    channel: 1,
  }
}

test "a move says that a missing reading lacks a mark, wherever the old mark lies" {
  plain = Model.untrained(Sensor(2, i32(each(0, 1)), 4095))
  expect move(with_a_dropped_zero(), plain) fails MissingReading(problem)
    and "{problem}"
      == "the reading in frame 1, channel 0 is missing, and the new sensor has no mark"

  marked = Model.untrained(Sensor(2, 0, 4095, mark: -1))
  expect decode(move(with_a_dropped_zero(), marked)).readings == [5, 6, -1, 7]
}

test "the first reading that doesn't fit decides, whichever reason it has" {
  origin = Model.untrained(Sensor(2, 0, 4095, mark: -1))
  target = Model.untrained(Sensor(2, 0, 2047))
  expect move(encode(origin, [3000, -1]), target) fails :out_of_range(0, 0)
  expect move(encode(origin, [-1, 3000]), target) fails MissingReading { frame: 0, channel: 0 }
  expect move(encode(origin, [1, 3000, -1, 2]), target) fails :out_of_range(0, 1)
  expect move(encode(origin, [1, 2]), target) == encode(target, [1, 2])
}

test "a move refuses what decoding does, before it looks at the new model" {
  encoded = with_gaps_to_move()
  model = Model.untrained(Sensor(3, -100, 5000, mark: -9999))
  expect move(encoded, model, 9) == move(encoded, model)

  var damaged = copy encoded
  damaged[damaged.size - 1] ^= 1
  nonsense = sealed(still.contents(Sensor(3, 0, 4095), 3, still.nonsense_row))
  for target in [model, Model.untrained(Sensor(2, 0, 4))] {
    expect move(encoded, target, 8) fails TooLarge { readings: 9, limit: 8 }
    expect move(damaged, target, each(8, 9)) fails :wrong_checksum
    expect move(nonsense, target) fails :malformed
    expect move("RIFF and more", target) fails :unknown_format
  }
}

test "the channels and the limit are judged before a missing reading" {
  expect move(with_a_dropped_zero(), Model.untrained(Sensor(3, 0, 4095))) fails DifferentChannels {
    recording: 2,
    model: 3,
  }

  expect move(with_a_dropped_zero(), Model.untrained(Sensor(2, 0, 4095)), 3) fails TooLarge {
    readings: 4,
    limit: 3,
  }
}

test "another number of channels is refused before any reading, and even with no frames" {
  sensor = Sensor(3, 0, 4095)
  (model, fewer) = (Model.untrained(sensor), Model.untrained(Sensor(2, 0, 4)))
  saved = encode(model, [])
  for encoded in [encode(model, [1, 2, 3, 4, 5, 6]), saved] {
    expect move(encoded, fewer) fails DifferentChannels { recording: 3, model: 2 }
  }

  trained = train(sensor, readme_readings())
  expect move(saved, trained) == encode(trained, [])
}

// It has a few values around 0, so that two of these often have a mark in each other's range.
fn small_sensor(channels: Int, edit rng: Rng) -> Sensor {
  (low, high) = (i32(rng.between(-3, 0)), i32(rng.between(0, 3)))
  marks: List<i32?> = [none, low - 1, high + 1, i32.min_value()]
  Sensor(channels, low, high, marks[rng.below(marks.size)])
}

test "a move gives what encoding would, or names the first reading that doesn't fit" (
  channels: FewChannels,
  frames: FewFrames,
  seed: u32,
) {
  var rng = random.new(seed)
  origin = random_model(small_sensor(channels, edit rng), rng.below(4), edit rng)
  target = random_model(small_sensor(channels, edit rng), rng.below(4), edit rng)
  Sensor { low, high, mark, .. } = origin.sensor

  // A missing reading is none here. Only 0 is sure to fit, so it's by far the most common.
  rarity = 1 << rng.below(8)
  values: List<i32?> = List.filled_by(frames * channels, _ => {
    if rng.below(rarity) > 0 { return 0 }
    if mark is not none and rng.chance(0.5) { none } else { i32(rng.between(low, high)) }
  })

  encoded = encode(origin, values.map(value => value else mark else panic("it has a mark")))
  expect move(encoded, origin) == encoded

  var expected = List<i32>()
  for at, value in values {
    fits = if value is some(real) {
      target.sensor.covers([real])
    } else {
      target.sensor.mark is not none
    }

    if not fits {
      place = (at / channels, at % channels)
      if value is none {
        expect move(encoded, target) fails MissingReading { frame, channel }
          and (frame, channel) == place
      } else {
        expect move(encoded, target) fails :out_of_range(frame, channel)
          and (frame, channel) == place
      }

      return
    }

    expected.push(value else target.sensor.mark else panic("it fits"))
  }

  expect move(encoded, target) == encode(target, expected)
}
