import random { Rng }
import sim

import ./codec/headroom
import ./codec/narrow/rotations as narrow { fit_16_bits }
import ./demo/glove { Hand }
import ./tests/helpers/gathering { gathering }
import ./tests/helpers/plain_decoder
import ./tests/helpers/recordings {
  EdgeCase, FewChannels, FewFrames, Motion, RangeBits, Session, random_model,
}
import ./tests/helpers/still { sealed }

fn expect_round_trip(model: Model, readings: [i32]) {
  encoded = encode(model, readings)
  expect decode(encoded) == Recording { model, readings }
  expect plain_decoder.decode(encoded) == readings
}

test "every reading returns exactly, whatever the model" (edge: EdgeCase, rotations: u8) {
  var rng = random.new(edge.seed)
  (model, readings) = edge.record(rotations, edit rng)
  expect_round_trip(model, readings)
}

test "every reading returns exactly, from many joints of few bits" (session: Session) {
  var rng = random.new(session.seed)
  (model, readings) = session.record(edit rng)
  expect_round_trip(model, readings)
}

test "the limits of the widest sensor return, through the most rotations, at a block's edges" {
  var rng = random.new(1)
  sensor = Sensor(each(2, 24, 255), 0, 1_048_575)
  model = random_model(sensor, headroom.max_rotations(sensor), edit rng)
  readings = Motion.slamming.record(sensor, each(0, 1, 63, 64, 65, 128), edit rng)
  expect_round_trip(model, readings)
}

test "the most joints return, when their range is narrow" {
  var rng = random.new(1)
  sensor = Sensor(each(100, 255), 0, 1023)
  model = random_model(sensor, 300, edit rng)
  expect_round_trip(model, Motion.wandering.record(sensor, 70, edit rng))
}

test "every joint can jump between the limits at once" {
  sensor = Sensor(each(24, 100), 0, 1_048_575)
  period = each(1, 20)
  readings =
    List.filled_by(70 * sensor.channels, at => i32(at / sensor.channels / period % 2) * sensor.high)
  model = train(sensor, readings)
  expect model.rotations.size >= sensor.channels - 1  // They're all gathered into one channel.
  expect_round_trip(model, readings)
}

test "joints at the limits of the widest range that fits in 16 bits return, and so do the next" {
  // These gather all that 16 joints share into the first, which comes within 2% of its limit.
  rotations = gathering(16)
  limit = i32(each(4032, 4033))
  period = each(1, 20, 63, 64)
  model = Model.from_rotations(Sensor(16, -limit, limit), rotations) else panic("there is room")
  expect fit_16_bits(model.sensor, rotations) == (limit == 4032)
  expect_round_trip(model, List.filled_by(16 * 300, at => if at / 16 / period % 2 == 0 {
    limit
  } else {
    -limit
  }))
}

test "a hand's grasps return, with a model that was saved as an empty recording" {
  var hand = Hand(2)
  model = train(glove.sensor, hand.record(5, 100))
  saved = encode(model, [])
  expect decode(saved).model == model
  expect_round_trip(decode(saved).model, hand.record(10, 100))
}

test "readings that don't fit the sensor aren't encoded" {
  model = Model.untrained(Sensor(2, 0, 4095))
  expect encode(model, [0, 4095, 0, 4096]) fails :out_of_range(1, 1)
  expect encode(model, [-1, 0]) fails :out_of_range(0, 0)
  expect encode(model, [1, 2, 3]) fails :incomplete_frame
}

test "a still hand takes one byte for each channel of each block" {
  model = Model.untrained(Sensor(24, 0, 4095))
  short = encode(model, List.filled(24 * 64 * 2, i32(900)))
  expect encode(model, List.filled(24 * 64 * 12, i32(900))).size == short.size + 24 * 10
}

test "a recording returns under any limit that has room for it, and is too large for any other" (
  edge: EdgeCase,
  other: Limit,
) {
  var rng = random.new(edge.seed)
  (model, readings) = edge.record(5, edit rng)
  encoded = encode(model, readings)
  for limit in [0, max(readings.size - 1, 0), readings.size, Int.max_value(), other] {
    if readings.size <= limit {
      expect decode(encoded, limit) == Recording { model, readings }
    } else {
      expect decode(encoded, limit) fails TooLarge { readings: readings.size, limit }
    }
  }
}

fn readme_readings() -> List<i32> {
  var readings = List<i32>()
  for frame in 0..1000 {
    curl = i32(frame * frame % 2000)
    readings.extend([curl, 2 * curl, 4095 - curl])
  }

  readings
}

fn with_mark(model: Model, mark: i32) -> Model {
  Sensor { channels, low, high, .. } = model.sensor
  Model.from_rotations(Sensor(channels, low, high, mark), model.rotations)
    else panic("a mark takes no room")
}

test "the README's example has the bytes that it had before marks, and a mark adds few" {
  readings = readme_readings()
  model = train(Sensor(3, 0, 4095), readings)
  encoded = encode(model, readings)
  expect encoded.size == 2459 and encoded.le32(encoded.size - 4) == 0x914b0e46

  marked = with_mark(model, -1)
  expect encode(marked, readings).size == encoded.size + 5
  expect decode(encode(marked, readings)) == Recording { model: marked, readings }
}

test "the README's example returns with gaps" {
  var readings = readme_readings()
  model = with_mark(train(Sensor(3, 0, 4095), readings), -1)
  readings[3 * 60..3 * 70].fill(-1)
  readings[3 * 999 + 2] = -1
  expect readings.count(reading => reading == -1) == 31
  expect_round_trip(model, readings)
}

const gappy_frames: List<i32> = [-1, 10, 20, 5, -1, -1, -1, -1, -1, 4095, 0, -1]

test "missing readings return as the mark, and count toward the limit" {
  model = train(Sensor(3, 0, 4095, mark: -1), gappy_frames)
  encoded = encode(model, gappy_frames)
  expect_round_trip(model, gappy_frames)
  expect decode(encoded).model.sensor.mark == -1
  expect decode(encoded, 12).readings == gappy_frames
  expect decode(encoded, 11) fails TooLarge { readings: 12, limit: 11 }
  expect_round_trip(Model.untrained(Sensor(1, 1, 4095, mark: 0)), [0, 1, 0, 4095])
}

test "a recording with gaps is refused if it's cut short, or any byte is changed" {
  encoded = encode(Model.untrained(Sensor(3, 0, 4095, mark: -1)), gappy_frames)
  for at in 0..encoded.size {
    expect decode(encoded[..at]) fails Damaged(_)
    for change in 1..256 {
      var damaged = copy encoded
      damaged[at] ^= u8(change)
      expect decode(damaged) fails Damaged(_)
    }
  }
}

test "a reading that's neither in range nor the mark is refused" {
  (marked, plain) = (Sensor(3, 0, 4095, mark: -1), Sensor(3, 0, 4095))
  (sensor, readings, problem) = each(
    (marked, [i32(1), -1, 3, -1, -2, 4096].list(), InvalidReadings.out_of_range(1, 1)),
    (plain, [i32(1), -1, 3, -1, -2, 4096].list(), InvalidReadings.out_of_range(0, 1)),
    (marked, [i32(1), -2, 3, -1].list(), InvalidReadings.incomplete_frame),
  )
  expect train(sensor, readings) fails InvalidReadings(found) and found == problem
  expect encode(Model.untrained(sensor), readings) fails InvalidReadings(found) and found == problem
}

test "the furthest mark takes no room from the range or the rotations" {
  var rng = random.new(1)
  (low, high, mark) = (i32.min_value(), i32(-2_146_435_073), i32.max_value())
  room = headroom.max_rotations(Sensor(24, low, high))
  model = random_model(Sensor(24, low, high, mark), room, edit rng)
  expect Model.from_rotations(model.sensor, model.rotations + [model.rotations[0]]) is none
  expect_round_trip(model, List.filled_by(24 * 200, at => [low, mark, high, mark][at / 24 % 4]))
}

test "every reading may be missing" {
  readings = List.filled(24 * 1000, i32(-1))
  model = train(Sensor(24, 0, 4095, mark: -1), readings)
  expect_round_trip(model, readings)
  expect_round_trip(model, readings[..24])
  expect decode(encode(model, []), 0).model.sensor.mark == -1
}

test "every reading returns exactly, whatever the gaps" (edge: EdgeCase, rotations: u8) {
  var rng = random.new(edge.seed)
  (plain, whole) = edge.record(rotations, edit rng)
  mark = if edge.placement is :lowest { i32.max_value() } else { i32.min_value() }
  var readings = copy whole

  // Each channel drops out and comes back at random, so gaps have any length.
  (drop, stay) = (rng.float().powi(3), rng.float().sqrt())
  for at in 0..readings.size {
    was_missing = readings.get(at - edge.channels) == mark
    if rng.chance(if was_missing { stay } else { drop }) { readings[at] = mark }
  }

  expect_round_trip(with_mark(plain, mark), readings)
}

test "the README's example needs a limit of 3,000, in either width" {
  readings = readme_readings()
  encoded = encode(train(Sensor(3, 0, i32(each(4095, 1_048_575))), readings), readings)
  expect decode(encoded, 3000).readings == readings
  expect decode(encoded, 2999) fails TooLarge { readings: 3000, limit: 2999 }
}

test "a saved model fits any limit, and one frame needs a reading for each joint" {
  model = Model.untrained(Sensor(24, 0, 4095))
  expect decode(encode(model, []), 0) == Recording { model, readings: [] }

  readings = List.filled(24, i32(2048))
  encoded = encode(model, readings)
  for limit in [0, 23] {
    expect decode(encoded, limit) fails TooLarge { readings: 24, limit }
  }

  for limit in [24, Int.max_value()] { expect decode(encoded, limit).readings == readings }
}

test "more frames than the bytes could hold are impossible, under any limit" {
  sensor = Sensor(24, 0, 4095)
  contents = still.contents(sensor, 1000)
  expect sealed(contents) == encode(Model.untrained(sensor), List.filled(24_000, i32(2048)))
  expect sealed(contents).size == 429

  forged = concat([still.header(sensor, 64_000_000), contents[still.header(sensor, 1000).size..]])
  limit = each(0, 24_000, usual_limit, 1_536_000_000, Int.max_value())
  expect decode(sealed(forged), limit) fails :malformed
}

// The bytes that decoding asks for in all, whether or not it frees them or fails.
fn memory_to_decode(encoded: [u8], limit: Limit) -> Int {
  sim.bytes_allocated(() => {
    _ = decode(encoded, limit) catch _ {}
  })
}

test "whatever its rows hold, a recording that's over the limit gets no memory for its readings" (
  channels: ChannelCount,
  bits: RangeBits,
  row: u8,
  seed: u32,
) {
  var rng = random.new(seed)
  readings = channels * rng.between(1, 100_000 / channels)
  limit = if rng.chance(0.5) { readings - 1 } else { rng.below(readings) }
  sensor = Sensor(channels, 0, i32((1 << bits) - 1))
  encoded = sealed(still.contents(sensor, readings / channels, row))
  expect memory_to_decode(encoded, limit) <= 100
  expect decode(encoded, limit) fails TooLarge { readings, limit }
}

test "a recording at its limit takes 4 bytes for each reading, and a small working space" {
  // The 16-bit decoder takes the first of these sizes whole, and the second in three parts.
  sensor = Sensor(each(1, 24, 255), 0, i32(each(1023, 1_048_575)))
  frames = each(200_000, 400_000) / sensor.channels
  limit = frames * sensor.channels
  encoded = sealed(still.contents(sensor, frames))
  expect decode(encoded, limit).readings.size == limit
  expect memory_to_decode(encoded, limit) <= 4 * limit + 4096 * sensor.channels.round_up(8)
}

test "gaps take no more memory to decode, whatever their pattern" {
  model = Model.untrained(Sensor(24, 0, i32(each(4095, 1_048_575)), mark: -1))
  size = 24 * 2000
  whole = memory_to_decode(encode(model, List.filled(size, model.sensor.center())), size)

  // Every reading, every other frame, and every other reading in each frame and in each channel.
  for (per_frame, per_channel) in [(0, 0), (1, 0), (1, 1)] {
    readings = List.filled_by(size, at => if (at / 24 * per_frame + at * per_channel) % 2 == 0 {
      -1
    } else {
      model.sensor.center()
    })

    encoded = encode(model, readings)
    expect decode(encoded, size).readings == readings
    expect memory_to_decode(encoded, size) == whole
    expect memory_to_decode(encoded, size - 1) <= 100
  }
}

test "the README's example moves to its trained model, and back" {
  (sensor, readings) = (Sensor(3, 0, 4095), readme_readings())
  (untrained, trained) = (Model.untrained(sensor), train(sensor, readings))
  first = encode(untrained, readings)
  moved = move(first, trained)
  expect moved.size == 2459 and moved == encode(trained, readings)
  expect move(moved, untrained) == first
  expect first.size > moved.size
}

fn with_gaps_to_move() -> List<u8> {
  encode(Model.untrained(Sensor(3, 0, 4095, mark: -1)), [-1, 10, 20, 5, -1, -1, 4095, 0, -1])
}

test "a move gives missing readings the new mark" {
  model = Model.untrained(Sensor(3, -100, 5000, mark: -9999))
  expect decode(move(with_gaps_to_move(), model))
    == Recording { model, readings: [-9999, 10, 20, 5, -9999, -9999, 4095, 0, -9999] }
}

test "a recording moves to a narrower range only if its readings fit" {
  readings: List<i32> = [7, 8, 9, 3000, 4000, 1]
  encoded = encode(Model.untrained(Sensor(2, 0, 4095)), readings)
  expect decode(move(encoded, Model.untrained(Sensor(2, 0, 4000, mark: -1)))).readings == readings
  expect move(encoded, Model.untrained(Sensor(2, 0, 2047, mark: -1))) fails :out_of_range(1, 1)
}

test "a recording moves to a sensor with no mark only if nothing is missing" {
  plain = Model.untrained(Sensor(3, 0, 4095))
  expect move(with_gaps_to_move(), plain) fails MissingReading { frame: 0, channel: 0 }

  whole = encode(Model.untrained(Sensor(3, 0, 4095, mark: -1)), [1, 2, 3])
  expect move(whole, plain) == encode(plain, [1, 2, 3])
}

test "a move never makes a real reading missing, or a missing one real" {
  (from_zero, drops_to_zero) =
    (Model.untrained(Sensor(2, 0, 4095)), Model.untrained(Sensor(2, 1, 4095, mark: 0)))
  expect move(encode(from_zero, [5, 6, 7, 0]), drops_to_zero) fails :out_of_range(1, 1)
  expect move(encode(from_zero, [5, 6, 0, 7]), drops_to_zero) fails :out_of_range(1, 0)
  expect move(encode(drops_to_zero, [5, 6, 7, 0]), from_zero) fails MissingReading {
    frame: 1,
    channel: 1,
  }
}

fn with_a_dropped_zero() -> List<u8> {
  encode(Model.untrained(Sensor(2, 1, 4095, mark: 0)), [5, 6, 0, 7])
}

test "a move says that a missing reading lacks a mark, wherever the old mark lies" {
  plain = Model.untrained(Sensor(2, i32(each(0, 1)), 4095))
  expect move(with_a_dropped_zero(), plain) fails MissingReading(problem)
    and "{problem}"
      == "the reading in frame 1, channel 0 is missing, and the new sensor has no mark"

  marked = Model.untrained(Sensor(2, 0, 4095, mark: -1))
  expect decode(move(with_a_dropped_zero(), marked)).readings == [5, 6, -1, 7]
}

test "the first reading that doesn't fit decides, whichever reason it has" {
  origin = Model.untrained(Sensor(2, 0, 4095, mark: -1))
  target = Model.untrained(Sensor(2, 0, 2047))
  expect move(encode(origin, [3000, -1]), target) fails :out_of_range(0, 0)
  expect move(encode(origin, [-1, 3000]), target) fails MissingReading { frame: 0, channel: 0 }
  expect move(encode(origin, [1, 3000, -1, 2]), target) fails :out_of_range(0, 1)
  expect move(encode(origin, [1, 2]), target) == encode(target, [1, 2])
}

test "training and encoding take nothing for missing, if the sensor has no mark" {
  sensor = Sensor(2, 0, 4095)
  expect encode(Model.untrained(sensor), [5, -1]) fails :out_of_range(0, 1)
  expect train(sensor, [5, -1]) fails :out_of_range(0, 1)
}

test "the channels and the limit are judged before a missing reading" {
  expect move(with_a_dropped_zero(), Model.untrained(Sensor(3, 0, 4095))) fails DifferentChannels {
    recording: 2,
    model: 3,
  }

  expect move(with_a_dropped_zero(), Model.untrained(Sensor(2, 0, 4095)), 3) fails TooLarge {
    readings: 4,
    limit: 3,
  }
}

test "another number of channels is refused before any reading, and even with no frames" {
  sensor = Sensor(3, 0, 4095)
  (model, fewer) = (Model.untrained(sensor), Model.untrained(Sensor(2, 0, 4)))
  saved = encode(model, [])
  for encoded in [encode(model, [1, 2, 3, 4, 5, 6]), saved] {
    expect move(encoded, fewer) fails DifferentChannels { recording: 3, model: 2 }
  }

  trained = train(sensor, readme_readings())
  expect move(saved, trained) == encode(trained, [])
}

test "a move refuses what decoding does, before it looks at the new model" {
  encoded = with_gaps_to_move()
  model = Model.untrained(Sensor(3, -100, 5000, mark: -9999))
  expect move(encoded, model, 9) == move(encoded, model)

  var damaged = copy encoded
  damaged[damaged.size - 1] ^= 1
  nonsense = sealed(still.contents(Sensor(3, 0, 4095), 3, still.nonsense_row))
  for target in [model, Model.untrained(Sensor(2, 0, 4))] {
    expect move(encoded, target, 8) fails TooLarge { readings: 9, limit: 8 }
    expect move(damaged, target, each(8, 9)) fails :wrong_checksum
    expect move(nonsense, target) fails :malformed
    expect move("RIFF and more", target) fails :unknown_format
  }
}

// It has a few values around 0, so that two of these often have a mark in each other's range.
fn small_sensor(channels: Int, edit rng: Rng) -> Sensor {
  (low, high) = (i32(rng.between(-3, 0)), i32(rng.between(0, 3)))
  marks: List<i32?> = [none, low - 1, high + 1, i32.min_value()]
  Sensor(channels, low, high, marks[rng.below(marks.size)])
}

test "a move gives what encoding would, or names the first reading that doesn't fit" (
  channels: FewChannels,
  frames: FewFrames,
  seed: u32,
) {
  var rng = random.new(seed)
  origin = random_model(small_sensor(channels, edit rng), rng.below(4), edit rng)
  target = random_model(small_sensor(channels, edit rng), rng.below(4), edit rng)
  Sensor { low, high, mark, .. } = origin.sensor

  // A missing reading is none here. Only 0 is sure to fit, so it's by far the most common.
  rarity = 1 << rng.below(8)
  values: List<i32?> = List.filled_by(frames * channels, _ => {
    if rng.below(rarity) > 0 { return 0 }
    if mark is not none and rng.chance(0.5) { none } else { i32(rng.between(low, high)) }
  })

  encoded = encode(origin, values.map(value => value else mark else panic("it has a mark")))
  expect move(encoded, origin) == encoded

  var expected = List<i32>()
  for at, value in values {
    fits = if value is some(real) {
      target.sensor.covers([real])
    } else {
      target.sensor.mark is not none
    }

    if not fits {
      place = (at / channels, at % channels)
      if value is none {
        expect move(encoded, target) fails MissingReading { frame, channel }
          and (frame, channel) == place
      } else {
        expect move(encoded, target) fails :out_of_range(frame, channel)
          and (frame, channel) == place
      }

      return
    }

    expected.push(value else target.sensor.mark else panic("it fits"))
  }

  expect move(encoded, target) == encode(target, expected)
}

test "a move takes no more memory than decoding and encoding do, and none if it's too large" {
  size = 24 * 2000
  readings = List.filled_by(size, at => i32(at % 100))
  encoded = encode(Model.untrained(Sensor(24, 0, 4095, mark: -1)), readings)
  model = Model.untrained(Sensor(24, 0, i32(each(4095, 1_048_575)), mark: each(none, -9)))
  to_encode = sim.bytes_allocated(() => { _ = encode(model, readings) })
  expect sim.bytes_allocated(() => { _ = move(encoded, model, size) })
    <= memory_to_decode(encoded, size) + to_encode
  expect sim.bytes_allocated(() => {
    _ = move(encoded, model, size - 1) catch _ {}
  }) <= 100
}

test "a refusal says what's wrong" {
  expect Sensor(0, 0, 9) fails InvalidSensor(problem)
    and "{problem}" == "a sensor needs from 1 to 255 channels"
  expect Sensor(1, 9, 0) fails InvalidSensor(problem)
    and "{problem}" == "a sensor's lowest reading can't be above its highest"
  expect encode(Model.untrained(Sensor(2, 0, 9)), [1, 2, 3]) fails InvalidReadings(problem)
    and "{problem}" == "the last frame lacks some of its readings"
  expect "{InvalidSensor.range_too_wide}" == "a sensor's range can have at most 1048576 values"
  expect "{InvalidSensor.mark_in_range}"
    == "a sensor's mark for a missing reading has to be outside its range"
  expect "{InvalidReadings.out_of_range(7, 2)}"
    == "the reading in frame 7, channel 2 is outside the sensor's range"
  expect "{Damaged.wrong_checksum}" == "the recording is damaged or incomplete"

  refusal = TooLarge { readings: 3000, limit: 2999 }
  expect "{refusal}"
    == "the recording is too large: its count of readings is 3000, and the limit is 2999"
}

test "training finds the same rotations wherever the range lies, and with a mark" {
  readings = readme_readings()
  rotations = train(Sensor(3, 0, 4095), readings).rotations

  lowered = readings.map(reading => reading - 1_000_000)
  shifted = train(Sensor(3, -1_000_000, -995_905), lowered)
  expect shifted.rotations == rotations and encode(shifted, lowered).size == 2459

  marked = train(Sensor(3, 0, 4095, mark: -1), readings)
  expect marked.rotations == rotations and encode(marked, readings).size == 2464
}

test "joints that leap between their limits return, through 125 rotations in 16 bits or 126 in 32" {
  count = each(125, 126)
  rotations = List.filled(count, Rotation { first: 0, second: 1, angle: 50 })
  model = Model.from_rotations(Sensor(24, 0, 4095), rotations) else panic("there is room")
  expect fit_16_bits(model.sensor, rotations) == (count == 125)
  expect_round_trip(model, List.filled_by(24 * 300, at => i32(at / 24 % 2 * 4095)))
}

// The readings 7, 8 and 7, from a joint that can only read 7 and has the mark 8.
fn one_value_recording(row: u8 = 31) -> List<u8> {
  sealed(concat(["HMT2", [1, 7, 0, 0, 0, 7, 0, 0, 0, 8, 0, 0, 0, 0, 0], [1, 2, 3, 0, row]]))
}

const one_value_sensor = Sensor { channels: 1, low: 7, high: 7, mark: 8 }

test "a sensor with only one value returns it, and its gaps" {
  model = Model.untrained(one_value_sensor)
  expect encode(model, [7, 8, 7]) == one_value_recording() and one_value_recording().size == 28
  expect_round_trip(model, [7, 8, 7])
}

test "each kind of damage is refused in its own words" {
  (bytes, words) = each(
    (concat(["HMT"]), "this isn't a hand motion recording in a known format"),
    (concat(["HMT2"]), "the recording is damaged or incomplete"),
    (one_value_recording() + one_value_recording(), "the recording is damaged or incomplete"),
    (sealed("HMT2"), "the recording's contents are impossible"),
  )
  expect decode(bytes) fails Damaged(damage) and "{damage}" == words
}

test "a row that names a worse predictor still decodes, and a move writes it afresh" {
  forged = one_value_recording(row: 255)
  expect decode(forged).readings == [7, 8, 7]
  expect move(forged, Model.untrained(one_value_sensor)) == one_value_recording()
}

test "a saved model moves to any range and mark, under a limit of 0" {
  model = Model.untrained(Sensor(1, 0, 1))
  moved = move(encode(Model.untrained(one_value_sensor), []), model, 0)
  expect moved == encode(model, []) and moved.size == 20
}
