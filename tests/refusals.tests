// Bad readings and damaged bytes are refused, in words that say why.

import handmotion {
  Damaged, InvalidReadings, InvalidSensor, Model, Sensor, TooLarge, decode, encode, train,
}

import ./helpers/samples { gappy_frames, one_value_recording }
import ./helpers/still { sealed }

test "readings that don't fit the sensor aren't encoded" {
  model = Model.untrained(Sensor(2, 0, 4095))
  expect encode(model, [0, 4095, 0, 4096]) fails :out_of_range(1, 1)
  expect encode(model, [-1, 0]) fails :out_of_range(0, 0)
  expect encode(model, [1, 2, 3]) fails :incomplete_frame
}

test "a reading that's neither in range nor the mark is refused" {
  (marked, plain) = (Sensor(3, 0, 4095, mark: -1), Sensor(3, 0, 4095))
  (sensor, readings, problem) = each(
    (marked, [i32(1), -1, 3, -1, -2, 4096].list(), InvalidReadings.out_of_range(1, 1)),
    (plain, [i32(1), -1, 3, -1, -2, 4096].list(), InvalidReadings.out_of_range(0, 1)),
    (marked, [i32(1), -2, 3, -1].list(), InvalidReadings.incomplete_frame),
  )
  expect train(sensor, readings) fails InvalidReadings(found) and found == problem
  expect encode(Model.untrained(sensor), readings) fails InvalidReadings(found) and found == problem
}

test "training and encoding take nothing for missing, if the sensor has no mark" {
  sensor = Sensor(2, 0, 4095)
  expect encode(Model.untrained(sensor), [5, -1]) fails :out_of_range(0, 1)
  expect train(sensor, [5, -1]) fails :out_of_range(0, 1)
}

test "a recording with gaps is refused if it's cut short, or any byte is changed" {
  encoded = encode(Model.untrained(Sensor(3, 0, 4095, mark: -1)), gappy_frames)
  for at in 0..encoded.size {
    expect decode(encoded[..at]) fails Damaged(_)
    for change in 1..256 {
      var damaged = copy encoded
      damaged[at] ^= u8(change)
      expect decode(damaged) fails Damaged(_)
    }
  }
}

test "each kind of damage is refused in its own words" {
  (bytes, words) = each(
    (concat(["HMT"]), "this isn't a hand motion recording in a known format"),
    (concat(["HMT2"]), "the recording is damaged or incomplete"),
    (one_value_recording() + one_value_recording(), "the recording is damaged or incomplete"),
    (sealed("HMT2"), "the recording's contents are impossible"),
  )
  expect decode(bytes) fails Damaged(damage) and "{damage}" == words
}

test "a refusal says what's wrong" {
  expect Sensor(0, 0, 9) fails InvalidSensor(problem)
    and "{problem}" == "a sensor needs from 1 to 255 channels"
  expect Sensor(1, 9, 0) fails InvalidSensor(problem)
    and "{problem}" == "a sensor's lowest reading can't be above its highest"
  expect encode(Model.untrained(Sensor(2, 0, 9)), [1, 2, 3]) fails InvalidReadings(problem)
    and "{problem}" == "the last frame lacks some of its readings"
  expect "{InvalidSensor.range_too_wide}" == "a sensor's range can have at most 1048576 values"
  expect "{InvalidSensor.mark_in_range}"
    == "a sensor's mark for a missing reading has to be outside its range"
  expect "{InvalidReadings.out_of_range(7, 2)}"
    == "the reading in frame 7, channel 2 is outside the sensor's range"
  expect "{Damaged.wrong_checksum}" == "the recording is damaged or incomplete"

  refusal = TooLarge { readings: 3000, limit: 2999 }
  expect "{refusal}"
    == "the recording is too large: its count of readings is 3000, and the limit is 2999"
}
