// Decoding keeps to its limit on readings.

import handmotion { Limit, Model, Recording, Sensor, TooLarge, decode, encode, usual_limit }
import random

import ./helpers/recordings { EdgeCase }
import ./helpers/still { sealed }

test "a recording returns under any limit that has room for it, and is too large for any other" (
  edge: EdgeCase,
  other: Limit,
) {
  var rng = random.new(edge.seed)
  (model, readings) = edge.record(5, edit rng)
  encoded = encode(model, readings)
  for limit in [0, max(readings.size - 1, 0), readings.size, Int.max_value(), other] {
    if readings.size <= limit {
      expect decode(encoded, limit) == Recording { model, readings }
    } else {
      expect decode(encoded, limit) fails TooLarge { readings: readings.size, limit }
    }
  }
}

test "a saved model fits any limit, and one frame needs a reading for each joint" {
  model = Model.untrained(Sensor(24, 0, 4095))
  expect decode(encode(model, []), 0) == Recording { model, readings: [] }

  readings = List.filled(24, i32(2048))
  encoded = encode(model, readings)
  for limit in [0, 23] {
    expect decode(encoded, limit) fails TooLarge { readings: 24, limit }
  }

  for limit in [24, Int.max_value()] { expect decode(encoded, limit).readings == readings }
}

test "more frames than the bytes could hold are impossible, under any limit" {
  sensor = Sensor(24, 0, 4095)
  contents = still.contents(sensor, 1000)
  expect sealed(contents) == encode(Model.untrained(sensor), List.filled(24_000, i32(2048)))
  expect sealed(contents).size == 429

  forged = concat([still.header(sensor, 64_000_000), contents[still.header(sensor, 1000).size..]])
  limit = each(0, 24_000, usual_limit, 1_536_000_000, Int.max_value())
  expect decode(sealed(forged), limit) fails :malformed
}
