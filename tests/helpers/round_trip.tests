import handmotion { Model, Recording, decode, encode }

import ./plain_decoder

// The readings have to come back from the real decoder, and from the plain one.
pub fn expect_round_trip(model: Model, readings: [i32]) {
  encoded = encode(model, readings)
  expect decode(encoded) == Recording { model, readings }
  expect plain_decoder.decode(encoded) == readings
}
