// Prints checksums of all that the package answers, on an hour's session and on many generated
// recordings and forgeries of them. test/same_answers.sh runs it as an optimized build, since tests
// use neither vector instructions nor threads.

import crc
import handmotion { Model, Sensor }
import random { Rng }

import ../../demo/glove { Hand }

fn main() {
  count = Env.args()[0].to_int() else panic("pass the number of recordings to generate")
  var hand = Hand(1, independence: 40.0), rng = random.new(1)
  model = handmotion.train(glove.sensor, hand.record(300, 100))
  Console.print("session {fingerprint(model, hand.record(3600, 100), 5, edit rng).hex(8)}")

  var total = u32(0)
  for _ in 0..count {
    channels = 1 + rng.below(1 << rng.between(1, 5))
    low = i32(rng.between(-100_000, 100_000))
    sensor = Sensor(channels, low, i32(low + (1 << rng.between(4, 15)) - 1))
    readings = record(sensor, rng.below(1 << rng.between(4, 15)), edit rng)
    trained = handmotion.train(sensor, readings.first_items(3000 * channels))
    total = crc.crc32c(total, fingerprint(trained, readings, 10, edit rng).le_bytes())
  }

  Console.print("generated {total.hex(8)}")
}

// Joints that share a motion, and have their own noise and rare leaps.
fn record(sensor: Sensor, frames: Int, edit rng: Rng) -> List<i32> {
  (speed, noise) = (1 << rng.below(8), 1 << rng.below(rng.between(1, 12)))
  shares = List.filled_by(sensor.channels, _ => rng.between(-8, 8))
  var readings = List<i32>(), position = 0, velocity = 0
  for _ in 0..frames {
    if rng.chance(0.03) { velocity = rng.between(-speed, speed) }
    position = (position + velocity).clamp(-sensor.radius(), sensor.radius())
    for share in shares {
      leap = if rng.chance(0.0005) { rng.between(-2, 2) * sensor.radius() } else { 0 }
      reading = sensor.center() + share * position / 8 + rng.below(noise) + leap
      readings.push(i32(reading.clamp(sensor.low, sensor.high)))
    }
  }

  readings
}

// Covers the encoded bytes, and what's decoded once a bit is flipped and the checksum made right.
fn fingerprint(model: Model, readings: [i32], forgeries: Int, edit rng: Rng) -> u32 {
  encoded = handmotion.encode(model, readings)
  if handmotion.decode(encoded).readings != readings { panic("the readings changed") }

  var total = crc.crc32c(0, encoded)
  for _ in 0..forgeries {
    var forged = copy encoded[..encoded.size - 4]
    forged[rng.below(forged.size)] ^= u8(1) << rng.below(8)
    forged.put_le32(crc.crc32(0, forged))
    total = crc.crc32c(total, answer_to(forged))
  }

  total
}

fn answer_to(encoded: [u8]) -> List<u8> {
  recording = handmotion.decode(encoded) catch problem { return copy "{problem}".bytes }
  var bytes = List<u8>()
  bytes.put_le32s(recording.readings, reading => u32.wrap(reading))
  bytes
}
