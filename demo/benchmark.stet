// Times training, encoding and decoding on an hour of simulated readings.

import handmotion { Sensor }

import ./glove { Hand }

const rounds = 10

fn main() {
  var hand = Hand(1)
  readings = hand.record(3600, 100)

  start = Clock.monotonic()
  model = handmotion.train(Sensor(glove.joints, 0, glove.highest_reading), readings)
  report("train", Clock.monotonic() - start, readings.size)

  var encoding = 1h, decoding = 1h
  for _ in 0..rounds {
    started = Clock.monotonic()
    encoded = handmotion.encode(model, readings)
    halfway = Clock.monotonic()
    decoded = handmotion.decode(encoded)
    decoding = min(decoding, Clock.monotonic() - halfway)
    encoding = min(encoding, halfway - started)
    if decoded.readings != readings { panic("the readings changed") }
  }

  report("encode", encoding, readings.size)
  report("decode", decoding, readings.size)
}

fn report(job: Str, time: Duration, readings: Size) {
  rate = F64(readings) / time.float_seconds() / 1e6
  Console.print("{job.pad_end(6)} {time.ms()} ms, or {rate.to_fixed(0)} million readings a second")
}
