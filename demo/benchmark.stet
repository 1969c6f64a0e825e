// Times the work on a lab's archive, and then on some recordings that are unlike it. Only the
// package's calls are timed. Each line's checksum covers the encoded bytes, to compare builds.

import crc
import handmotion { Sensor }
import random

import ./dropouts { Dropout, marked_sensor }
import ./glove { Hand }

const wearers = 8
const trials = 300
const analyses = 20
const frames_per_second = 100

type Totals {
  training: Duration = 0s,
  encoding: Duration = 0s,
  decoding: Duration = 0s,
  checksum: u32 = 0,
}

fn main() {
  var sessions = Totals {}, short = Totals {}
  for wearer in 1..=wearers {
    var hand = Hand(wearer, independence: 40.0), rng = random.new(wearer)
    model = sessions.train(glove.sensor, hand.record(300, frames_per_second))
    var archive = List<List<u8>>()
    session = sessions.encode(model, hand.record(3600, frames_per_second))
    for _ in 0..trials {
      archive.push(short.encode(model, hand.record(rng.between(3, 10), frames_per_second)))
    }

    for _ in 0..analyses {
      sessions.decode(session)
      for trial in archive { short.decode(trial) }
    }
  }

  sessions.report("sessions")
  short.report("trials")
  Console.print("the whole archive took {(sessions.total() + short.total()).ms()} ms")

  var hand = Hand(1, independence: 40.0)
  time_unusual("one frame", glove.sensor, hand.record(1, 10)[..glove.joints], 10_000)
  time_unusual("25 frames/s", glove.sensor, hand.record(600, 25), 10)

  var rng = random.new(1)
  noise = List.filled_by(24 * 15_000, _ => i32(rng.below(4096)))
  time_unusual("pure noise", glove.sensor, noise, 10)
  time_unusual("one joint", Sensor(1, 0, 4095), noise.map(reading => reading / 256), 10)

  fine = hand.record(150, frames_per_second).map(reading => 256 * reading + i32(rng.below(256)))
  time_unusual("20 bits", Sensor(glove.joints, 0, 1_048_575), fine, 10)

  hour = hand.record(3600, frames_per_second)
  time_hour("no mark", glove.sensor, hour)
  time_hour("no gaps", marked_sensor, hour)
  time_hour("1% missing", marked_sensor, Dropout.common.applied_to(hour, edit rng))
}

fn time_hour(label: Str, sensor: Sensor, readings: [i32]) {
  var totals = Totals {}
  model = totals.train(sensor, readings[..300 * frames_per_second * glove.joints])
  encoded = totals.encode(model, readings)
  for _ in 0..analyses { totals.decode(encoded) }
  totals.report(label)
}

fn time_unusual(label: Str, sensor: Sensor, readings: [i32], rounds: Size) {
  var totals = Totals {}
  for _ in 0..rounds {
    encoded = totals.encode(totals.train(sensor, readings), readings)
    for _ in 0..analyses { totals.decode(encoded) }
  }

  totals.report(label)
}

fn Totals.train(edit self, sensor: Sensor, readings: [i32]) -> handmotion.Model {
  start = Clock.monotonic()
  model = handmotion.train(sensor, readings)
  @training += Clock.monotonic() - start
  model
}

fn Totals.encode(edit self, model: handmotion.Model, readings: [i32]) -> List<u8> {
  start = Clock.monotonic()
  encoded = handmotion.encode(model, readings)
  @encoding += Clock.monotonic() - start

  if handmotion.decode(encoded).readings != readings { panic("the readings changed") }
  @checksum = crc.crc32c(@checksum, encoded)
  encoded
}

fn Totals.decode(edit self, encoded: [u8]) {
  start = Clock.monotonic()
  if handmotion.decode(encoded).readings.is_empty() { panic("the readings were lost") }
  @decoding += Clock.monotonic() - start
}

fn Totals.total(self) -> Duration { @training + @encoding + @decoding }

fn Totals.report(self, label: Str) {
  times = "train {column(@training)}, encode {column(@encoding)}, decode {column(@decoding)}"
  Console.print("{label.pad_end(11)} {times}, checksum {@checksum.hex(8)}")
}

fn column(time: Duration) -> Text {
  "{(1000.0 * time.float_seconds()).to_fixed(1).pad_start(6)} ms"
}
