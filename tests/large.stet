// Decodes recordings around and far beyond the usual limit, one after another, as a lab's job
// would. test/large_recordings.sh checks what it prints.

import handmotion { Sensor }

import ./still { nonsense_row, sealed }

fn main() {
  glove = Sensor(24, 0, 4095)
  week = sealed(still.contents(glove, 64_000_000))
  report("a still week", week)

  nonsense = still.contents(glove, 64_000_000, nonsense_row)
  report("nonsense", sealed(nonsense))
  report("nonsense with the old checksum", concat([nonsense, week.last_items(4)]))

  report("the usual limit", sealed(still.contents(Sensor(32, 0, 4095), 8_388_608)))
  report("one more frame", sealed(still.contents(Sensor(32, 0, 4095), 8_388_609)))
}

fn report(label: Str, encoded: [u8]) {
  Console.print("{label}, {encoded.size} bytes: {answer_to(encoded)}")
}

fn answer_to(encoded: [u8]) -> Text {
  recording = handmotion.decode(encoded) catch problem { return "{problem}" }
  center = recording.model.sensor.center()
  if recording.readings.any(reading => reading != center) { panic("the readings changed") }
  "{recording.readings.size} readings of {center}"
}
