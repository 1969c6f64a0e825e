// Decodes and moves recordings around and far beyond the usual limit, one after another, as a lab's
// job would. test/large_recordings.sh checks what it prints.

import handmotion { Limit, Model, Recording, Sensor, decode, encode, move }

import ../helpers/still { nonsense_row, sealed }

fn main() {
  glove = Sensor(24, 0, 4095)
  week = sealed(still.contents(glove, 64_000_000))
  report("a still week", week)

  nonsense = still.contents(glove, 64_000_000, nonsense_row)
  report("nonsense", sealed(nonsense))
  report("nonsense with the old checksum", concat([nonsense, week.last_items(4)]))

  usual = sealed(still.contents(Sensor(32, 0, 4095), 8_388_608))
  report("the usual limit", usual)
  longer = sealed(still.contents(Sensor(32, 0, 4095), 8_388_609))
  report("one more frame", longer)
  report("one more frame, with room for it", longer, 268_435_488)

  wide = sealed(still.contents(Sensor(32, 0, 1_048_575), 8_388_608))
  report("the usual limit in 32 bits", wide)

  // An hour with the most gaps that there can be.
  readings = List.filled_by(24 * 360_000, at => i32(if at / 24 % 2 == 0 { -1 } else { 2048 }))
  gappy = encode(Model.untrained(Sensor(24, 0, 4095, mark: -1)), readings)
  if decode(gappy, 8_640_000).readings != readings { panic("the readings changed") }
  report("every other frame missing, with too little room", gappy, 8_639_999)

  // This range has the same center, so the readings stay still.
  wider = Model.untrained(Sensor(32, -1, 4096))
  report("the usual limit, moved", move(usual, wider))
  report("one more frame, moved with room for it", move(longer, wider, 268_435_488), 268_435_488)
  _ = move(longer, wider) catch problem { Console.print("one more frame, not moved: {problem}") }

  marked = Model.untrained(Sensor(24, 1, 4095, mark: 0))
  if move(gappy, marked) != encode(marked, readings.map(reading => max(reading, 0))) {
    panic("the gaps didn't move")
  }
}

fn report(label: Str, encoded: [u8], limit: Limit? = none) {
  answer = describe(
    if limit is some(given) { decode(encoded, given) } else { decode(encoded) }
  ) catch problem {
    "{problem}"
  }

  Console.print("{label}, {encoded.size} bytes: {answer}")
}

fn describe(recording: Recording) -> Text {
  center = recording.model.sensor.center()
  if recording.readings.any(reading => reading != center) { panic("the readings changed") }
  "{recording.readings.size} readings of {center}"
}
