// The memory that decoding and moving take.

import handmotion { ChannelCount, Limit, Model, Sensor, TooLarge, decode, encode, move }
import random
import sim

import ./helpers/recordings { RangeBits }
import ./helpers/still { sealed }

// The bytes that decoding asks for in all, whether or not it frees them or fails.
fn memory_to_decode(encoded: [u8], limit: Limit) -> Int {
  sim.bytes_allocated(() => {
    _ = decode(encoded, limit) catch _ {}
  })
}

test "whatever its rows hold, a recording that's over the limit gets no memory for its readings" (
  channels: ChannelCount,
  bits: RangeBits,
  row: u8,
  seed: u32,
) {
  var rng = random.new(seed)
  readings = channels * rng.between(1, 100_000 / channels)
  limit = if rng.chance(0.5) { readings - 1 } else { rng.below(readings) }
  sensor = Sensor(channels, 0, i32((1 << bits) - 1))
  encoded = sealed(still.contents(sensor, readings / channels, row))
  expect memory_to_decode(encoded, limit) <= 100
  expect decode(encoded, limit) fails TooLarge { readings, limit }
}

test "a recording at its limit takes 4 bytes for each reading, and a small working space" {
  // The 16-bit decoder takes the first of these sizes whole, and the second in three parts.
  sensor = Sensor(each(1, 24, 255), 0, i32(each(1023, 1_048_575)))
  frames = each(200_000, 400_000) / sensor.channels
  limit = frames * sensor.channels
  encoded = sealed(still.contents(sensor, frames))
  expect decode(encoded, limit).readings.size == limit
  expect memory_to_decode(encoded, limit) <= 4 * limit + 4096 * sensor.channels.round_up(8)
}

test "gaps take no more memory to decode, whatever their pattern" {
  model = Model.untrained(Sensor(24, 0, i32(each(4095, 1_048_575)), mark: -1))
  size = 24 * 2000
  whole = memory_to_decode(encode(model, List.filled(size, model.sensor.center())), size)

  // Every reading, every other frame, and every other reading in each frame and in each channel.
  for (per_frame, per_channel) in [(0, 0), (1, 0), (1, 1)] {
    readings = List.filled_by(size, at => if (at / 24 * per_frame + at * per_channel) % 2 == 0 {
      -1
    } else {
      model.sensor.center()
    })

    encoded = encode(model, readings)
    expect decode(encoded, size).readings == readings
    expect memory_to_decode(encoded, size) == whole
    expect memory_to_decode(encoded, size - 1) <= 100
  }
}

test "a move takes no more memory than decoding and encoding do, and none if it's too large" {
  size = 24 * 2000
  readings = List.filled_by(size, at => i32(at % 100))
  encoded = encode(Model.untrained(Sensor(24, 0, 4095, mark: -1)), readings)
  model = Model.untrained(Sensor(24, 0, i32(each(4095, 1_048_575)), mark: each(none, -9)))
  to_encode = sim.bytes_allocated(() => { _ = encode(model, readings) })
  expect sim.bytes_allocated(() => { _ = move(encoded, model, size) })
    <= memory_to_decode(encoded, size) + to_encode
  expect sim.bytes_allocated(() => {
    _ = move(encoded, model, size - 1) catch _ {}
  }) <= 100
}
