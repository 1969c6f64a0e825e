import random

import ../../tests/helpers/recordings { Session }
import ../model as models { Model }
import ./rotations { fit_16_bits }
import ../wide/tracks

// What the 32-bit code spends on each channel.
fn plain_sizes(model: Model, readings: [i32]) -> List<Size> {
  sensor = model.sensor
  var channels = List.filled(sensor.channels, List<[i32; block_frames]>())
  var block = sensor.empty_block()
  for chunk in readings.chunks(block_frames * sensor.channels) {
    sensor.load_block(chunk, edit block)
    models.separate(model, edit block)
    for channel, row in block { channels[channel].push(row) }
  }

  channels.map(rows => tracks.channel_size(rows, readings.size / sensor.channels))
}

test "the sizes are those of 32 bits, before and after each rotation" (session: Session) {
  // Longer recordings have several blocks in each stretch.
  var rng = random.new(session.seed)
  (model, once) = Session { ..session, channels: session.channels % 3 + 1 }.record(edit rng)
  readings = once.repeat(rng.between(1, 9))
  if readings.is_empty() or not fit_16_bits(model.sensor, model.rotations) { return }

  var tracks = Tracks(model.sensor, readings)
  var sizes = tracks.sizes()
  expect sizes == plain_sizes(Model.untrained(model.sensor), readings)
  for rotation in model.rotations {
    (sizes[rotation.first], sizes[rotation.second]) = tracks.sizes_after(rotation)
    tracks.rotate(rotation)
    expect sizes == tracks.sizes()
  }

  expect sizes == plain_sizes(model, readings)
}
