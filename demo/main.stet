// Learns from a minute of a simulated hand, and then codes ten new minutes of it.

import handmotion { Model, Sensor }

import ./glove { Hand }

fn main() {
  sensor = Sensor(glove.joints, 0, glove.highest_reading)
  for frames_per_second in [25, 100] {
    var hand = Hand(1)
    model = handmotion.train(sensor, hand.record(60, frames_per_second))

    readings = hand.record(600, frames_per_second)
    encoded = handmotion.encode(model, readings)
    decoded = handmotion.decode(encoded)

    unrotated = handmotion.encode(Model.untrained(sensor), readings)
    Console.print("Ten minutes of {sensor.channels} joints, at {frames_per_second} frames a second")
    print_size("packed in 12 bits", readings.size * 12 / 8, readings.size)
    print_size("prediction alone", unrotated.size, readings.size)
    print_size("with {model.rotations.size} rotations", encoded.size, readings.size)
    Console.print("  every reading returned: {decoded.readings == readings}")
  }
}

fn print_size(label: Str, bytes: Size, readings: Size) {
  bits = (8.0 * F64(bytes) / F64(readings)).to_fixed(2).pad_start(5)
  size = bytes.with_commas().pad_start(9)
  Console.print("  {label.pad_end(19)} {size} bytes  {bits} bits a reading")
}
