// Learns from a minute of a simulated hand, and then codes ten new minutes of it. It then does
// the same with readings missing from both.

import handmotion { Model }
import random

import ./dropouts { Dropout, marked_sensor }
import ./glove { Hand, sensor }

fn main() {
  for frames_per_second in [25, 100] {
    var hand = Hand(1)
    lesson = hand.record(60, frames_per_second)
    model = handmotion.train(sensor, lesson)

    readings = hand.record(600, frames_per_second)
    encoded = handmotion.encode(model, readings)
    decoded = handmotion.decode(encoded)

    unrotated = handmotion.encode(Model.untrained(sensor), readings)
    Console.print("Ten minutes of {sensor.channels} joints, at {frames_per_second} frames a second")
    print_size("packed in 12 bits", readings.size * 12 / 8, readings.size)
    print_size("prediction alone", unrotated.size, readings.size)
    print_size("with {model.rotations.size} rotations", encoded.size, readings.size)
    Console.print("  every reading returned: {decoded.readings == readings}")
    show_gaps(lesson, readings, encoded.size)
  }
}

fn show_gaps(lesson: [i32], readings: [i32], whole_size: Size) {
  var rng = random.new(1)
  Console.print("  with readings missing:")
  for dropout in Dropout.all {
    gappy = dropout.applied_to(readings, edit rng)
    model = handmotion.train(marked_sensor, dropout.applied_to(lesson, edit rng))
    encoded = handmotion.encode(model, gappy)
    is_exact = handmotion.decode(encoded).readings == gappy

    size = encoded.size.with_commas().pad_start(7)
    growth = (100.0 * F64(encoded.size - whole_size) / F64(whole_size)).to_fixed(1).pad_start(4)
    Console.print("    {dropout.title.pad_end(31)} {size} bytes  {growth}% more, exact: {is_exact}")
  }
}

fn print_size(label: Str, bytes: Size, readings: Size) {
  bits = (8.0 * F64(bytes) / F64(readings)).to_fixed(2).pad_start(5)
  size = bytes.with_commas().pad_start(9)
  Console.print("  {label.pad_end(19)} {size} bytes  {bits} bits a reading")
}
