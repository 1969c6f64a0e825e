// Prints whether each kind of gap grows ten minutes of the demo's glove by no more than it may.
// test/gap_costs.sh runs it as an optimized build, since that many readings would make a slow test.

import handmotion { Model, decode, encode, train }
import random

import ../../demo/dropouts { Dropout, marked_sensor }
import ../../demo/glove { Hand }

table allowed_percent(dropout: Dropout) -> Int {
  :rare          => 3
  :common        => 8
  :radio         => 3
  :loose_contact => 5
  :dead_joint    => 0
}

fn main() {
  for frames_per_second in [25, 100] {
    var hand = Hand(1), rng = random.new(1)
    lesson = hand.record(60, frames_per_second)
    readings = hand.record(600, frames_per_second)
    model = train(glove.sensor, lesson)
    whole_size = encode(model, readings).size
    reused = Model.from_rotations(marked_sensor, model.rotations) else panic("a mark takes no room")
    for dropout in Dropout.all {
      label = "{frames_per_second} {dropout.name}"
      allowed = whole_size * (100 + allowed_percent(dropout)) / 100
      gappy = dropout.applied_to(readings, edit rng)
      report(
        "{label}, trained with gaps",
        train(marked_sensor, dropout.applied_to(lesson, edit rng)),
        gappy,
        allowed,
      )
      if dropout is not :dead_joint { report("{label}, trained without", reused, gappy, allowed) }
    }
  }
}

fn report(label: Str, model: Model, readings: [i32], allowed: Int) {
  encoded = encode(model, readings)
  if decode(encoded).readings != readings { panic("the readings changed") }
  verdict = if encoded.size <= allowed { "small enough" } else { "too large" }
  Console.print("{label}: {encoded.size} of {allowed} bytes, {verdict}")
}
