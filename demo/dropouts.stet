// The ways in which the simulated glove drops readings.

import handmotion { Sensor }
import random { Rng }

import ./glove { joints }

const mark = i32(-1)
pub const marked_sensor = Sensor { ..glove.sensor, mark }

pub table Dropout | title: Str {
  rare            | "1 reading in 1,000"
  common          | "1 reading in 100"
  radio           | "5 frames in 500"
  loose_contact   | "a joint for 200 frames in 1,000"
  dead_joint      | "joint 7, throughout"
}

// Returns a glove's readings with the mark in place of those that it drops.
pub fn Dropout.applied_to(self, readings: [i32], edit rng: Rng) -> List<i32> {
  List.filled_by(readings.size, at => if @drops(at / joints, at % joints, edit rng) {
    mark
  } else {
    readings[at]
  })
}

fn Dropout.drops(self, frame: Int, joint: Int, edit rng: Rng) -> Bool {
  match self {
    :rare => rng.chance(0.001)
    :common => rng.chance(0.01)
    :radio => frame % 500 >= 495
    :loose_contact => frame % 1000 >= 800 and joint == frame / 1000 % joints
    :dead_joint => joint == 7
  }
}
