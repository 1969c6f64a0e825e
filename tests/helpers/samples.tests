// Recordings that are small enough to follow by hand.

import handmotion { Sensor }

import ./still { sealed }

// The readings in README.md's first example.
pub fn readme_readings() -> List<i32> {
  var readings = List<i32>()
  for frame in 0..1000 {
    curl = i32(frame * frame % 2000)
    readings.extend([curl, 2 * curl, 4095 - curl])
  }

  readings
}

pub const gappy_frames: List<i32> = [-1, 10, 20, 5, -1, -1, -1, -1, -1, 4095, 0, -1]

pub const one_value_sensor = Sensor { channels: 1, low: 7, high: 7, mark: 8 }

// The readings 7, 8 and 7, from a joint that can only read 7 and has the mark 8.
pub fn one_value_recording(row: u8 = 31) -> List<u8> {
  sealed(concat(["HMT2", [1, 7, 0, 0, 0, 7, 0, 0, 0, 8, 0, 0, 0, 0, 0], [1, 2, 3, 0, row]]))
}
