// Carries decoded readings over from one sensor to another.

import ./sensor { ChannelCount, InvalidReadings, Sensor }

// The number of channels in a recording, and in the model that it couldn't be moved to.
pub data DifferentChannels { recording: ChannelCount, model: ChannelCount }

DifferentChannels is Shown {
  fn text(self) -> Text {
    "the recording's count of channels is {@recording}, and the new model's is {@model}"
  }
}

// Gives each missing reading the target's mark, and stops at the first reading that doesn't fit.
// This can't be left to `encode`, which sees only numbers. It would take a real reading that equals
// the target's mark for a missing one, and an old mark that's in the target's range for a real one.
pub fn carry_over(origin: Sensor, target: Sensor, edit readings: [i32])
    fails DifferentChannels | InvalidReadings {
  if origin.channels != target.channels {
    fail DifferentChannels { recording: origin.channels, model: target.channels }
  }

  for at, edit reading in readings {
    reading = carried(origin, target, reading)
      else fail :out_of_range(at / target.channels, at % target.channels)
  }
}

// Returns none if the target has no way to say the same thing.
inline fn carried(origin: Sensor, target: Sensor, reading: i32) -> i32? {
  if reading == origin.mark { return target.mark }
  if target.low <= reading <= target.high { reading } else { none }
}
