// Carries decoded readings over from one sensor to another.

import ./sensor { ChannelCount, InvalidReadings, Sensor }

// The number of channels in a recording, and in the model that it couldn't be moved to.
pub data DifferentChannels { recording: ChannelCount, model: ChannelCount }

DifferentChannels is Shown {
  fn text(self) -> Text {
    "the recording's count of channels is {@recording}, and the new model's is {@model}"
  }
}

// A missing reading that couldn't be moved, since the new sensor has no mark. Frames and channels
// are counted from 0.
pub data MissingReading { frame: Int, channel: Int }

MissingReading is Shown {
  fn text(self) -> Text {
    "the reading in frame {@frame}, channel {@channel} is missing, and the new sensor has no mark"
  }
}

// Gives each missing reading the target's mark, and stops at the first reading that doesn't fit.
// This can't be left to `encode`, which sees only numbers. It would take a real reading that equals
// the target's mark for a missing one, and an old mark that's in the target's range for a real one.
pub fn carry_over(origin: Sensor, target: Sensor, edit readings: [i32])
    fails DifferentChannels | MissingReading | InvalidReadings {
  claim if origin.channels != target.channels {
    fails DifferentChannels { recording: origin.channels, model: target.channels }
  } else if first_misfit(origin, target, old readings) is some(misfit) {
    if misfit.reading == origin.mark {
      fails MissingReading { frame: misfit.frame, channel: misfit.channel }
    } else {
      fails :out_of_range(frame, channel) and (frame, channel) == (misfit.frame, misfit.channel)
    }
  } else {
    succeeds and readings == with_new_marks(origin, target, old readings)
  }

  claim never panics
  claim terminates

  if origin.channels != target.channels {
    fail DifferentChannels { recording: origin.channels, model: target.channels }
  }

  for at, edit reading in readings {
    if reading == origin.mark {
      reading = target.mark
        else fail MissingReading { frame: at / target.channels, channel: at % target.channels }
    } else if not (target.low <= reading <= target.high) {
      fail :out_of_range(at / target.channels, at % target.channels)
    }
  }
}

// A reading that can't be moved, and where it is.
pub spec data Misfit { reading: i32, frame: Int, channel: Int }

pub spec fn first_misfit(origin: Sensor, target: Sensor, readings: [i32]) -> Misfit? {
  at = try readings.find_where(reading => not fits(origin, target, reading))
  Misfit { reading: readings[at], frame: at / origin.channels, channel: at % origin.channels }
}

// A missing reading needs a mark, and any other has to be in range.
spec fn fits(origin: Sensor, target: Sensor, reading: i32) -> Bool {
  if reading == origin.mark {
    target.mark is not none
  } else {
    target.low <= reading <= target.high
  }
}

pub spec fn with_new_marks(origin: Sensor, target: Sensor, readings: [i32]) -> [i32] {
  readings.map(reading => if reading == origin.mark and target.mark is some(mark) {
    mark
  } else {
    reading
  })
}
