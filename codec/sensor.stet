// What a caller declares about their readings, and the way from those readings to rows and back.

import ./rows { Row, block_frames }

// A rotation names each of its channels in one byte.
pub const max_channels = 255

// Readings of 20 bits leave room for the rotations to gather every channel's motion into one.
pub const max_values = 1 << 20

pub type ChannelCount = Int where 1 <= it <= max_channels

// Each frame has one reading for each channel. Every reading is from `low` to `high`, or else is
// the `mark`, which means that it's missing.
pub data Sensor { channels: ChannelCount, low: i32, high: i32, mark: i32? = none }
  where 0 <= Int(high) - low < max_values and not (mark is some(value) and low <= value <= high)

pub type InvalidSensor = channel_count | empty_range | range_too_wide | mark_in_range

InvalidSensor is Shown {
  fn text(self) -> Text {
    match self {
      :channel_count => "a sensor needs from 1 to {max_channels} channels"
      :empty_range => "a sensor's lowest reading can't be above its highest"
      :range_too_wide => "a sensor's range can have at most {max_values} values"
      :mark_in_range => "a sensor's mark for a missing reading has to be outside its range"
    }
  }
}

// Frames and channels are counted from 0.
pub type InvalidReadings = incomplete_frame | out_of_range(frame: Int, channel: Int)

InvalidReadings is Shown {
  fn text(self) -> Text {
    match self {
      :incomplete_frame => "the last frame lacks some of its readings"
      :out_of_range(frame, channel) =>
        "the reading in frame {frame}, channel {channel} is outside the sensor's range"
    }
  }
}

pub fn Sensor.new(channels: Int, low: i32, high: i32, mark: i32? = none) -> Sensor
    fails InvalidSensor {
  spec has_valid_shape = 1 <= channels <= 255 and 0 <= high - low < 1 << 20

  claim succeeds == (has_valid_shape and if mark is some(value) { value < low or value > high })
  claim if fails :mark_in_range { has_valid_shape }
  claim if succeeds {
    result.channels == channels
      and result.low == low
      and result.high == high
      and result.mark == mark
  }

  count = ChannelCount.of(channels) else fail :channel_count
  if low > high { fail :empty_range }
  if Int(high) - low >= max_values { fail :range_too_wide }
  if mark is some(value) and low <= value <= high { fail :mark_in_range }
  Sensor { channels: count, low, high, mark }
}

// Rows hold each reading's distance from this, so only the range's width matters to them.
pub fn Sensor.center(self) -> i32 { i32(@low + @radius()) }

// The furthest that a reading can be from the center.
pub fn Sensor.radius(self) -> Int { (Int(@high) - @low + 1) / 2 }

pub simd fn Sensor.covers(self, readings: [i32]) -> Bool {
  claim result == readings.all(reading => @low <= reading <= @high)

  var lowest = @low, highest = @high
  for reading in readings {
    lowest = min(lowest, reading)
    highest = max(highest, reading)
  }

  lowest == @low and highest == @high
}

// What the codec works on, once any gaps are filled.
pub spec fn are_valid(sensor: Sensor, readings: [i32]) -> Bool {
  readings.size % sensor.channels == 0
    and every reading in readings { sensor.low <= reading <= sensor.high }
}

// What a caller may give, and may get back.
pub spec fn are_valid_or_missing(sensor: Sensor, readings: [i32]) -> Bool {
  readings.size % sensor.channels == 0 and every reading in readings {
    sensor.low <= reading <= sensor.high or reading == sensor.mark
  }
}

// Whether there's a reading at this place, and it's neither in the sensor's range nor its mark.
spec fn is_out_of_range(sensor: Sensor, readings: [i32], frame: Int, channel: Int) -> Bool {
  at = frame * sensor.channels + channel
  0 <= channel < sensor.channels
    and 0 <= at < readings.size
    and not (sensor.low <= readings[at] <= sensor.high)
    and readings[at] != sensor.mark
}

pub fn Sensor.validate(self, readings: [i32]) fails InvalidReadings {
  claim succeeds == are_valid_or_missing(self, readings)
  claim if fails :incomplete_frame { readings.size % @channels != 0 }
  claim if fails :out_of_range(frame, channel) { is_out_of_range(self, readings, frame, channel) }

  if readings.size % @channels != 0 { fail :incomplete_frame }
  if @covers(readings) { return }
  at = readings.find_where(reading => not (@low <= reading <= @high) and reading != @mark)
    else return
  fail :out_of_range(at / @channels, at % @channels)
}

internal fn Sensor.empty_block(self) -> List<Row> { List.filled(@channels, [i32(0); block_frames]) }

internal spec fn Sensor.reading_in(self, readings: [i32], channel: Int, frame: Int) -> Int {
  opaque
  readings.get(frame * @channels + channel) else @center()
}

// The readings of `count` frames, starting with `first`.
internal inline fn Sensor.some_frames(self, readings: [i32], first: Size, count: Size) -> [i32] {
  from readings
  proved require first + count <= readings.size / @channels

  claim result.size == count * @channels and result.size / @channels == count
  claim if are_valid(self, readings) { are_valid(self, result) }
  claim every channel in 0..@channels {
    every frame in 0..count {
      @reading_in(result, channel, frame) == @reading_in(readings, channel, first + frame)
    }
  }

  claim never panics
  claim terminates

  readings[first * @channels..][..count * @channels]
}

// Whether these could be a frame of readings from the sensor, less its center.
pub spec fn is_centered(sensor: Sensor, joints: [Int]) -> Bool {
  joints.size == sensor.channels
    and every joint in joints { -sensor.radius() <= joint <= sensor.radius() }
}

// Fills a block from up to 64 frames of valid readings. The rest of each row is set to 0.
internal fn Sensor.load_block(self, readings: [i32], edit block: [Row]) {
  require block.size == @channels, readings.size <= block_frames * @channels
  proved require every reading in readings { @low <= reading <= @high }

  claim every channel in 0..block.size {
    every frame in 0..block_frames {
      block[channel][frame]
        == if frame < readings.size / @channels {
          @reading_in(readings, channel, frame) - @center()
        } else {
          0
        }
    }
  }

  claim never panics
  claim terminates

  center = @center()
  frames = readings.size / @channels
  for channel in 0..@channels {
    edit row = block[channel]
    for frame in 0..frames { row[frame] = readings[frame * @channels + channel] - center }

    row[frames..].fill(0)
  }
}

// Undoes `load_block`. A value that `load_block` can't give becomes a reading that's out of range,
// even if its sum wraps.
internal fn Sensor.store_block(self, block: [Row], edit readings: [i32]) {
  require block.size == @channels, readings.size <= block_frames * @channels

  claim @has_stored(block, readings, readings.size / @channels)

  center = @center()
  for frame in 0..readings.size / @channels {
    edit target = readings[frame * @channels..][..block.size]
    for channel in 0..block.size { target[channel] = block[channel][frame] +% center }
  }
}

// Whether the readings have the first few frames of a block.
internal spec fn Sensor.has_stored(self, block: [Row], readings: [i32], frames: Int) -> Bool {
  block.size == @channels
    and frames <= block_frames
    and frames * @channels <= readings.size
    and every at in 0..frames * @channels {
      readings[at] == block[at % @channels][at / @channels] +% @center()
    }
}
