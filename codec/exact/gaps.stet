// Defines a recording's gaps, the stand-ins that fill them, and the bytes that list them.

import leb128

import ../sensor { Sensor }

// Readings that may have their sensor's mark among them. A place is an index into them.
pub spec data Marked { sensor: Sensor, readings: List<i32> }

pub spec fn Marked.is_missing(self, at: Int) -> Bool {
  0 <= at < @readings.size and @readings[at] == @sensor.mark
}

pub spec fn Marked.starts_gap(self, at: Int) -> Bool {
  @is_missing(at) and not @is_missing(at - @sensor.channels)
}

// Where the first gap from this place on starts, or the end of the readings if there's none.
pub spec fn Marked.next_gap(self, from: Int) -> Int {
  claim min(from, @readings.size) <= result <= @readings.size
  claim result == @readings.size or @starts_gap(result)
  claim every at in from..result { not @starts_gap(at) }
  decreases @readings.size - from

  if from >= @readings.size { return @readings.size }
  if @starts_gap(from) { from } else { @next_gap(from + 1) }
}

// For how many frames a channel stays missing, from this place on.
pub spec fn Marked.frames_from(self, at: Int) -> Int {
  claim 0 <= result <= max(@readings.size - at, 0) and (result > 0) == @is_missing(at)
  decreases @readings.size - at

  if @is_missing(at) { 1 + @frames_from(at + @sensor.channels) } else { 0 }
}

// For how many frames a channel has been missing, just before this place.
pub spec fn Marked.frames_before(self, at: Int) -> Int {
  claim result >= 0
  decreases at

  if @is_missing(at - @sensor.channels) { 1 + @frames_before(at - @sensor.channels) } else { 0 }
}

pub spec fn Marked.gap_start(self, at: Int) -> Int { at - @frames_before(at) * @sensor.channels }

// A gap at either end of the recording stays level, and one that reaches both stays at the center.
pub spec fn Marked.stand_in(self, at: Int) -> Int {
  start = @gap_start(at)
  frames = @frames_from(start)
  before = @readings.get(start - @sensor.channels)
  after = @readings.get(start + frames * @sensor.channels)
  first = before else after else @sensor.center()
  first + ((after else first) - first) * (@frames_before(at) + 1) / (frames + 1)
}

pub spec fn Marked.filled(self) -> [i32] {
  opaque

  claim result.size == @readings.size
  claim every at in 0..result.size {
    result[at] == if @is_missing(at) { @stand_in(at) } else { @readings[at] }
  }

  range_list(0, @readings.size)
    .map(at => if @is_missing(at) { i32(@stand_in(at)) } else { @readings[at] })
}

pub spec fn gap_bytes(distance: Int, frames: Int) -> [u8] {
  if frames == 1 { return leb128.encoding(2 * distance) }
  leb128.encoding(2 * distance + 1) + leb128.encoding(frames - 2)
}

// The list of the gaps that start from this place on.
pub spec fn Marked.gaps_bytes(self, from: Int) -> [u8] {
  decreases @readings.size - from

  start = @next_gap(from)
  if start == @readings.size { return [] }
  gap_bytes(start - from, @frames_from(start)) + @gaps_bytes(start + 1)
}
