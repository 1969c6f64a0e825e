// Defines a recording's gaps, and the bytes that list them.

import leb128

import ../sensor { Sensor }

// Readings that may have their sensor's mark among them. A place is an index into them.
pub spec data Marked { sensor: Sensor, readings: List<i32> }

pub spec fn Marked.is_missing(self, at: Int) -> Bool {
  0 <= at < @readings.size and @readings[at] == @sensor.mark
}

pub spec fn Marked.starts_gap(self, at: Int) -> Bool {
  @is_missing(at) and not @is_missing(at - @sensor.channels)
}

// Where the first gap from this place on starts, or the end of the readings if there's none.
pub spec fn Marked.next_gap(self, from: Int) -> Int {
  claim min(from, @readings.size) <= result <= @readings.size
  claim result == @readings.size or @starts_gap(result)
  claim every at in from..result { not @starts_gap(at) }
  decreases @readings.size - from

  if from >= @readings.size { return @readings.size }
  if @starts_gap(from) { from } else { @next_gap(from + 1) }
}

// For how many frames a channel stays missing, from this place on.
pub spec fn Marked.frames_from(self, at: Int) -> Int {
  claim 0 <= result <= max(@readings.size - at, 0) and (result > 0) == @is_missing(at)
  decreases @readings.size - at

  if @is_missing(at) { 1 + @frames_from(at + @sensor.channels) } else { 0 }
}

pub spec fn gap_bytes(distance: Int, frames: Int) -> [u8] {
  if frames == 1 { return leb128.encoding(2 * distance) }
  leb128.encoding(2 * distance + 1) + leb128.encoding(frames - 2)
}

// The list of the gaps that start from this place on.
pub spec fn Marked.gaps_bytes(self, from: Int) -> [u8] {
  decreases @readings.size - from

  start = @next_gap(from)
  if start == @readings.size { return [] }
  gap_bytes(start - from, @frames_from(start)) + @gaps_bytes(start + 1)
}
