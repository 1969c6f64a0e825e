// Defines a recording's gaps, the stand-ins that fill them, and the bytes that list them.

import leb128

import ../sensor { Sensor, are_valid, are_valid_or_missing }

// Readings that may have their sensor's mark among them. A place is an index into them.
pub spec data Marked { sensor: Sensor, readings: List<i32> }

pub spec fn Marked.is_missing(self, at: Int) -> Bool {
  0 <= at < @readings.size and @readings[at] == @sensor.mark
}

pub spec fn Marked.starts_gap(self, at: Int) -> Bool {
  @is_missing(at) and not @is_missing(at - @sensor.channels)
}

// Where the first gap from this place on starts, or the end of the readings if there's none.
pub spec fn Marked.next_gap(self, from: Int) -> Int {
  claim min(from, @readings.size) <= result <= @readings.size
  claim result == @readings.size or @starts_gap(result)
  claim every at in from..result { not @starts_gap(at) }
  decreases @readings.size - from

  if from >= @readings.size { return @readings.size }
  if @starts_gap(from) { from } else { @next_gap(from + 1) }
}

// For how many frames a channel stays missing, from this place on.
pub spec fn Marked.frames_from(self, at: Int) -> Int {
  claim 0 <= result <= max(@readings.size - at, 0) and (result > 0) == @is_missing(at)
  decreases @readings.size - at

  if @is_missing(at) { 1 + @frames_from(at + @sensor.channels) } else { 0 }
}

// For how many frames a channel has been missing, just before this place.
pub spec fn Marked.frames_before(self, at: Int) -> Int {
  claim result >= 0
  decreases at

  if @is_missing(at - @sensor.channels) { 1 + @frames_before(at - @sensor.channels) } else { 0 }
}

pub spec fn Marked.gap_start(self, at: Int) -> Int { at - @frames_before(at) * @sensor.channels }

// A gap at either end of the recording stays level, and one that reaches both stays at the center.
pub spec fn Marked.ends_of(self, start: Int) -> (i32, i32) {
  before = @readings.get(start - @sensor.channels)
  after = @readings.get(start + @frames_from(start) * @sensor.channels)
  first = before else after else @sensor.center()
  (first, after else first)
}

pub spec fn Marked.stand_in(self, at: Int) -> i32 {
  opaque
  start = @gap_start(at)
  (first, last) = @ends_of(start)
  on_line(first, last, @frames_before(at), @frames_from(start))
}

// The value in one frame of a gap, between the values just before and after it.
pub spec fn on_line(first: i32, last: i32, frame: Int, frames: Int) -> i32 {
  claim min(first, last) <= result <= max(first, last)

  if not (0 <= frame < frames) { return first }
  i32(first + (last - first) * (frame + 1) / (frames + 1))
}

pub spec fn Marked.filled(self) -> [i32] {
  opaque

  claim result.size == @readings.size
  claim every at in 0..result.size {
    result[at] == if @is_missing(at) { @stand_in(at) } else { @readings[at] }
  }

  range_list(0, @readings.size)
    .map(at => if @is_missing(at) { @stand_in(at) } else { @readings[at] })
}

pub spec fn gap_bytes(distance: Int, frames: Int) -> [u8] {
  if frames == 1 { return leb128.encoding(2 * distance) }
  leb128.encoding(2 * distance + 1) + leb128.encoding(frames - 2)
}

// The list of the gaps that start from this place on.
pub spec fn Marked.gaps_bytes(self, from: Int) -> [u8] {
  decreases @readings.size - from

  start = @next_gap(from)
  if start == @readings.size { return [] }
  gap_bytes(start - from, @frames_from(start)) + @gaps_bytes(start + 1)
}

// A missing reading is in a gap, at the frame that `frames_before` says.
pub proof fn missing_is_in_a_gap(marked: Marked, at: Int) {
  require marked.is_missing(at)

  spec start = marked.gap_start(at)

  claim marked.starts_gap(start) and start <= at
  claim marked.frames_from(start) == marked.frames_before(at) + marked.frames_from(at)

  decreases at

  if not marked.starts_gap(at) { missing_is_in_a_gap(marked, at - marked.sensor.channels) }
}

// Each frame of a gap is missing, and the one after it isn't.
pub proof fn gap_is_missing(marked: Marked, start: Int, frame: Int) {
  require marked.starts_gap(start), 0 <= frame <= marked.frames_from(start)

  spec at = start + frame * marked.sensor.channels

  claim marked.frames_from(at) == marked.frames_from(start) - frame
  claim marked.frames_before(at) == frame and marked.gap_start(at) == start

  decreases frame

  if frame > 0 { gap_is_missing(marked, start, frame - 1) }
}

// Whether a reading is in a gap that starts before `start`, or in the first few frames of one that
// starts there.
pub spec fn Marked.is_passed(self, at: Int, start: Int, frames: Int) -> Bool {
  opaque
  @is_missing(at)
    and (@gap_start(at) < start or (@gap_start(at) == start and @frames_before(at) < frames))
}

// Whether some values have been changed from `was` to `now`, in just the places that are passed.
pub spec fn Marked.has_changed(
  self,
  values: [i32],
  was: [i32],
  now: [i32],
  start: Int,
  frames: Int,
) -> Bool {
  values.size == @readings.size
    and was.size == values.size
    and now.size == values.size
    and every at in 0..values.size {
      values[at] == if @is_passed(at, start, frames) { now[at] } else { was[at] }
    }
}

// Going through the gaps in order, a frame at a time, passes each missing reading just once.
pub proof fn frame_is_passed(marked: Marked, start: Int, frame: Int) {
  require marked.starts_gap(start), 0 <= frame < marked.frames_from(start)

  spec place = start + frame * marked.sensor.channels

  claim marked.is_missing(place) and not marked.is_passed(place, start, frame)
  claim every at in 0..marked.readings.size {
    marked.is_passed(at, start, frame + 1) == (at == place or marked.is_passed(at, start, frame))
  }

  gap_is_missing(marked, start, frame)
}

pub proof fn gap_is_passed(marked: Marked, start: Int) {
  claim every at in 0..marked.readings.size {
    marked.is_passed(at, start + 1, 0) == marked.is_passed(at, start, marked.frames_from(start))
  } by {
    if marked.is_missing(at) { missing_is_in_a_gap(marked, at) }
  }
}

pub proof fn nothing_is_skipped(marked: Marked, from: Int) {
  claim every at in 0..marked.readings.size {
    marked.is_passed(at, from, 0) == marked.is_passed(at, marked.next_gap(from), 0)
      and marked.is_passed(at, marked.readings.size, 0) == marked.is_missing(at)
      and not marked.is_passed(at, 0, 0)
  } by {
    if marked.is_missing(at) { missing_is_in_a_gap(marked, at) }
  }
}

pub proof fn stand_ins_are_in_range(marked: Marked) {
  require are_valid_or_missing(marked.sensor, marked.readings)

  claim are_valid(marked.sensor, marked.filled())
  claim if marked.sensor.mark is none { marked.filled() == marked.readings }

  prove every at in 0..marked.readings.size {
    marked.sensor.low <= marked.filled()[at] <= marked.sensor.high
  } by {
    if marked.is_missing(at) {
      missing_is_in_a_gap(marked, at)
      gap_is_missing(marked, marked.gap_start(at), marked.frames_from(marked.gap_start(at)))
    }
  }
}
