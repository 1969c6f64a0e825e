// Takes the missing readings out of a recording, and puts them back. The gaps are listed apart, and
// filled with stand-ins, so that the rest of the codec only ever sees readings that are in range.
//
// A gap is a run of frames in which one channel is missing. Gaps are listed in the order of their
// first readings, and each is written as:
//
//   LEB128    twice the number of readings, in any channel, between the last gap's first reading
//             and this one's, plus 1 if it lasts for more than one frame
//   LEB128    if it does, its number of frames less 2

import cursor { Cursor }
import leb128

import ./exact/gaps as exact { Marked, gap_bytes }
import ./format { Damaged }
import ./sensor { Sensor }

// Returns the readings with a stand-in for each missing one. A jump would be rotated into every
// channel, so they lie on a straight line across their gap. They don't depend on any rotations, so
// what training measures on them is what the encoded recording saves.
pub fn filled(sensor: Sensor, readings: [i32]) -> List<i32> {
  claim result == Marked { sensor, readings }.filled()
  claim never panics
  claim terminates

  var output = copy readings, from = 0
  while next_gap(sensor, readings, from) is some(gap) {
    before = readings.get(gap.start - sensor.channels)
    after = readings.get(gap.start + gap.frames * sensor.channels)
    first = before else after else sensor.center()
    last = after else first
    for frame in 0..gap.frames {
      // The product could be too large for 64 bits.
      rise = (i128(last) - first) * (frame + 1) / (gap.frames + 1)
      output[gap.start + frame * sensor.channels] = i32(first + rise)
    }

    from = gap.start + 1
  }

  output
}

// Returns the list of all the gaps.
pub fn list(sensor: Sensor, readings: [i32]) -> List<u8> {
  claim result == Marked { sensor, readings }.gaps_bytes(0)
  claim never panics
  claim terminates

  var output = List<u8>(), from = 0
  while next_gap(sensor, readings, from) is some(gap) {
    distance = gap.start - from
    leb128.put(edit output, u64(2 * distance + if gap.frames > 1 { 1 } else { 0 }))
    if gap.frames > 1 { leb128.put(edit output, u64(gap.frames - 2)) }
    from = gap.start + 1
  }

  output
}

// Puts the mark in every gap of a list, in readings that are all in range. It needs no memory, and
// refuses gaps that overlap, so that not even a forgery makes it write to a reading twice.
pub fn restore(sensor: Sensor, listed: [u8], edit readings: [i32]) fails Damaged | cursor.Error {
  claim never panics
  claim terminates

  mark = sensor.mark else return
  var input = cursor.new(listed), from = 0
  while not input.is_at_end() {
    (distance, frames) = read_gap(edit input)
    var at = from + distance
    from = at + 1
    for _ in 0..frames {
      if at >= readings.size or readings[at] == mark { fail Damaged.malformed }
      readings[at] = mark
      at += sensor.channels
    }
  }
}

// Returns a gap's distance from the last one, and its number of frames.
inline fn read_gap(edit input: Cursor) -> (Size, Int) {
  code = input.varint_size()
  (code / 2, if code % 2 == 0 { 1 } else { input.varint_size() + 2 })
}

// `start` is the index of its first reading.
data Gap { start: Size, frames: Size }

// The first gap that starts at `from` or later.
fn next_gap(sensor: Sensor, readings: [i32], from: Size) -> Gap? {
  mark = try sensor.mark
  for start in from..readings.size {
    if readings[start] != mark { continue }
    if start >= sensor.channels and readings[start - sensor.channels] == mark { continue }

    var frames = 0, at = start
    while at < readings.size and readings[at] == mark {
      frames += 1
      at += sensor.channels
    }

    return Gap { start, frames }
  }

  none
}
