// Takes the missing readings out of a recording, and puts them back. The gaps are listed apart, and
// filled with stand-ins, so that the rest of the codec only ever sees readings that are in range.
//
// A gap is a run of frames in which one channel is missing. Gaps are listed in the order of their
// first readings, and each is written as:
//
//   LEB128    twice the number of readings, in any channel, between the last gap's first reading
//             and this one's, plus 1 if it lasts for more than one frame
//   LEB128    if it does, its number of frames less 2

import cursor { Cursor }
import leb128

import ./damage { Damaged }
import ./exact/gaps as exact {
  Marked, frame_is_passed, gap_bytes, gap_is_missing, gap_is_passed, nothing_is_skipped, on_line,
}
import ./sensor { Sensor, are_valid }

// Returns the readings with a stand-in for each missing one. A jump would be rotated into every
// channel, so they lie on a straight line across their gap. They don't depend on any rotations, so
// what training measures on them is what the encoded recording saves.
pub fn filled(sensor: Sensor, readings: [i32]) -> List<i32> {
  spec marked = Marked { sensor, readings }

  claim result == marked.filled()
  claim never panics
  claim terminates

  var output = copy readings, from = 0
  proof nothing_is_skipped(marked, 0)
  while next_gap(sensor, readings, from) is some(gap) {
    invariant 0 <= from <= readings.size
      and marked.has_changed(output, readings, marked.filled(), from, 0)
    decreases readings.size - from

    proof nothing_is_skipped(marked, from)
    before = readings.get(gap.start - sensor.channels)
    after = readings.get(gap.start + gap.frames * sensor.channels)
    first = before else after else sensor.center()
    last = after else first
    for frame in 0..gap.frames {
      invariant marked.has_changed(output, readings, marked.filled(), gap.start, frame)

      proof frame_is_passed(marked, gap.start, frame)
      proof gap_is_missing(marked, gap.start, frame)
      output[gap.start + frame * sensor.channels] = between(first, last, frame, gap.frames)
    }

    proof gap_is_passed(marked, gap.start)
    from = gap.start + 1
  }

  proof nothing_is_skipped(marked, from)
  output
}

inline fn between(first: i32, last: i32, frame: Size, frames: Size) -> i32 {
  proved require frame < frames

  claim result == on_line(first, last, frame, frames)
  claim never panics

  // The product could be too large for 64 bits.
  i32(first + (i128(last) - first) * (frame + 1) / (frames + 1))
}

// Returns the list of all the gaps.
pub fn list(sensor: Sensor, readings: [i32]) -> List<u8> {
  spec marked = Marked { sensor, readings }

  claim result == marked.gaps_bytes(0)
  claim never panics
  claim terminates

  var output = List<u8>(), from = 0
  while next_gap(sensor, readings, from) is some(gap) {
    invariant 0 <= from <= readings.size
      and output + marked.gaps_bytes(from) == marked.gaps_bytes(0)
    decreases readings.size - from

    distance = gap.start - from
    leb128.put(edit output, u64(2 * distance + if gap.frames > 1 { 1 } else { 0 }))
    if gap.frames > 1 { leb128.put(edit output, u64(gap.frames - 2)) }
    from = gap.start + 1
  }

  output
}

// Puts the mark in every gap of a list, in readings that are all in range. It needs no memory, and
// refuses gaps that overlap, so that not even a forgery makes it write to a reading twice.
pub fn restore(sensor: Sensor, listed: [u8], edit readings: [i32]) fails Damaged | cursor.Error {
  claim every saved: List<i32> {
    if is_split(Marked { sensor, readings: saved }, listed, old readings) {
      succeeds and readings == saved
    }
  }

  claim every at in 0..readings.size {
    readings[at] == old readings[at] or readings[at] == sensor.mark
  }

  claim never panics
  claim terminates

  var input = cursor.new(listed), from = 0
  prove every saved: List<i32> {
    marked = Marked { sensor, readings: saved }
    if is_split(marked, listed, readings) { is_restored(marked, readings, 0, 0) }
  } by {
    nothing_is_skipped(Marked { sensor, readings: saved }, 0)
  }

  while not input.is_at_end() {
    invariant 0 <= from <= readings.size
    invariant every at in 0..readings.size {
      readings[at] == old readings[at] or readings[at] == sensor.mark
    }

    invariant every saved: List<i32> {
      marked = Marked { sensor, readings: saved }
      if is_split(marked, listed, old readings) {
        input.rest == marked.gaps_bytes(from) and is_restored(marked, readings, from, 0)
      }
    }

    decreases input.remaining()

    gap = read_gap(edit input, from, proof_only(sensor))
    prove every saved: List<i32> {
      marked = Marked { sensor, readings: saved }
      if is_split(marked, listed, old readings) { is_restored(marked, readings, gap.start, 0) }
    } by {
      nothing_is_skipped(Marked { sensor, readings: saved }, from)
    }

    mark_gap(sensor, gap, edit readings)
    from = gap.start + 1
  }

  prove every saved: List<i32> {
    if is_split(Marked { sensor, readings: saved }, listed, old readings) { readings == saved }
  } by {
    nothing_is_skipped(Marked { sensor, readings: saved }, from)
  }
}

// Whether these are some readings' list of gaps, and those readings with their gaps filled.
spec fn is_split(marked: Marked, listed: [u8], readings: [i32]) -> Bool {
  listed == marked.gaps_bytes(0)
    and readings == marked.filled()
    and are_valid(marked.sensor, readings)
}

inline fn mark_gap(sensor: Sensor, gap: Gap, edit readings: [i32]) {
  claim every saved: List<i32> {
    marked = Marked { sensor, readings: saved }
    if gap.is_in(marked) and is_restored(marked, old readings, gap.start, 0) {
      succeeds and is_restored(marked, readings, gap.start + 1, 0)
    }
  }

  claim every at in 0..readings.size {
    readings[at] == old readings[at] or readings[at] == sensor.mark
  }

  claim if succeeds and gap.frames > 0 { gap.start < readings.size }

  mark = sensor.mark else fail Damaged.malformed
  var at: Int = gap.start
  for frame in 0..gap.frames {
    invariant at == gap.start + frame * sensor.channels
      and (frame == 0 or gap.start < readings.size)

    invariant every saved: List<i32> {
      marked = Marked { sensor, readings: saved }
      if gap.is_in(marked) and is_restored(marked, old readings, gap.start, 0) {
        is_restored(marked, readings, gap.start, frame)
      }
    }

    prove every saved: List<i32> {
      marked = Marked { sensor, readings: saved }
      if gap.is_in(marked) and is_restored(marked, readings, gap.start, frame) {
        at < readings.size
          and readings[at] != mark
          and is_restored(marked, readings.with_item_at(at, mark), gap.start, frame + 1)
      }
    } by {
      frame_is_passed(Marked { sensor, readings: saved }, gap.start, frame)
    }

    if at >= readings.size or readings[at] == mark { fail Damaged.malformed }
    readings[at] = mark
    at += sensor.channels
  }

  prove every saved: List<i32> {
    marked = Marked { sensor, readings: saved }
    if gap.is_in(marked) and is_restored(marked, readings, gap.start, gap.frames) {
      is_restored(marked, readings, gap.start + 1, 0)
    }
  } by {
    gap_is_passed(Marked { sensor, readings: saved }, gap.start)
  }
}

// Whether the readings have the mark in the places that are passed, and stand-ins in the others.
spec fn is_restored(marked: Marked, readings: [i32], start: Int, frames: Int) -> Bool {
  are_valid(marked.sensor, marked.filled())
    and marked.has_changed(readings, marked.filled(), marked.readings, start, frames)
}

// Reads a gap that starts at `from` or later.
inline fn read_gap(edit input: Cursor, from: Size, sensor: ProofOnly<Sensor>) -> Gap {
  require from <= 1 << 48

  claim every saved: List<i32> {
    marked = Marked { sensor, readings: saved }
    if old input.rest == marked.gaps_bytes(from) and marked.next_gap(from) < saved.size {
      succeeds
        and result.start == marked.next_gap(from)
        and result.is_in(marked)
        and input.rest == marked.gaps_bytes(result.start + 1)
    }
  }

  claim if succeeds {
    input.remaining() < old input.remaining() and result.frames > 0
  }

  code = input.varint_size()
  Gap { start: from + code / 2, frames: if code % 2 == 0 { 1 } else { input.varint_size() + 2 } }
}

// `start` is the index of its first reading.
data Gap { start: Size, frames: Int }

spec fn Gap.is_in(self, marked: Marked) -> Bool {
  marked.starts_gap(@start) and @frames == marked.frames_from(@start)
}

// The first gap that starts at `from` or later.
fn next_gap(sensor: Sensor, readings: [i32], from: Size) -> Gap? {
  spec marked = Marked { sensor, readings }

  claim if result is some(gap) {
    gap.start == marked.next_gap(from) and gap.is_in(marked)
  } else {
    marked.next_gap(from) == readings.size
  }

  claim never panics
  claim terminates

  mark = try sensor.mark
  for start in from..readings.size {
    if readings[start] != mark { continue }
    if start >= sensor.channels and readings[start - sensor.channels] == mark { continue }

    var frames = 0, at = start
    while at < readings.size and readings[at] == mark {
      invariant at >= start
        and frames >= 0
        and frames + marked.frames_from(at) == marked.frames_from(start)

      frames += 1
      at += sensor.channels
    }

    return Gap { start, frames }
  }

  none
}
