// Writes and measures what a recording has for one channel: its first value, and a row in each
// block. A row is a header, as row_header.stet describes, and then residuals, as rice.stet does.
//
// This works in 32 bits. The 16-bit code uses it too, for any row that's too wild for it.

import leb128

import ./exact/codes { code_of }
import ./exact/costs { first_value_cost }
import ./exact/encoding { max_row_cost, row_bytes, row_can_be_coded, row_cost }
import ./prediction { window_of }
import ./rice
import ./row_header { header_for }
import ./rows { FrameCount, Row, block_frames, max_magnitude }

pub fn write_first_value(value: i32, edit output: List<u8>) {
  claim output == old output + leb128.encoding(code_of(value))
  claim never panics
  claim terminates

  leb128.put_zigzag(edit output, value)
}

pub fn first_value_size(value: i32) -> Size {
  claim result == first_value_cost(value) and result <= leb128.max_size
  claim never panics
  claim terminates

  var bytes = List<u8>()
  write_first_value(value, edit bytes)
  bytes.size
}

pub fn row_size(before: Row, row: Row, count: FrameCount) -> Size {
  spec window = window_of(before, row, count)

  proved require window.is_within(max_magnitude)

  claim result == row_cost(window) and result <= max_row_cost
  claim never panics
  claim terminates

  proof row_can_be_coded(window)
  var residuals = [i32(0); block_frames]
  _ = prediction.predict(before, row, count, edit residuals)
  1 + rice.plan(residuals, count).size
}

pub fn write_row(before: Row, row: Row, count: FrameCount, edit output: List<u8>) {
  spec window = window_of(before, row, count)

  proved require window.is_within(max_magnitude)

  claim output == old output + row_bytes(window)
  claim never panics
  claim terminates

  proof row_can_be_coded(window)
  var residuals = [i32(0); block_frames]
  predictor = prediction.predict(before, row, count, edit residuals)
  coding = rice.plan(residuals, count).coding
  output.push(header_for(predictor, coding))
  rice.write(residuals, count, coding, edit output)
}
