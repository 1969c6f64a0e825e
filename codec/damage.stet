// The ways in which a recording can be damaged, and the checksum that shows most of them.

import crc

// A recording that's `malformed` has the right checksum, but can't have come from `encode`.
pub type Damaged = unknown_format | wrong_checksum | malformed

Damaged is Shown {
  fn text(self) -> Text {
    match self {
      :unknown_format => "this isn't a hand motion recording in a known format"
      :wrong_checksum => "the recording is damaged or incomplete"
      :malformed => "the recording's contents are impossible"
    }
  }
}

pub const checksum_size = 4

pub spec fn has_right_checksum(input: [u8]) -> Bool {
  end = input.size - checksum_size
  end >= 0 and input.load_le32(end) == crc.crc32_of(0, input[..end])
}
