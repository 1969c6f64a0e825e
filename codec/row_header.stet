// The byte that starts a row has two fields. Its top three bits are the predictor's position in
// their table. The other five are how many low bits the codes have, or 31 if they're all zero.

import ./prediction { Predictor, predictor_count }
import ./rice { Coding }

const coding_field_values = 32
pub const all_zero_field = 31

pub fn header_for(predictor: Predictor, coding: Coding) -> u8 {
  claim parse_row_header(result) == (predictor, coding)

  field = match coding {
    :all_zero => all_zero_field
    :rice(low_bits) => low_bits
  }

  header_of_fields(Int(predictor), field)
}

pub fn parse_row_header(header: u8) -> (Predictor, Coding) {
  field = coding_field(header)
  (
    Predictor.all[predictor_field(header)],
    if field == all_zero_field { :all_zero } else { :rice(field) },
  )
}

// The 16-bit code keeps the fields as numbers, one in each lane.
pub inline fn header_of_fields(predictor: Int, coding: Int) -> u8 {
  proved require 0 <= predictor < predictor_count and 0 <= coding < coding_field_values

  u8(predictor * coding_field_values + coding)
}

pub inline fn predictor_field(header: u8) -> u8 { header / coding_field_values }
pub inline fn coding_field(header: u8) -> u8 { header % coding_field_values }
