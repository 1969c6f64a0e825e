// Lists where the 1 bits of a row's quotients are, a byte at a time.

import ./exact/bits { has_bit, one_is_found, ones_before, place_of_one }

// Whether the list has the places of the first few 1 bits, after one that stands for place -1.
pub spec fn lists_ones(list: [u8], bytes: [u8], count: Int) -> Bool {
  0 <= count < list.size
    and list[0] == 255
    and every at in 1..count + 1 { list[at] == place_of_one(bytes, at - 1) }
}

// Adds one byte's 1 bits to the `found` that came before it. It needs room for eight.
pub inline fn add_ones(bytes: [u8], at: Size, found: Size, edit list: [u8]) {
  require at < bytes.size, at < 32, 1 + found + 8 <= list.size
  proved require found == ones_before(bytes, 8 * at) and lists_ones(list, bytes, found)

  spec count = found + bytes[at].count_ones()

  claim count == ones_before(bytes, 8 * (at + 1)) and lists_ones(list, bytes, count)

  byte = bytes[at]
  list.store_le64(1 + found, ones_in_byte[byte] +% u64(at) * eights)
  proof byte_adds_its_ones(bytes, at, 8)
  prove every number in 0..byte.count_ones() {
    list[1 + found + number] == place_of_one(bytes, found + number)
  } by {
    table_is_right(byte, number)
    offset_adds_to_each_byte(ones_in_byte[byte], at, number)

    spec bit = byte_in(ones_in_byte[byte], number)
    byte_adds_its_ones(bytes, at, bit)
    one_is_found(bytes, 8 * at + bit)
  }
}

const eights: u64 = 0x0808_0808_0808_0808

// For each byte, the positions of its 1 bits, one in each byte of a word and lowest first.
const ones_in_byte = list_ones_in_bytes()

fn list_ones_in_bytes() -> [u64; 256] {
  var words = [u64(0); 256]
  for byte in 0..256 {
    for bit in reverse 0..8 {
      if (byte >> bit) & 1 == 1 { words[byte] = (words[byte] <<% 8) | u64(bit) }
    }
  }

  words
}

spec fn byte_in(word: u64, number: Int) -> u8 {
  require 0 <= number < 8

  u8.wrap(word >> (8 * number))
}

pub spec fn ones_below(byte: u8, bit: Int) -> Int {
  require 0 <= bit <= 8

  (byte & u8((1 << bit) - 1)).count_ones()
}

proof fn table_is_right(byte: u8, number: Int) {
  require 0 <= number < byte.count_ones(), number < 8

  spec bit = byte_in(ones_in_byte[byte], number)

  claim ones_in_byte[byte] & 0xf8f8_f8f8_f8f8_f8f8 == 0
  claim bit < 8 and has_bit(byte, bit) and ones_below(byte, bit) == number
}

proof fn offset_adds_to_each_byte(word: u64, at: Int, number: Int) {
  require word & 0xf8f8_f8f8_f8f8_f8f8 == 0, 0 <= at < 32, 0 <= number < 8

  claim byte_in(word +% u64(at) * eights, number) == 8 * at + byte_in(word, number) by bits
}

pub proof fn byte_adds_its_ones(bytes: [u8], at: Int, bit: Int) {
  require 0 <= at < bytes.size, 0 <= bit <= 8

  claim ones_before(bytes, 8 * at + bit) == ones_before(bytes, 8 * at) + ones_below(bytes[at], bit)
  decreases bit

  if bit == 0 { return }
  byte_adds_its_ones(bytes, at, bit - 1)
}
