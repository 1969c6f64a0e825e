// Defines the bits of a list of bytes, which fill each byte from its lowest.

pub spec fn has_bit(word: u64, bit: Int) -> Bool { 0 <= bit < 64 and (word >> bit) & 1 == 1 }

pub spec fn byte_at(bytes: [u8], at: Int) -> u8 {
  if 0 <= at < bytes.size { bytes[at] } else { 0 }
}

pub spec fn bit_at(bytes: [u8], place: Int) -> Bool {
  opaque

  claim if result { 0 <= place < 8 * bytes.size }

  place >= 0 and has_bit(byte_at(bytes, place / 8), place % 8)
}

pub spec fn one_if(is_set: Bool) -> Int {
  if is_set { 1 } else { 0 }
}

pub spec fn packed(bits: [Bool]) -> [u8] {
  opaque

  claim result.size == bits.size / 8
  claim every place in 0..8 * result.size { bit_at(result, place) == bits[place] } by {
    prove result[place / 8] == byte_of(bits, place / 8)
  }

  range_list(0, bits.size / 8).map(at => byte_of(bits, at))
}

spec fn byte_of(bits: [Bool], at: Int) -> u8 {
  opaque

  claim every bit in 0..8 { has_bit(result, bit) == (bits.get(8 * at + bit) == true) } by {
    cases bit
  }

  var byte = u8(0)
  for bit in 0..8 {
    byte |= if bits.get(8 * at + bit) == true { u8(1) << bit } else { 0 }
  }

  byte
}

// Whether a word has the `count` bytes from `at` on, a bit at a time.
pub spec fn has_bits_of(word: u64, bytes: [u8], at: Int, count: Int) -> Bool {
  every bit in 0..8 * count { has_bit(word, bit) == bit_at(bytes, 8 * at + bit) }
}

proof fn same_bits_are_one_byte(one: u8, other: u8) {
  require every bit in 0..8 { has_bit(one, bit) == has_bit(other, bit) }

  claim one == other by bits
}

pub proof fn stored_bits_are_bytes(word: u64, bytes: [u8], at: Int, count: Int) {
  require 0 <= at, 0 <= count <= 8, has_bits_of(word, bytes, at, count)

  claim every byte in 0..count { word.le_bytes()[byte] == byte_at(bytes, at + byte) }

  prove every byte in 0..count { word.le_bytes()[byte] == byte_at(bytes, at + byte) } by {
    spec stored = u8.wrap(word >> (8 * byte))

    same_bits_are_one_byte(stored, byte_at(bytes, at + byte))
  }
}

pub proof fn loaded_bytes_are_bits(word: u64, bytes: [u8], at: Int) {
  require 0 <= at, every byte in 0..8 { u8.wrap(word >> (8 * byte)) == byte_at(bytes, at + byte) }

  claim has_bits_of(word, bytes, at, 8)
}

// The number of 1 bits before a place.
pub spec fn ones_before(bytes: [u8], place: Int) -> Int {
  claim 0 <= result <= max(place, 0)

  if place <= 0 {
    0
  } else {
    ones_before(bytes, place - 1) + one_if(bit_at(bytes, place - 1))
  }
}

pub proof fn ones_add_up(bytes: [u8], place: Int, later: Int) {
  require 0 <= place <= later

  claim ones_before(bytes, place) <= ones_before(bytes, later)
  claim if every between in place..later { not bit_at(bytes, between) } {
    ones_before(bytes, place) == ones_before(bytes, later)
  }

  decreases later

  if place < later { ones_add_up(bytes, place, later - 1) }
}

// Where the 1 bit with this number is, counting from 0, or -1 if there's none.
pub spec fn place_of_one(bytes: [u8], number: Int) -> Int {
  opaque

  claim -1 <= result < 8 * bytes.size
  claim (result >= 0) == (0 <= number < ones_before(bytes, 8 * bytes.size))
  claim if result >= 0 {
    bit_at(bytes, result) and ones_before(bytes, result) == number
  }

  find_one(bytes, number, 8 * bytes.size)
}

spec fn find_one(bytes: [u8], number: Int, end: Int) -> Int {
  claim -1 <= result < max(end, 0)
  claim (result >= 0) == (0 <= number < ones_before(bytes, end))
  claim if result >= 0 {
    bit_at(bytes, result) and ones_before(bytes, result) == number
  }

  if end <= 0 { return -1 }
  if bit_at(bytes, end - 1) and ones_before(bytes, end - 1) == number { return end - 1 }
  find_one(bytes, number, end - 1)
}

pub proof fn one_is_found(bytes: [u8], place: Int) {
  require bit_at(bytes, place)

  spec found = place_of_one(bytes, ones_before(bytes, place))

  claim found == place

  if found != place { ones_add_up(bytes, min(found, place) + 1, max(found, place)) }
}

pub proof fn ones_are_in_order(bytes: [u8], number: Int, end: Int) {
  require 0 <= number < ones_before(bytes, end), end <= 8 * bytes.size

  claim place_of_one(bytes, number - 1) < place_of_one(bytes, number) < end
}
