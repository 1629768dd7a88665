// Bytes as a row of bits, lowest first. Only claims use this.

// A bit outside the bytes is clear.
pub spec fn bit_at(bytes: [u8], at: Int) -> Bool {
  opaque
  0 <= at < 8 * bytes.size and has_bit(bytes[at / 8], at % 8)
}

pub spec fn are_zero_from(bytes: [u8], start: Int) -> Bool {
  every at in max(start, 0)..bytes.size { bytes[at] == 0 }
}

pub proof fn zeros_have_no_bits(bytes: [u8], start: Int) {
  require start >= 0

  claim are_zero_from(bytes, start)
    == every at in 8 * start..8 * bytes.size { not bit_at(bytes, at) }
}

pub proof fn bits_of_part(bytes: [u8], start: Int, end: Int) {
  require 0 <= start <= end <= bytes.size

  claim every at in 0..8 * (end - start) {
    bit_at(bytes[start..end], at) == bit_at(bytes, 8 * start + at)
  }
}

pub proof fn bits_of_load64(bytes: [u8], start: Int) {
  require 0 <= start <= bytes.size - 8

  spec word = bytes.load_le64(start)
  claim every k in 0..64 { has_bit(word, k) == bit_at(bytes, 8 * start + k) }
  claim every at in 8 * start..8 * start + 64 { bit_at(bytes, at) == has_bit(word, at - 8 * start) }
}

pub proof fn bits_of_load32(bytes: [u8], start: Int) {
  require 0 <= start <= bytes.size - 4

  spec word = bytes.load_le32(start)
  claim every k in 0..32 { has_bit(word, k) == bit_at(bytes, 8 * start + k) }
  claim every at in 8 * start..8 * start + 32 { bit_at(bytes, at) == has_bit(word, at - 8 * start) }
}

pub proof fn lowest_bit(mask: u32) {
  claim mask == 0 or has_bit(mask, mask.trailing_zeros()) by bits
  claim every k in 0..32 { k >= mask.trailing_zeros() or not has_bit(mask, k) } by bits
}
