// The ads that have a common word, as a bitmap with a bit for each ad.

import ./bits { are_zero_from, bit_at, zeros_have_no_bits }

pub type DenseList { pub readonly bitmap: [u8] }

// How many bytes a list takes.
pub fn DenseList.size_for(ad_count: u32) -> Size { Int(ad_count).ceil_div(8) }

// Whether the bits of just some numbers are set.
pub spec fn is_bitmap(bytes: [u8], numbers: [u32], ad_count: Int) -> Bool {
  every number in 0..ad_count {
    bit_at(bytes, number) == numbers.any(listed => listed == number)
  }
}

// Writes numbers in storage that's zeroed.
pub fn DenseList.write(edit storage: [u8], numbers: [u32]) {
  proved require are_zero_from(storage, 0)

  claim is_bitmap(storage, numbers, 8 * storage.size)

  DenseList.add(edit storage, numbers)
}

// Adds numbers to those that storage already has.
pub inline fn DenseList.add(edit storage: [u8], numbers: [u32]) {
  claim every at in 0..8 * storage.size {
    bit_at(storage, at) == (bit_at(old storage, at) or numbers.any(listed => listed == at))
  }

  for number in numbers { set_bit(edit storage, number) }
}

inline fn set_bit(edit bytes: [u8], at: u32) {
  claim every other in 0..8 * bytes.size {
    bit_at(bytes, other) == (bit_at(old bytes, other) or other == at)
  }

  bytes[at / 8] |= u8(1) << (at % 8)
}

// Reads, in place, the list that was written at the start of storage.
pub fn DenseList.new(storage: [u8]) -> DenseList { DenseList { bitmap: storage } }

pub inline fn DenseList.has(self, number: u32) -> Bool {
  claim result == bit_at(@bitmap, number)

  (@bitmap[number / 8] >> (number % 8)) & 1 == 1
}

pub inline fn DenseList.prefetch(self, number: u32) { @bitmap.prefetch(number / 8) }
