// A signature says which words an ad may have, in a few bits. Each of the commonest words has a bit
// to itself, and every other word sets a few of the remaining ones, as in a Bloom filter.
//
// A list stores its ads' signatures as columns, one for each bit. So a search reads only the
// columns for its other words, and rules out most of the list's entries at hundreds to a cache
// line.

part proofs/signatures

import masks
import ./bits { are_zero_from, bit_at, bits_of_load64, zeros_have_no_bits }

pub const column_count = 64
pub const bits_per_word = 4

pub const exact_count = 16

pub type Bit = Int where 0 <= it < column_count

// Whether the word at a rank has a bit to itself, which is the rank.
pub fn is_exact(rank: u32) -> Bool { rank < exact_count }

// One of the bits of a word that isn't exact. Each comes from its own part of the signature.
pub fn shared_bit(rank: u32, which: Size) -> Bit {
  require which < bits_per_word

  claim result >= exact_count

  part_size = (column_count - exact_count) / bits_per_word
  var hash = u64(rank) *% 0x9e37_79b9_7f4a_7c15
  hash = (hash ^ (hash >> 32)) *% 0xd6e8_feb8_6659_fd93
  exact_count + which * part_size + ((Int(u16.wrap(hash >> (16 * which))) * part_size) >> 16)
}

// Whether the word at a rank sets a bit.
pub spec fn sets_bit(rank: Int, bit: Int) -> Bool {
  if rank < exact_count { return bit == rank }
  rank <= u32.max_value() and any which in 0..bits_per_word { bit == shared_bit(u32(rank), which) }
}

pub spec fn has_bits_of(signature: u64, rank: Int) -> Bool {
  opaque
  every bit in 0..column_count {
    if sets_bit(rank, bit) { has_bit(signature, bit) }
  }
}

pub spec fn is_mask_of(mask: u64, rank: Int) -> Bool {
  opaque
  every bit in 0..column_count { has_bit(mask, bit) == sets_bit(rank, bit) }
}

// The bits that the word at a rank sets.
pub fn mask_of(rank: u32) -> u64 {
  claim is_mask_of(result, rank)

  if is_exact(rank) { return u64(1) << rank }

  var mask: u64 = 0
  for which in 0..bits_per_word { mask |= u64(1) << shared_bit(rank, which) }

  mask
}

// Adding a word to a signature loses no other word, and sets no other word's exact bit.
pub proof fn adding_a_word(signature: u64, mask: u64, rank: Int) {
  require is_mask_of(mask, rank)

  claim has_bits_of(signature | mask, rank)
  claim every other: Int {
    if has_bits_of(signature, other) { has_bits_of(signature | mask, other) }
  }

  claim every bit in 0..exact_count {
    has_bit(signature | mask, bit) == (has_bit(signature, bit) or bit == rank)
  }
}

// How many bytes each column of a list takes.
pub fn column_size(count: u32) -> Size { Int(count).ceil_div(8) }

// Where an entry's bit is, in columns of size bytes each.
pub spec fn bit_in_column(size: Int, bit: Int, entry: Int) -> Int { 8 * (bit * size) + entry }

// Writes a list's signatures as columns, at the start of storage. That must be zeroed, and have
// eight bytes to spare, which are left zeroed.
pub simd fn write_columns(edit storage: [u8], signatures: [u64]) {
  proved require are_zero_from(storage, 0)

  claim are_zero_from(storage, column_count * signatures.size.ceil_div(8))
  claim every bit in 0..column_count {
    every entry, signature in signatures {
      bit_at(storage, bit_in_column(signatures.size.ceil_div(8), bit, entry))
        == has_bit(signature, bit)
    }
  }

  size = column_size(u32(signatures.size))
  for block_at in 0..signatures.size.ceil_div(64) {
    first = 64 * block_at
    var block = [u64(0); 64]
    some_more = signatures[first..].first_items(64)
    block[..some_more.size].copy_from(some_more)
    for byte in 0..column_count / 8 {
      var plane = [u8(0); 64]
      for k in 0..64 { plane[k] = u8.wrap(block[k] >> (8 * byte)) }

      for bit in 0..8 {
        set = masks.bitmask_x64(k => plane[k] & (u8(1) << bit) != 0)
        prove every k in 0..64 { has_bit(set, k) == has_bit(block[k], 8 * byte + bit) }

        spec before = storage
        add_bits(edit storage, (8 * byte + bit) * size + 8 * block_at, set)
        proof one_more_column(before, storage, signatures, size, first, 8 * byte + bit, set)
      }
    }
  }
}

inline fn add_bits(edit bytes: [u8], start: Size, set: u64) {
  claim every at: Int {
    bit_at(bytes, at) == (bit_at(old bytes, at) or has_bit(set, at - 8 * start))
  }

  word = bytes.load_le64(start)
  bytes.store_le64(start, word | set)
  proof bits_of_load64(old bytes, start)
  prove bytes.load_le64(start) == word | set
}
