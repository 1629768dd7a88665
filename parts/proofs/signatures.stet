// What the columns hold while they're being written.

part of signatures

// Whether the columns have the entries before first, the first few also have the next 64, and no
// other bit is set.
spec fn are_written(storage: [u8], signatures: [u64], size: Int, first: Int, done: Int) -> Bool {
  (every at in 8 * column_count * size..8 * storage.size { not bit_at(storage, at) })
    and every bit in 0..column_count {
      every entry, signature in signatures {
        bit_at(storage, bit_in_column(size, bit, entry))
          == (has_bit(signature, bit) and entry < first + if bit < done { 64 } else { 0 })
      }
    }
}

proof fn one_more_column(
  before: [u8],
  after: [u8],
  signatures: [u64],
  size: Int,
  first: Int,
  done: Bit,
  set: u64,
) {
  require before.size == after.size, 0 <= first, signatures.size <= 8 * size
  require are_written(before, signatures, size, first, done)
  require every k in 0..64 {
    has_bit(set, k) == has_bit(signatures.get(first + k) else 0, done)
  }

  require every at: Int {
    bit_at(after, at) == (bit_at(before, at) or has_bit(set, at - bit_in_column(size, done, first)))
  }

  require size < 1 << 32, after.size < 1 << 56

  claim are_written(after, signatures, size, first, done + 1)
}
