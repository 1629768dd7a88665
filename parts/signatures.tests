import random

test "no other word sets an exact word's bit" (rank: u32) {
  exact_bits = (u64(1) << exact_count) - 1
  expect mask_of(rank) & exact_bits == if is_exact(rank) { u64(1) << rank } else { 0 }
  expect is_exact(rank) or mask_of(rank).count_ones() == bits_per_word
}

test "each column has its bit of every entry's signature" {
  var rng = random.new(1)
  signatures = List.filled_by(each(1, 8, 63, 64, 65, 200), _ => rng.next())
  size = column_size(u32(signatures.size))
  var storage = List.filled(column_count * size + 8, u8(0))
  write_columns(edit storage, signatures)
  expect storage[column_count * size..].all(byte => byte == 0)
  for bit in 0..column_count {
    for entry, signature in signatures {
      stored = (storage[bit * size + entry / 8] >> (entry % 8)) & 1
      expect u64(stored) == (signature >> bit) & 1
    }
  }
}
