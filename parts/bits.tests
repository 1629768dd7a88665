fn expect_selects(word: u64) {
  var rank = 0
  for bit in 0..64 {
    if (word >> bit) & 1 == 1 {
      expect select(word, rank) == bit
      rank += 1
    }
  }
}

test "select finds each set bit in turn" (word: u64) {
  expect_selects(word)
  expect_selects(~word)
}

test "select knows every byte, in every place" {
  for byte in 0..256 {
    for shift in 0..64 by 8 { expect_selects(u64(byte) << shift) }
  }
}

test "bits that were set are read back" (at: u8, width: Width, number: u64) {
  var bytes = [u8(0); 32 + padding]
  value = number & low_mask(width)
  set(edit bytes, at, value)
  expect load(bytes, at, width) == value
  expect bytes.sum(byte => byte.count_ones()) == value.count_ones()
}
