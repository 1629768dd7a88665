fn expect_reads_back(numbers: [u32], ad_count: u32, start: u32) {
  var storage = List.filled(DenseList.size_for(ad_count), u8(0))
  DenseList.write(edit storage, numbers)
  list = DenseList(storage)
  for number in start..ad_count { expect list.has(u32(number)) == numbers.has(u32(number)) }
}

test "a bitmap reads back" (picks: List<u16>, start: u8, more: u8) {
  ad_count = u32(start) + 2 * u32(more) + 1
  var numbers = picks.map(pick => u32(pick) % ad_count).sorted()
  numbers.dedup()
  expect_reads_back(numbers, ad_count, start)
}

test "a full bitmap reads back, at the edges of a byte" {
  ad_count: u32 = each(1, 255, 256, 257, 512)
  expect_reads_back(List.filled_by(ad_count, i => u32(i)), ad_count, 0)
}
