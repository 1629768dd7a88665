// The ads that have a common word, as a bitmap. It has two parts:
//
//   bitmap  a bit for each ad, padded to a whole block of 256
//   counts  for each block, how many entries come before it, in 32 bits

import ./span { Span }

// A group is the ads whose bits share a 64-bit word.
pub const group_size = 64

const groups_per_block = 4
const block_size = groups_per_block * group_size

pub type DenseList { bitmap: [u8], counts: [u8] }

// There's a bit for ad_count itself, since a span can end there.
fn block_count(ad_count: u32) -> Size { Int(ad_count) / block_size + 1 }

fn bitmap_size(ad_count: u32) -> Size { block_count(ad_count) * block_size / 8 }

// How many bytes a list takes.
pub fn DenseList.size_for(ad_count: u32) -> Size {
  bitmap_size(ad_count) + 4 * block_count(ad_count)
}

// Writes numbers, which must rise and be less than ad_count, at the start of storage that's zeroed.
pub fn DenseList.write(edit storage: [u8], numbers: [u32], ad_count: u32) {
  var entry = 0
  for block in 0..block_count(ad_count) {
    storage.store_le32(bitmap_size(ad_count) + 4 * block, u32(entry))
    while entry < numbers.size and numbers[entry] < (block + 1) * block_size {
      storage[numbers[entry] / 8] |= u8(1) << (numbers[entry] % 8)
      entry += 1
    }
  }
}

// Reads, in place, the list that was written at the start of storage.
pub fn DenseList.new(storage: [u8], ad_count: u32) -> DenseList {
  require storage.size >= DenseList.size_for(ad_count)

  size = bitmap_size(ad_count)
  DenseList { bitmap: storage[..size], counts: storage[size..] }
}

pub fn DenseList.count_in(self, span: Span) -> Size {
  @count_below(span.end) - @count_below(span.start)
}

pub fn DenseList.has(self, number: u32) -> Bool { (@bitmap[number / 8] >> (number % 8)) & 1 == 1 }

// Bit k of the result is set if the list has the number 64 * group + k.
pub fn DenseList.group(self, group: Size) -> u64 { @bitmap.load_le64(8 * group) }

fn DenseList.count_below(self, number: u32) -> Size {
  block = Int(number) / block_size
  last = Int(number) / group_size
  var count = Int(@counts.load_le32(4 * block))
  for group in block * groups_per_block..last { count += @group(group).count_ones() }
  count + (@group(last) & ((u64(1) << (number % group_size)) - 1)).count_ones()
}
