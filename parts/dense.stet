// The ads that have a common word, as a bitmap with a bit for each ad.

pub type DenseList { pub readonly bitmap: [u8] }

// How many bytes a list takes.
pub fn DenseList.size_for(ad_count: u32) -> Size { Int(ad_count).ceil_div(8) }

// Writes numbers at the start of storage that's zeroed.
pub fn DenseList.write(edit storage: [u8], numbers: [u32]) {
  for number in numbers { storage[number / 8] |= u8(1) << (number % 8) }
}

// Reads, in place, the list that was written at the start of storage.
pub fn DenseList.new(storage: [u8]) -> DenseList { DenseList { bitmap: storage } }

pub inline fn DenseList.has(self, number: u32) -> Bool {
  (@bitmap[number / 8] >> (number % 8)) & 1 == 1
}

pub inline fn DenseList.prefetch(self, number: u32) { @bitmap.prefetch(number / 8) }
