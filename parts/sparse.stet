// The ads that have a rare word, as a rising list in Elias-Fano coding.
//
// Each number is split into its low bits and its bucket, which is the rest. The split is chosen so
// that a bucket holds about one entry. A list has three parts, each padded to a whole byte:
//
//   skips    for buckets 64, 128, 192…, how many entries come before that bucket, in 32 bits
//   buckets  for each bucket, a 1 for each of its entries, and then a 0
//   lows     each entry's low bits
//
// An entry takes about 3 + log2(ads / entries) bits, and any part of the list can be counted or
// read without decoding what comes before it.

import ./bits { window_size }
import ./span { Span }

const buckets_per_skip = 64

// Each slice runs on to the end of the storage, so that it includes the padding that `bits` needs.
pub type SparseList {
  pub readonly count: Size,
  low_width: LowWidth,
  skips: [u8],
  buckets: [u8],
  lows: [u8],
}

// An entry or a bit of the buckets. There are under 2^32 entries, and at most twice as many
// buckets.
type Position = Int where 0 <= it < 1 << 34

type LowWidth = Int where 0 <= it < 32

// Where the parts are, in bytes from the start of the list. That follows from the list's length and
// the number of ads, so a list needs no header.
data Layout { low_width: LowWidth, skip_count: Size, buckets_at: Size, lows_at: Size, size: Size }

fn Layout.new(count: Size, ad_count: u32) -> Layout {
  require 1 <= count <= ad_count

  low_width = (ad_count / u32(count)).bit_width() - 1

  // There's a bucket for ad_count itself, since a span can end there.
  last_bucket = Int(ad_count) >> low_width
  skip_count = last_bucket / buckets_per_skip
  buckets_at = 4 * skip_count
  lows_at = buckets_at + (count + last_bucket + 1).ceil_div(8)
  Layout {
    low_width,
    skip_count,
    buckets_at,
    lows_at,
    size: lows_at + (count * low_width).ceil_div(8),
  }
}

// How many bytes a list takes, without padding.
pub fn SparseList.size_for(count: Size, ad_count: u32) -> Size { Layout(count, ad_count).size }

// Writes numbers, which must rise and be less than ad_count, at the start of storage that's zeroed.
pub fn SparseList.write(edit storage: [u8], numbers: [u32], ad_count: u32) {
  layout = Layout(numbers.size, ad_count)
  width = layout.low_width
  for skip in 0..layout.skip_count {
    first_number = ((skip + 1) * buckets_per_skip) << width
    storage.store_le32(4 * skip, u32(numbers.partition_point(number => number < first_number)))
  }

  for entry, number in numbers {
    bits.set(edit storage[layout.buckets_at..], (Int(number) >> width) + entry, 1)
    bits.set(edit storage[layout.lows_at..], entry * width, u64(number) & bits.low_mask(width))
  }
}

// Reads, in place, the list that was written at the start of storage.
pub fn SparseList.new(storage: [u8], count: Size, ad_count: u32) -> SparseList {
  require storage.size >= SparseList.size_for(count, ad_count) + bits.padding

  layout = Layout(count, ad_count)
  SparseList {
    count,
    low_width: layout.low_width,
    skips: storage,
    buckets: storage[layout.buckets_at..],
    lows: storage[layout.lows_at..],
  }
}

pub fn SparseList.count_in(self, span: Span) -> Size {
  @find(span.end).entry - @find(span.start).entry
}

pub fn SparseList.has(self, number: u32) -> Bool { @find(number).is_exact }

// Appends the list's numbers that are in the span.
pub fn SparseList.decode(self, span: Span, edit numbers: List<u32>) {
  first = @find(span.start).entry
  count = @find(span.end).entry - first
  start = numbers.size
  numbers.grow_by(count, 0)

  // An entry's 1 comes after a 1 for each earlier entry, and a 0 for each earlier bucket.
  @read_buckets(first + (Int(span.start) >> @low_width), first, edit numbers[start..])
  @add_lows(first, edit numbers[start..])
}

// Fills buckets with those of the entries from first on, whose 1s begin at or after start.
fn SparseList.read_buckets(self, start: Position, first: Position, edit buckets: [u32]) {
  var at = start, done = 0
  while done < buckets.size {
    var ones = bits.load(@buckets, at, window_size)
    zeros_before = at - first - done
    edit batch = buckets[done..min(done + ones.count_ones(), buckets.size)]
    for i, edit bucket in batch {
      bucket = u32(zeros_before + ones.trailing_zeros() - i)
      ones &= ones -% 1
    }

    done += batch.size
    at += window_size
  }
}

// Turns the buckets of the entries from first on into their numbers.
fn SparseList.add_lows(self, first: Position, edit numbers: [u32]) {
  require numbers.size < 1 << 32

  width = @low_width
  for i, edit number in numbers {
    number = u32((u64(number) << width) | bits.load(@lows, (first + i) * width, width))
  }
}

// How many entries are less than some number, and whether the next one is that number.
data Place { entry: Size, is_exact: Bool }

fn SparseList.find(self, number: u32) -> Place {
  bucket = Int(number) >> @low_width
  low = Int(u64(number) & bits.low_mask(@low_width))
  at = @bucket_start(bucket)

  // Ads that are close together often share a word, so a bucket can be long.
  var entry = at - bucket, end = entry + @ones_from(at)
  while entry < end {
    middle = (entry + end) / 2
    found = @low(middle)
    if found == low { return Place { entry: middle, is_exact: true } }
    if found < low { entry = middle + 1 } else { end = middle }
  }

  Place { entry, is_exact: false }
}

inline fn SparseList.low(self, entry: Size) -> Int {
  Int(bits.load(@lows, entry * @low_width, @low_width))
}

// The position of a bucket's first bit.
inline fn SparseList.bucket_start(self, bucket: Size) -> Size {
  skip = bucket / buckets_per_skip
  var at = if skip == 0 { 0 } else { skip * buckets_per_skip + @skips.load_le32(4 * (skip - 1)) }
  var to_pass = bucket % buckets_per_skip
  while to_pass > 0 {
    zeros = bits.load(@buckets, at, window_size) ^ bits.low_mask(window_size)
    if to_pass <= zeros.count_ones() { return at + bits.select(zeros, to_pass - 1) + 1 }
    to_pass -= zeros.count_ones()
    at += window_size
  }

  at
}

// The length of the run of 1s that starts at a position.
inline fn SparseList.ones_from(self, start: Size) -> Size {
  var at = start
  loop {
    run = (~bits.load(@buckets, at, window_size)).trailing_zeros()
    at += run
    if run < window_size { return at - start }
  }
}
