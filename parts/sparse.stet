// The ads that have a word that isn't common, as a compressed rising list.
//
// An entry stores only the low bits of its number, of which there are 16 unless the word is very
// rare. The numbers that share the rest are a page. The list has three parts:
//
//   buckets  for each stretch of numbers that holds 8 to 16 entries on average, how many entries
//            come before it, in 32 bits, and then the total
//   pages    the same for each page, unless the pages are the buckets
//   lows     each entry's low bits
//
// So a number is looked up in two reads, and the second can be started long before it's needed.

import masks
import ./span { Span }

// Reads can go this many bytes past a list's end.
pub const padding = 64

const short_width = 16

// This many short lows are compared at once.
const window_size = 32

type Width = Int where 0 <= it <= 32
type Offset = Int where 0 <= it < 1 << 40

// Where the parts are, in bytes from the start of the list. That follows from the list's length and
// the number of ads, so a list needs no header.
data Layout {
  bucket_width: Width,
  low_width: Width,
  pages_at: Offset,
  lows_at: Offset,
  size: Offset,
}

fn Layout.new(count: u32, ad_count: u32) -> Layout {
  require 1 <= count <= ad_count

  bucket_width = min((ad_count / count).bit_width() + 3, ad_count.bit_width())
  low_width = max(bucket_width, short_width)
  pages_at = if bucket_width < low_width { directory_size(bucket_width, ad_count) } else { 0 }
  lows_at = pages_at + directory_size(low_width, ad_count)
  size = lows_at + (Int(count) * low_width).ceil_div(8)
  Layout { bucket_width, low_width, pages_at, lows_at, size }
}

// There's a stretch for ad_count itself, since a span can end there.
fn directory_size(width: Width, ad_count: u32) -> Size { 4 * ((Int(ad_count) >> width) + 2) }

pub type SparseList { pub readonly count: u32, layout: Layout, bytes: [u8] }

// How many bytes a list takes, without padding.
pub fn SparseList.size_for(count: u32, ad_count: u32) -> Size { Layout(count, ad_count).size }

// Writes numbers, which must rise and be less than ad_count, at the start of storage. That must be
// zeroed, and have room for the padding, which is left zeroed.
pub fn SparseList.write(edit storage: [u8], numbers: [u32], ad_count: u32) {
  layout = Layout(u32(numbers.size), ad_count)
  write_directory(edit storage[layout.pages_at..layout.lows_at], numbers, layout.low_width)
  if layout.pages_at > 0 {
    write_directory(edit storage[..layout.pages_at], numbers, layout.bucket_width)
  }

  edit lows = storage[layout.lows_at..]
  if layout.low_width == short_width {
    for entry, number in numbers { lows.store_le16(2 * entry, u16.wrap(number)) }
    return
  }

  var at: Size = 0, pending: u64 = 0, pending_bits = 0
  for number in numbers {
    pending |= (u64(number) & mask(layout.low_width)) << pending_bits
    lows.store_le64(at, pending)
    pending_bits += layout.low_width
    at += pending_bits / 8
    pending >>= pending_bits / 8 * 8
    pending_bits %= 8
  }
}

// Notes where each stretch with entries ends, and then carries that over the empty ones.
fn write_directory(edit directory: [u8], numbers: [u32], width: Width) {
  for entry, number in numbers {
    directory.store_le32(4 * ((Int(number) >> width) + 1), u32(entry + 1))
  }

  var total: u32 = 0
  for stretch in 0..directory.size / 4 {
    total = max(total, directory.load_le32(4 * stretch))
    directory.store_le32(4 * stretch, total)
  }
}

inline fn mask(width: Width) -> u64 { (u64(1) << width) - 1 }

// Reads, in place, the list that was written at the start of storage.
pub fn SparseList.new(storage: [u8], count: u32, ad_count: u32) -> SparseList {
  require storage.size >= SparseList.size_for(count, ad_count) + padding

  SparseList { count, layout: Layout(count, ad_count), bytes: storage }
}

// The entries of the bucket that a number is in.
pub inline fn SparseList.bucket(self, number: u32) -> Span {
  both = @bytes.load_le64(4 * (Int(number) >> @layout.bucket_width))
  Span { start: u32.wrap(both), end: u32(both >> 32) }
}

inline fn SparseList.low(self, entry: u32) -> u64 {
  bit = Int(entry) * @layout.low_width
  (@bytes.load_le64(@layout.lows_at + bit / 8) >> (bit % 8)) & mask(@layout.low_width)
}

// The first entry that's at least a number, given the number's bucket.
inline fn SparseList.find(self, bucket: Span, number: u32) -> u32 {
  low = u64(number) & mask(@layout.low_width)
  bucket.partition_point(entry => @low(entry) < low)
}

pub fn SparseList.count_in(self, span: Span) -> Size {
  @find(@bucket(span.end), span.end) - @find(@bucket(span.start), span.start)
}

// Whether the list has a number, given the number's bucket.
pub inline fn SparseList.has(self, bucket: Span, number: u32) -> Bool {
  // Ads that are close together often share a word, so a bucket can be long.
  if @layout.low_width == short_width and bucket.size() <= window_size {
    window = @bytes[@layout.lows_at + 2 * Int(bucket.start)..][..2 * window_size]
    low = u16.wrap(number)
    return masks.bitmask_x32(k => window.load_le16(2 * k) == low).trailing_zeros() < bucket.size()
  }

  entry = @find(bucket, number)
  (entry < bucket.end) & (@low(entry) == u64(number) & mask(@layout.low_width))
}

// The entries for a span that isn't empty, and at most a window of others on each side.
pub inline fn SparseList.entries_around(self, span: Span) -> Span {
  require span.size() >= 1

  (first, last) = (@bucket(span.start), @bucket(span.end - 1))
  start = if first.size() <= window_size { first.start } else { @find(first, span.start) }
  end = if last.size() <= window_size {
    last.end
  } else {
    min(@find(last, span.end - 1) + 1, last.end)
  }

  Span { start, end }
}

// Replaces rising entries from around a span with their numbers.
pub inline fn SparseList.decode(self, span: Span, edit entries: [u32]) {
  var page = Int(span.start) >> @layout.low_width
  var page_end = @bytes.load_le32(@layout.pages_at + 4 * page + 4)
  for edit entry in entries {
    while entry >= page_end {
      page += 1
      page_end = @bytes.load_le32(@layout.pages_at + 4 * page + 4)
    }

    entry = u32((u64(page) << @layout.low_width) | @low(entry))
  }
}

// These start the reads of bucket, entries_around, has and decode.

pub inline fn SparseList.prefetch_bucket(self, number: u32) {
  @bytes.prefetch(4 * (Int(number) >> @layout.bucket_width))
}

pub inline fn SparseList.prefetch_buckets(self, span: Span) {
  @prefetch_bucket(span.start)
  @prefetch_bucket(span.end)
  @bytes.prefetch(@layout.pages_at + 4 * (Int(span.start) >> @layout.low_width))
}

inline fn SparseList.low_at(self, entry: u32) -> Size {
  @layout.lows_at + Int(entry) * @layout.low_width / 8
}

pub inline fn SparseList.prefetch_low(self, entry: u32) { @bytes.prefetch(@low_at(entry)) }

pub inline fn SparseList.prefetch_window(self, bucket: Span) {
  @prefetch_low(bucket.start)
  @bytes.prefetch(@low_at(bucket.start) + 2 * window_size - 1)
}

pub inline fn SparseList.prefetch_lows(self, entries: Span) {
  (first, last) = (@low_at(entries.start), @low_at(entries.end) + 7)
  for at in first..min(last, first + 1024) by 64 { @bytes.prefetch(at) }
  @bytes.prefetch(last)
}
