// The ads that have a word that isn't common, as a compressed rising list.
//
// An entry stores only the low bits of its number: a head of 16 bits, and under that, if the word
// is very rare, a tail of a few more. The numbers that share the rest are a page. There are four
// parts:
//
//   buckets  for each stretch of numbers that holds 8 to 16 entries on average, how many entries
//            come before it, in 32 bits, and then the total
//   pages    the same for each page, unless the pages are the buckets
//   heads    each entry's head
//   tails    each entry's tail
//
// So a number is looked up in two reads, and one comparison with all of its bucket's heads.

import masks
import ./span { Span }

// Reads can go this many bytes past a list's end.
pub const padding = 64

const head_width = 16

// This many heads are compared at once.
const window_size = 32

type Width = Int where 0 <= it <= 32
type TailWidth = Int where 0 <= it <= 16
type Offset = Int where 0 <= it < 1 << 40

// Where the parts are, in bytes from the start of the list. That follows from the list's length and
// the number of ads, so a list needs no header.
data Layout {
  bucket_width: Width,
  tail_width: TailWidth,
  pages_at: Offset,
  heads_at: Offset,
  tails_at: Offset,
  size: Offset,
}

inline fn Layout.new(count: u32, ad_count: u32) -> Layout {
  require 1 <= count <= ad_count

  bucket_width = min((ad_count / count).bit_width() + 3, ad_count.bit_width())
  tail_width = max(bucket_width - head_width, 0)
  pages_at = if bucket_width < head_width { directory_size(bucket_width, ad_count) } else { 0 }
  heads_at = pages_at + directory_size(head_width + tail_width, ad_count)
  tails_at = heads_at + 2 * Int(count)
  size = tails_at + (Int(count) * tail_width).ceil_div(8)
  Layout { bucket_width, tail_width, pages_at, heads_at, tails_at, size }
}

// There's a stretch for ad_count itself, since a span can end there.
fn directory_size(width: Width, ad_count: u32) -> Size { 4 * ((Int(ad_count) >> width) + 2) }

inline fn Layout.page_width(self) -> Width { head_width + @tail_width }

inline fn Layout.head_of(self, number: u32) -> u16 { u16.wrap(number >> @tail_width) }

inline fn Layout.tail_of(self, number: u32) -> u32 { number & ((u32(1) << @tail_width) - 1) }

pub type SparseList { pub readonly count: u32, layout: Layout, bytes: [u8] }

// How many bytes a list takes, without padding.
pub fn SparseList.size_for(count: u32, ad_count: u32) -> Size { Layout(count, ad_count).size }

// Writes numbers, which must rise and be less than ad_count, at the start of storage. That must be
// zeroed, and have room for the padding, which is left zeroed.
pub simd fn SparseList.write(edit storage: [u8], numbers: [u32], ad_count: u32) {
  layout = Layout(u32(numbers.size), ad_count)
  write_directory(edit storage[layout.pages_at..layout.heads_at], numbers, layout.page_width())
  if layout.pages_at > 0 {
    write_directory(edit storage[..layout.pages_at], numbers, layout.bucket_width)
  }

  edit heads = storage[layout.heads_at..][..2 * numbers.size]
  for entry, number in numbers { heads.store_le16(2 * entry, layout.head_of(number)) }
  if layout.tail_width == 0 { return }

  var at = Int(layout.tails_at), pending: u32 = 0, pending_bits = 0
  for number in numbers {
    pending |= layout.tail_of(number) << pending_bits
    storage.store_le32(at, pending)
    pending_bits += layout.tail_width
    at += pending_bits / 8
    pending >>= pending_bits / 8 * 8
    pending_bits %= 8
  }
}

// Notes where each stretch with entries ends, and then carries that over the empty ones.
fn write_directory(edit directory: [u8], numbers: [u32], width: Width) {
  for entry, number in numbers {
    directory.store_le32(4 * ((Int(number) >> width) + 1), u32(entry + 1))
  }

  var total: u32 = 0
  for stretch in 0..directory.size / 4 {
    total = max(total, directory.load_le32(4 * stretch))
    directory.store_le32(4 * stretch, total)
  }
}

// Reads, in place, the list that was written at the start of storage.
pub inline fn SparseList.new(storage: [u8], count: u32, ad_count: u32) -> SparseList {
  require storage.size >= SparseList.size_for(count, ad_count) + padding

  SparseList { count, layout: Layout(count, ad_count), bytes: storage }
}

// The entries of the bucket that a number is in.
inline fn SparseList.bucket(self, number: u32) -> Span {
  both = @bytes.load_le64(4 * (Int(number) >> @layout.bucket_width))
  Span { start: u32.wrap(both), end: u32(both >> 32) }
}

inline fn SparseList.head(self, entry: u32) -> u16 { @bytes.load_le16(@head_at(entry)) }

inline fn SparseList.head_at(self, entry: u32) -> Size { @layout.heads_at + 2 * Int(entry) }

inline fn SparseList.tail(self, entry: u32) -> u32 {
  bit = Int(entry) * @layout.tail_width
  @layout.tail_of(@bytes.load_le32(@layout.tails_at + bit / 8) >> (bit % 8))
}

// The number's bucket, or a part of it that fits in a window, and has or ends at the first entry
// that's at least the number. Ads that are close together often share a word, so it can be long.
inline fn SparseList.stretch(self, number: u32) -> Span {
  bucket = @bucket(number)
  if bucket.size() < window_size { bucket } else { @narrowed(bucket, number) }
}

fn SparseList.narrowed(self, bucket: Span, number: u32) -> Span {
  low = (u32(@layout.head_of(number)) << @layout.tail_width) | @layout.tail_of(number)
  var start = bucket.start, size = u32(bucket.size())
  while size >= window_size {
    half = size / 2
    last = start + half - 1
    start += half * u32(Int((u32(@head(last)) << @layout.tail_width) | @tail(last) < low))
    size -= half
  }

  Span { start, end: start + size }
}

inline fn SparseList.window(self, stretch: Span) -> [u8] {
  @bytes[@head_at(stretch.start)..@head_at(stretch.start) + 2 * window_size]
}

// The first entry that's at least a number.
inline fn SparseList.find(self, number: u32) -> u32 {
  stretch = @stretch(number)
  (window, head) = (@window(stretch), @layout.head_of(number))
  reached = masks.bitmask_x32(k => window.load_le16(2 * k) >= head) | (u32(1) << stretch.size())
  var entry = stretch.start + u32(reached.trailing_zeros())
  while @head(entry) == head and entry < stretch.end and @tail(entry) < @layout.tail_of(number) {
    entry += 1
  }

  entry
}

pub inline fn SparseList.has(self, number: u32) -> Bool {
  stretch = @stretch(number)
  (window, head) = (@window(stretch), @layout.head_of(number))
  var alike = masks.bitmask_x32(k => window.load_le16(2 * k) == head)
  alike &= (u32(1) << stretch.size()) - 1
  if @layout.tail_width == 0 { return alike != 0 }
  while alike != 0 {
    if @tail(stretch.start + u32(alike.trailing_zeros())) == @layout.tail_of(number) { return true }
    alike &= alike - 1
  }

  false
}

// The entries for a span.
pub inline fn SparseList.entries_in(self, span: Span) -> Span {
  Span { start: @find(span.start), end: @find(span.end) }
}

// The entries for a span, and at most a window of others on each side. Unless a bucket is long,
// this reads no heads.
pub inline fn SparseList.entries_around(self, span: Span) -> Span {
  (first, last) = (@stretch(span.start), @stretch(span.end))
  Span { start: min(first.start, last.start), end: last.end }
}

// Replaces rising entries from within or around a span with their numbers.
pub inline fn SparseList.decode(self, span: Span, edit entries: [u32]) {
  list = copy self
  var page = Int(span.start) >> list.layout.page_width()
  var page_end = list.bytes.load_le32(list.layout.pages_at + 4 * page + 4)
  for edit entry in entries {
    while entry >= page_end {
      page += 1
      page_end = list.bytes.load_le32(list.layout.pages_at + 4 * page + 4)
    }

    number = (u32(page) << head_width) | u32(list.head(entry))
    width = list.layout.tail_width
    entry = if width == 0 { number } else { (number <<% width) | list.tail(entry) }
  }
}

// These start the reads of the functions above.

pub inline fn SparseList.prefetch_bucket(self, number: u32) {
  @bytes.prefetch(4 * (Int(number) >> @layout.bucket_width))
}

pub inline fn SparseList.prefetch_buckets(self, span: Span) {
  @prefetch_bucket(span.start)
  @prefetch_bucket(span.end)
  @bytes.prefetch(@layout.pages_at + 4 * (Int(span.start) >> @layout.page_width()))
}

pub inline fn SparseList.prefetch_entry(self, entry: u32) {
  @bytes.prefetch(@head_at(entry))
  if @layout.tail_width > 0 {
    @bytes.prefetch(@layout.tails_at + Int(entry) * @layout.tail_width / 8)
  }
}

pub inline fn SparseList.prefetch_window(self, number: u32) {
  start = @bucket(number).start
  @prefetch_entry(start)
  @bytes.prefetch(@head_at(start) + 2 * window_size - 1)
}

pub inline fn SparseList.prefetch_entries(self, entries: Span) {
  (first, last) = (@head_at(entries.start), @head_at(entries.end) + window_size)
  for at in first + 64..min(last, first + short_size) by 64 { @bytes.prefetch(at) }
  @bytes.prefetch(last)
  @prefetch_entry(entries.start)
}

const short_size = 768

// Fetches the pages, and the entries too, as far as each is short enough to be worth it.
pub inline fn SparseList.prefetch_if_short(self) {
  end = if @layout.size <= short_size { @layout.size + 3 } else { @layout.heads_at }
  if end - @layout.pages_at > short_size + 3 { return }
  for at in @layout.pages_at..end + 63 by 64 { @bytes.prefetch(min(at, end)) }
}
