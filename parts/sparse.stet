// The ads that have a word that isn't common, as a compressed rising list.
//
// An entry stores only the low bits of its number: a head of 16 bits, and under that, if the word
// is very rare, a tail of a few more. The numbers that share the rest are a page. There are four
// parts:
//
//   buckets  for each stretch of numbers that holds 8 to 16 entries on average, how many entries
//            come before it, in 32 bits, and then the total
//   pages    the same for each page, unless the pages are the buckets
//   heads    each entry's head
//   tails    each entry's tail
//
// So a number is looked up in two reads, and one comparison with all of its bucket's heads.

part proofs/sparse

import masks
import ./bits {
  are_zero_from, bit_at, bits_of_load32, bits_of_part, lowest_bit, zeros_have_no_bits,
}
import ./span { Span }

// Reads can go this many bytes past a list's end.
pub const padding = 64

const head_width = 16

// This many heads are compared at once.
const window_size = 32

type Width = Int where 0 <= it <= 32
type TailWidth = Int where 0 <= it <= 16
type Offset = Int where 0 <= it < 1 << 40

// Where the parts are, in bytes from the start of the list. That follows from the list's length and
// the number of ads, so a list needs no header.
data Layout {
  bucket_width: Width,
  tail_width: TailWidth,
  pages_at: Offset,
  heads_at: Offset,
  tails_at: Offset,
  size: Offset,
}

inline fn Layout.new(count: u32, ad_count: u32) -> Layout {
  require 1 <= count <= ad_count

  claim result.is_for(count, ad_count)

  bucket_width = min((ad_count / count).bit_width() + 3, ad_count.bit_width())
  tail_width = max(bucket_width - head_width, 0)
  pages_at = if bucket_width < head_width { directory_size(bucket_width, ad_count) } else { 0 }
  heads_at = pages_at + directory_size(head_width + tail_width, ad_count)
  tails_at = heads_at + 2 * Int(count)
  size = tails_at + (Int(count) * tail_width).ceil_div(8)
  Layout { bucket_width, tail_width, pages_at, heads_at, tails_at, size }
}

// There's a stretch for ad_count itself, since a span can end there.
fn directory_size(width: Width, ad_count: u32) -> Size { 4 * ((Int(ad_count) >> width) + 2) }

inline fn Layout.page_width(self) -> Width { head_width + @tail_width }

inline fn Layout.head_of(self, number: u32) -> u16 { u16.wrap(number >> @tail_width) }

inline fn Layout.tail_of(self, number: u32) -> u32 { number & ((u32(1) << @tail_width) - 1) }

inline fn Layout.low_of(self, head: u16, tail: u32) -> u32 { (u32(head) << @tail_width) | tail }

// numbers is what the list stands for.
pub type SparseList {
  pub readonly count: u32,
  layout: Layout,
  bytes: [u8],
  pub readonly numbers: ProofOnly<List<u32>>,
  pub readonly ad_count: ProofOnly<u32>,
}
  claim @count == @numbers.size and are_numbers(@numbers, @ad_count)
  claim @layout.holds(@bytes, @numbers, @ad_count)

// Whether numbers rise, and are less than ad_count.
pub spec fn are_numbers(numbers: [u32], ad_count: Int) -> Bool {
  every j, number in numbers {
    number < ad_count and every i in 0..j { numbers[i] < number }
  }
}

// Whether some bytes are just the list of some numbers.
pub spec fn is_sparse_list(bytes: [u8], numbers: [u32], ad_count: u32) -> Bool {
  opaque
  1 <= numbers.size <= ad_count
    and are_numbers(numbers, ad_count)
    and Layout(u32(numbers.size), ad_count).holds(bytes, numbers, ad_count)
}

// How many bytes a list takes, without padding.
pub fn SparseList.size_for(count: u32, ad_count: u32) -> Size {
  require 1 <= count <= ad_count

  claim never panics

  Layout(count, ad_count).size
}

// Writes numbers at the start of storage. That must have room for the padding, which is left
// zeroed.
pub simd fn SparseList.write(edit storage: [u8], numbers: [u32], ad_count: u32) {
  require 1 <= numbers.size <= ad_count
  proved require are_numbers(numbers, ad_count) and are_zero_from(storage, 0)

  spec size = SparseList.size_for(u32(numbers.size), ad_count)
  claim size <= storage.size and is_sparse_list(storage[..size], numbers, ad_count)
  claim are_zero_from(storage, size)

  layout = Layout(u32(numbers.size), ad_count)
  write_directory(edit storage[layout.pages_at..layout.heads_at], numbers, layout.page_width())
  if layout.pages_at > 0 {
    write_directory(edit storage[..layout.pages_at], numbers, layout.bucket_width)
  }

  write_heads(edit storage[layout.heads_at..layout.tails_at], numbers, layout)
  write_tails(edit storage[layout.tails_at..], numbers, layout)
}

// Notes where each stretch with entries ends, and then carries that over the empty ones.
fn write_directory(edit directory: [u8], numbers: [u32], width: Width) {
  proved require are_numbers(numbers, 1 << 32) and are_zero_from(directory, 0)

  claim is_directory(directory, numbers, width)

  proof stretches_rise(numbers, width)
  for entry, number in numbers {
    invariant are_noted(directory, 0, numbers, entry, width)

    put_count(edit directory, (Int(number) >> width) + 1, u32(entry + 1))
  }

  var total: u32 = 0
  for stretch in 0..directory.size / 4 {
    invariant splits(numbers, total, stretch - 1, width)
      and are_noted(directory, stretch, numbers, numbers.size, width)
    invariant every done in 0..stretch { splits(numbers, count_at(directory, done), done, width) }

    total = max(total, directory.load_le32(4 * stretch))
    put_count(edit directory, stretch, total)
  }
}

inline fn put_count(edit directory: [u8], stretch: Size, count: u32) {
  claim stretch < directory.size / 4
  claim every other in 0..directory.size / 4 {
    count_at(directory, other)
      == if other == stretch { count } else { count_at(old directory, other) }
  }

  directory.store_le32(4 * stretch, count)
}

inline fn write_heads(edit heads: [u8], numbers: [u32], layout: Layout) {
  require heads.size == 2 * numbers.size

  claim layout.are_heads(heads, numbers)

  for entry, number in numbers { heads.store_le16(2 * entry, layout.head_of(number)) }
}

inline fn write_tails(edit tails: [u8], numbers: [u32], layout: Layout) {
  proved require are_zero_from(tails, 0)

  spec size = (numbers.size * layout.tail_width).ceil_div(8)
  claim size <= tails.size
    and are_tails(tails[..size], numbers, layout.tail_width)
    and are_zero_from(tails, size)

  if layout.tail_width == 0 { return }
  var at: Size = 0, pending: u32 = 0, pending_bits = 0
  proof zeros_have_no_bits(tails, 0)
  for entry, number in numbers {
    invariant 8 * at + pending_bits == entry * layout.tail_width <= 8 * tails.size

    spec (before, earlier) = (tails, pending)
    pending |= layout.tail_of(number) << pending_bits
    tails.store_le32(at, pending)
    proof one_more_tail(before, tails, at, earlier, pending_bits, number, layout.tail_width)
    pending_bits += layout.tail_width
    at += pending_bits / 8
    pending >>= pending_bits / 8 * 8
    pending_bits %= 8
  }

  proof tails_in_front(tails, numbers, layout.tail_width, size)
}

// Reads, in place, the list that was written at the start of storage.
pub inline fn SparseList.new(
  storage: [u8],
  count: u32,
  ad_count: u32,
  numbers: ProofOnly<List<u32>>,
) -> SparseList {
  require 1 <= count <= ad_count and storage.size >= SparseList.size_for(count, ad_count) + padding
  proved require count == numbers.size
    and is_sparse_list(storage[..SparseList.size_for(count, ad_count)], numbers, ad_count)

  layout = Layout(count, ad_count)
  SparseList { count, layout, bytes: storage, numbers, ad_count: proof_only(ad_count) }
}

// The entries of the bucket that a number is in.
inline fn SparseList.bucket(self, number: u32) -> Span {
  claim if number <= @ad_count { @is_bucket(result, number) }

  at = Int(number) >> @layout.bucket_width
  both = @bytes.load_le64(4 * at)
  proof if number <= @ad_count { buckets_split(self, number) }
  Span { start: u32.wrap(both), end: u32(both >> 32) }
}

inline fn SparseList.head(self, entry: u32) -> u16 {
  claim if entry < @count { result == @layout.head_of(@numbers[entry]) }

  proof heads_read_back(self, entry, entry + 1)
  @bytes.load_le16(@head_at(entry))
}

inline fn SparseList.head_at(self, entry: u32) -> Size { @layout.heads_at + 2 * Int(entry) }

inline fn SparseList.tail(self, entry: u32) -> u32 {
  claim if entry < @count { result == @layout.tail_of(@numbers[entry]) }

  bit = Int(entry) * @layout.tail_width
  word = @bytes.load_le32(@layout.tails_at + bit / 8)
  proof if entry < @count { tail_reads_back(self, entry) }
  @layout.tail_of(word >> (bit % 8))
}

// The number's bucket, or a part of it that fits in a window, and has or ends at the first entry
// that's at least the number. Ads that are close together often share a word, so it can be long.
inline fn SparseList.stretch(self, number: u32) -> Span {
  claim if number <= @ad_count { @is_stretch(result, number) and result.size() < window_size }

  proof stretches_order(@numbers, number, @layout.bucket_width)
  bucket = @bucket(number)
  if bucket.size() < window_size { bucket } else { @narrowed(bucket, number) }
}

fn SparseList.narrowed(self, bucket: Span, number: u32) -> Span {
  claim if @is_bucket(bucket, number) {
    @is_stretch(result, number) and result.size() < window_size
  }

  low = @layout.low_of(@layout.head_of(number), @layout.tail_of(number))
  var start = bucket.start, size = u32(bucket.size())
  proof stretches_order(@numbers, number, @layout.bucket_width)
  while size >= window_size {
    invariant bucket.start <= start and start + size <= bucket.end
    invariant if @is_bucket(bucket, number) { @surrounds(start, start + size, number) }

    half = size / 2
    last = start + half - 1
    proof if @is_bucket(bucket, number) { low_bits_decide(@layout, @numbers[last], number) }
    start += half * u32(Int(@layout.low_of(@head(last), @tail(last)) < low))
    size -= half
  }

  Span { start, end: start + size }
}

inline fn SparseList.window(self, stretch: Span) -> [u8] {
  claim result.size == 2 * window_size
  claim every k in 0..window_size {
    if stretch.start + k < @count {
      result.load_le16(2 * k) == @layout.head_of(@numbers[stretch.start + k])
    }
  }

  @bytes[@head_at(stretch.start)..@head_at(stretch.start) + 2 * window_size]
}

// The first entry that's at least a number.
inline fn SparseList.find(self, number: u32) -> u32 {
  claim if number <= @ad_count {
    result <= @count and every entry, listed in @numbers { (entry < result) == (listed < number) }
  }

  stretch = @stretch(number)
  (window, head) = (@window(stretch), @layout.head_of(number))
  as_high = masks.bitmask_x32(k => window.load_le16(2 * k) >= head)
  reached = as_high | (u32(1) << stretch.size())
  prove every k in 0..32 {
    has_bit(reached, k) == (has_bit(as_high, k) or k == stretch.size())
  } by bits

  proof lowest_bit(reached)
  var entry = stretch.start + u32(reached.trailing_zeros())
  proof if number <= @ad_count { low_bits_order(self, stretch, number) }

  while @head(entry) == head and entry < stretch.end and @tail(entry) < @layout.tail_of(number) {
    invariant if number <= @ad_count {
      stretch.start <= entry <= stretch.end
        and (every k in stretch.start..entry { @numbers[k] < number })
        and (entry == stretch.end or @layout.head_of(@numbers[entry]) >= head)
    }

    proof if number <= @ad_count and entry + 1 < stretch.end {
      low_bits_decide(@layout, @numbers[entry], @numbers[entry + 1])
    }

    entry += 1
  }

  entry
}

pub inline fn SparseList.has(self, number: u32) -> Bool {
  claim if number <= @ad_count { result == @numbers.has(number) }

  stretch = @stretch(number)
  (window, head) = (@window(stretch), @layout.head_of(number))
  same_head = masks.bitmask_x32(k => window.load_le16(2 * k) == head)
  var alike = same_head & ((u32(1) << stretch.size()) - 1)

  proof if number <= @ad_count {
    low_bits_order(self, stretch, number)
    prove @are_alike(alike, stretch, number)
  }

  if @layout.tail_width == 0 { return alike != 0 }
  while alike != 0 {
    invariant if number <= @ad_count { @are_alike(alike, stretch, number) }

    if @tail(stretch.start + u32(alike.trailing_zeros())) == @layout.tail_of(number) { return true }

    alike &= alike - 1
  }

  false
}

// Whether some entries have all of a span's numbers, and can be decoded from its first page on.
pub spec fn SparseList.are_around(self, entries: Span, span: Span) -> Bool {
  entries.end <= @count and every entry, number in @numbers {
    if entries.start <= entry < entries.end {
      @is_from_page_of(number, span.start)
    } else {
      not span.has(number)
    }
  }
}

// The entries for a span.
pub inline fn SparseList.entries_in(self, span: Span) -> Span {
  claim if span.end <= @ad_count {
    @are_around(result, span)
      and every entry in result.start..result.end { span.has(@numbers[entry]) }
  }

  Span { start: @find(span.start), end: @find(span.end) }
}

// The entries for a span, and at most a window of others on each side. Unless a bucket is long,
// this reads no heads.
pub inline fn SparseList.entries_around(self, span: Span) -> Span {
  claim if span.end <= @ad_count { @are_around(result, span) }

  (first, last) = (@stretch(span.start), @stretch(span.end))
  proof if span.end <= @ad_count { stretches_are_around(self, first, last, span) }
  Span { start: min(first.start, last.start), end: last.end }
}

pub spec fn SparseList.can_decode(self, entries: [u32], span: Span) -> Bool {
  span.start <= @ad_count
    and are_numbers(entries, @count)
    and every entry in entries { @is_from_page_of(@numbers[entry], span.start) }
}

// Replaces rising entries from within or around a span with their numbers.
pub inline fn SparseList.decode(self, span: Span, edit entries: [u32]) {
  proved require @can_decode(entries, span)

  claim every i, entry in old entries { entries[i] == @numbers[entry] }

  list = copy self
  spec width = @layout.page_width()
  var page = Int(span.start) >> list.layout.page_width()
  var page_end = list.bytes.load_le32(list.layout.pages_at + 4 * page + 4)
  for i, edit entry in entries {
    invariant 0 <= page and splits(@numbers, page_end, page + 1, width)
    invariant every k in i..entries.size { page <= stretch_of(@numbers[(old entries)[k]], width) }

    spec wanted = @numbers[entry]
    proof stretch_rises(wanted, @ad_count, width)
    while entry >= page_end {
      invariant 0 <= page <= stretch_of(wanted, width)
        and splits(@numbers, page_end, page + 1, width)

      page += 1
      page_end = list.bytes.load_le32(list.layout.pages_at + 4 * page + 4)
    }

    proof parts_join(@layout, wanted, page)
    number = (u32(page) << head_width) | u32(list.head(entry))
    tail_width = list.layout.tail_width
    entry = if tail_width == 0 { number } else { (number <<% tail_width) | list.tail(entry) }
  }
}

// Decodes the whole list.
pub fn SparseList.decoded(self) -> List<u32> {
  claim result == @numbers

  var entries = List.filled_by(@count, entry => u32(entry))
  @decode(Span { start: 0, end: 0 }, edit entries)
  entries
}

// These start the reads of the functions above.

pub inline fn SparseList.prefetch_bucket(self, number: u32) {
  @bytes.prefetch(4 * (Int(number) >> @layout.bucket_width))
}

pub inline fn SparseList.prefetch_buckets(self, span: Span) {
  @prefetch_bucket(span.start)
  @prefetch_bucket(span.end)
  @bytes.prefetch(@layout.pages_at + 4 * (Int(span.start) >> @layout.page_width()))
}

pub inline fn SparseList.prefetch_entry(self, entry: u32) {
  @bytes.prefetch(@head_at(entry))
  if @layout.tail_width > 0 {
    @bytes.prefetch(@layout.tails_at + Int(entry) * @layout.tail_width / 8)
  }
}

pub inline fn SparseList.prefetch_window(self, number: u32) {
  start = @bucket(number).start
  @prefetch_entry(start)
  @bytes.prefetch(@head_at(start) + 2 * window_size - 1)
}

pub inline fn SparseList.prefetch_entries(self, entries: Span) {
  (first, last) = (@head_at(entries.start), @head_at(entries.end) + window_size)
  for at in first + 64..min(last, first + short_size) by 64 { @bytes.prefetch(at) }
  @bytes.prefetch(last)
  @prefetch_entry(entries.start)
}

const short_size = 768

// Fetches the pages, and the entries too, as far as each is short enough to be worth it.
pub inline fn SparseList.prefetch_if_short(self) {
  end = if @layout.size <= short_size { @layout.size + 3 } else { @layout.heads_at }
  if end - @layout.pages_at > short_size + 3 { return }
  for at in @layout.pages_at..end + 63 by 64 { @bytes.prefetch(min(at, end)) }
}
