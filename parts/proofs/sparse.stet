// What each part of a list holds.

part of sparse

spec fn Layout.is_for(self, count: Int, ad_count: u32) -> Bool {
  @tail_width == max(@bucket_width - head_width, 0)
    and @pages_at
      == (if @bucket_width < head_width { directory_size(@bucket_width, ad_count) } else { 0 })
    and @heads_at == @pages_at + directory_size(head_width + @tail_width, ad_count)
    and @tails_at == @heads_at + 2 * count
    and @tails_at <= @size == @tails_at + (count * @tail_width).ceil_div(8)
}

spec fn Layout.holds(self, bytes: [u8], numbers: [u32], ad_count: u32) -> Bool {
  @is_for(numbers.size, ad_count)
    and @size <= bytes.size
    and (@pages_at == 0 or is_directory(bytes[..@pages_at], numbers, @bucket_width))
    and is_directory(bytes[@pages_at..@heads_at], numbers, head_width + @tail_width)
    and @are_heads(bytes[@heads_at..@tails_at], numbers)
    and are_tails(bytes[@tails_at..@size], numbers, @tail_width)
}

// Directories

spec fn stretch_of(number: u32, width: Width) -> Int {
  opaque

  claim 0 <= result <= number

  Int(number) >> width
}

spec fn count_at(directory: [u8], stretch: Int) -> Int {
  opaque
  if 0 <= stretch < directory.size / 4 { directory.load_le32(4 * stretch) } else { -1 }
}

// Whether count entries come before a stretch.
spec fn splits(numbers: [u32], count: Int, stretch: Int, width: Width) -> Bool {
  0 <= count <= numbers.size
    and every entry, number in numbers { (entry < count) == (stretch_of(number, width) < stretch) }
}

spec fn is_directory(directory: [u8], numbers: [u32], width: Width) -> Bool {
  opaque
  every stretch in 0..directory.size / 4 {
    splits(numbers, count_at(directory, stretch), stretch, width)
  }
}

// Whether noted is where the stretch before this one ends among the first count entries, or else 0
// if that has none of them.
spec fn is_noted(numbers: [u32], count: Int, noted: Int, stretch: Int, width: Width) -> Bool {
  0 <= noted <= count <= numbers.size
    and (noted == 0 or stretch_of(numbers[noted - 1], width) == stretch - 1)
    and every entry in noted..count { stretch_of(numbers[entry], width) != stretch - 1 }
}

spec fn are_noted(directory: [u8], first: Int, numbers: [u32], count: Int, width: Width) -> Bool {
  every stretch in first..directory.size / 4 {
    is_noted(numbers, count, count_at(directory, stretch), stretch, width)
  }
}

proof fn stretch_rises(a: u32, b: u32, width: Width) {
  claim if a <= b { stretch_of(a, width) <= stretch_of(b, width) }
}

proof fn stretches_rise(numbers: [u32], width: Width) {
  require are_numbers(numbers, 1 << 32)

  claim every j in 0..numbers.size {
    every i in 0..j {
      stretch_of(numbers[i], width) <= stretch_of(numbers[j], width)
    }
  }
}

// Heads and tails

spec fn Layout.are_heads(self, heads: [u8], numbers: [u32]) -> Bool {
  opaque
  heads.size == 2 * numbers.size
    and every entry, number in numbers { heads.load_le16(2 * entry) == @head_of(number) }
}

spec fn is_tail(tails: [u8], at: Int, number: u32, width: Int) -> Bool {
  every k in 0..width { bit_at(tails, at + k) == has_bit(number, k) }
}

spec fn are_tails(tails: [u8], numbers: [u32], width: Int) -> Bool {
  every entry, number in numbers { is_tail(tails, entry * width, number, width) }
}

// Whether pending has the few bits that have been written from some byte on, and no more have.
spec fn is_pending(tails: [u8], at: Int, pending: u32, count: Int) -> Bool {
  0 <= count < 8
    and (every k in 0..32 {
      has_bit(pending, k) == (k < count and bit_at(tails, 8 * at + k))
    })
    and every bit in 8 * at + count..8 * tails.size { not bit_at(tails, bit) }
}

spec fn with_tail(pending: u32, count: Int, number: u32, width: TailWidth) -> u32 {
  require 0 <= count < 8

  pending | ((number & ((u32(1) <<% width) -% 1)) <<% count)
}

proof fn one_more_tail(
  before: [u8],
  after: [u8],
  at: Int,
  pending: u32,
  count: Int,
  number: u32,
  width: TailWidth,
) {
  require is_pending(before, at, pending, count),
    0 <= at <= before.size - 4,
    after.size == before.size
  require after.load_le32(at) == with_tail(pending, count, number, width)
  require every i in 0..after.size { at <= i < at + 4 or after[i] == before[i] }

  spec word = with_tail(pending, count, number, width)
  spec full = (count + width) / 8
  claim every bit in 0..8 * at + count { bit_at(after, bit) == bit_at(before, bit) }
  claim is_tail(after, 8 * at + count, number, width)
  claim is_pending(after, at + full, word >> (8 * full), (count + width) % 8)

  bits_of_load32(after, at)
}

proof fn tails_in_front(tails: [u8], numbers: [u32], width: TailWidth, size: Int) {
  require are_tails(tails, numbers, width),
    0 <= size <= tails.size,
    numbers.size * width <= 8 * size

  claim are_tails(tails[..size], numbers, width)
}

// Reading

spec fn SparseList.is_bucket(self, entries: Span, number: u32) -> Bool {
  width = @layout.bucket_width
  splits(@numbers, entries.start, stretch_of(number, width), width)
    and splits(@numbers, entries.end, stretch_of(number, width) + 1, width)
}

// Whether the entries before start are less than a number, and those from end on are greater.
spec fn SparseList.surrounds(self, start: Int, end: Int, number: u32) -> Bool {
  end <= @count and every entry, listed in @numbers {
    (entry >= start or listed < number) and (entry < end or listed > number)
  }
}

spec fn SparseList.is_stretch(self, entries: Span, number: u32) -> Bool {
  width = @layout.bucket_width
  @surrounds(entries.start, entries.end, number)
    and (every entry in entries.start..entries.end {
      stretch_of(@numbers[entry], width) == stretch_of(number, width)
    })
}

spec fn SparseList.is_from_page_of(self, number: u32, first: u32) -> Bool {
  stretch_of(number, @layout.page_width()) >= stretch_of(first, @layout.page_width())
}

// Whether a mask has only entries of a stretch that have a number's head, and has the number's own.
spec fn SparseList.are_alike(self, mask: u32, stretch: Span, number: u32) -> Bool {
  stretch.end <= @count
    and (every k in 0..32 {
      if has_bit(mask, k) {
        stretch.start + k < stretch.end
          and @layout.head_of(@numbers[stretch.start + k]) == @layout.head_of(number)
      }
    })
    and every entry in stretch.start..stretch.end {
      @numbers[entry] != number or has_bit(mask, entry - stretch.start)
    }
}

proof fn stretches_order(numbers: [u32], number: u32, width: Width) {
  claim every listed in numbers {
    (listed < number or stretch_of(listed, width) >= stretch_of(number, width))
      and (listed > number or stretch_of(listed, width) <= stretch_of(number, width))
  }
}

proof fn buckets_split(list: SparseList, number: u32) {
  require number <= list.ad_count

  spec width = list.layout.bucket_width
  spec at = stretch_of(number, width)
  claim at == Int(number) >> width and 4 * at + 8 <= list.bytes.size
  claim splits(list.numbers, list.bytes.load_le32(4 * at), at, width)
  claim splits(list.numbers, list.bytes.load_le32(4 * at + 4), at + 1, width)

  stretch_rises(number, list.ad_count, width)
}

proof fn heads_read_back(list: SparseList, start: Int, end: Int) {
  require start >= 0

  claim every entry in start..min(end, list.count) {
    list.bytes.load_le16(list.layout.heads_at + 2 * entry)
      == list.layout.head_of(list.numbers[entry])
  }
}

proof fn tail_reads_back(list: SparseList, entry: u32) {
  spec layout = list.layout
  spec bit = entry * layout.tail_width
  spec at = layout.tails_at + bit / 8

  require entry < list.count, at + 4 <= list.bytes.size

  spec word = list.bytes.load_le32(at)
  claim layout.tail_of(word >> (bit % 8)) == layout.tail_of(list.numbers[entry])

  bits_of_part(list.bytes, layout.tails_at, layout.size)
  bits_of_load32(list.bytes, at)
  prove every k in 0..layout.tail_width {
    has_bit(word, bit % 8 + k) == has_bit(list.numbers[entry], k)
  }

  same_tail(layout, word, bit % 8, list.numbers[entry])
}

proof fn same_tail(layout: Layout, word: u32, shift: TailWidth, number: u32) {
  claim if (every k in 0..16 {
    k >= layout.tail_width or has_bit(word, shift + k) == has_bit(number, k)
  }) {
    layout.tail_of(word >> shift) == layout.tail_of(number)
  } by bits
}

// Numbers in one bucket are in one page.
proof fn buckets_nest(a: u32, b: u32, narrow: Width, wide: Width) {
  claim if narrow <= wide and stretch_of(a, narrow) <= stretch_of(b, narrow) {
    stretch_of(a, wide) <= stretch_of(b, wide)
  }
}

// Within a bucket, numbers are in the order of their heads and then their tails.
proof fn low_bits_decide(layout: Layout, a: u32, b: u32) {
  require layout.bucket_width <= layout.page_width()
  require stretch_of(a, layout.bucket_width) == stretch_of(b, layout.bucket_width)

  spec low_a = (layout.head_of(a), layout.tail_of(a))
  spec low_b = (layout.head_of(b), layout.tail_of(b))
  claim (a < b) == (low_a < low_b) and (a == b) == (low_a == low_b)
  claim (a < b) == (layout.low_of(low_a.0, low_a.1) < layout.low_of(low_b.0, low_b.1))

  buckets_nest(a, b, layout.bucket_width, layout.page_width())
  prove Int(a) >> layout.page_width() == Int(b) >> layout.page_width()
}

proof fn low_bits_order(list: SparseList, stretch: Span, number: u32) {
  require list.is_stretch(stretch, number)

  spec layout = list.layout
  claim every entry in stretch.start..stretch.end {
    listed = list.numbers[entry]
    (low, wanted) = (
      (layout.head_of(listed), layout.tail_of(listed)),
      (layout.head_of(number), layout.tail_of(number)),
    )
    (listed < number) == (low < wanted) and (listed == number) == (low == wanted)
  } by {
    low_bits_decide(layout, list.numbers[entry], number)
  }
}

proof fn stretches_are_around(list: SparseList, first: Span, last: Span, span: Span) {
  require list.is_stretch(first, span.start), list.is_stretch(last, span.end)

  spec width = list.layout.page_width()
  claim every entry in min(first.start, last.start)..last.end {
    list.is_from_page_of(list.numbers[entry], span.start)
  } by {
    buckets_nest(span.start, list.numbers[entry], list.layout.bucket_width, width)
  }
}

proof fn parts_join(layout: Layout, number: u32, page: Int) {
  require page == stretch_of(number, layout.page_width())

  spec high = (u32(page) <<% head_width) | u32(layout.head_of(number))
  claim (high <<% layout.tail_width) | layout.tail_of(number) == number
  claim layout.tail_width > 0 or high == number
}
