// What each part of a list holds.

part of sparse

spec fn Layout.is_for(self, count: Int, ad_count: u32) -> Bool {
  @tail_width == max(@bucket_width - head_width, 0)
    and @pages_at
      == (if @bucket_width < head_width { directory_size(@bucket_width, ad_count) } else { 0 })
    and @heads_at == @pages_at + directory_size(head_width + @tail_width, ad_count)
    and @tails_at == @heads_at + 2 * count
    and @tails_at <= @size == @tails_at + (count * @tail_width).ceil_div(8)
}

spec fn Layout.holds(self, bytes: [u8], numbers: [u32], ad_count: u32) -> Bool {
  @is_for(numbers.size, ad_count)
    and @size <= bytes.size
    and (@pages_at == 0 or is_directory(bytes[..@pages_at], numbers, @bucket_width))
    and is_directory(bytes[@pages_at..@heads_at], numbers, head_width + @tail_width)
    and @are_heads(bytes[@heads_at..@tails_at], numbers)
    and are_tails(bytes[@tails_at..@size], numbers, @tail_width)
}

proof fn holds_in_front(layout: Layout, bytes: [u8], numbers: [u32], ad_count: u32) {
  require layout.is_for(numbers.size, ad_count), layout.size <= bytes.size

  spec front = bytes[..layout.size]
  claim layout.holds(front, numbers, ad_count) == layout.holds(bytes, numbers, ad_count)

  prove front[..layout.pages_at] == bytes[..layout.pages_at]
  prove front[layout.pages_at..layout.heads_at] == bytes[layout.pages_at..layout.heads_at]
  prove front[layout.heads_at..layout.tails_at] == bytes[layout.heads_at..layout.tails_at]
  prove front[layout.tails_at..layout.size] == bytes[layout.tails_at..layout.size]
}

// Directories

spec fn stretch_of(number: u32, width: Width) -> Int {
  opaque

  claim 0 <= result <= number

  Int(number) >> width
}

spec fn count_at(directory: [u8], stretch: Int) -> Int {
  opaque
  if 0 <= stretch < directory.size / 4 { directory.load_le32(4 * stretch) } else { -1 }
}

// Whether count entries come before a stretch.
spec fn splits(numbers: [u32], count: Int, stretch: Int, width: Width) -> Bool {
  0 <= count <= numbers.size
    and every entry, number in numbers { (entry < count) == (stretch_of(number, width) < stretch) }
}

spec fn is_directory(directory: [u8], numbers: [u32], width: Width) -> Bool {
  opaque
  every stretch in 0..directory.size / 4 {
    splits(numbers, count_at(directory, stretch), stretch, width)
  }
}

// Whether noted is where the stretch before this one ends among the first count entries, or else 0
// if that has none of them.
spec fn is_noted(numbers: [u32], count: Int, noted: Int, stretch: Int, width: Width) -> Bool {
  0 <= noted <= count <= numbers.size
    and (noted == 0 or stretch_of(numbers[noted - 1], width) == stretch - 1)
    and every entry in noted..count { stretch_of(numbers[entry], width) != stretch - 1 }
}

spec fn are_noted(directory: [u8], first: Int, numbers: [u32], count: Int, width: Width) -> Bool {
  every stretch in first..directory.size / 4 {
    is_noted(numbers, count, count_at(directory, stretch), stretch, width)
  }
}

proof fn stretch_rises(a: u32, b: u32, width: Width) {
  claim if a <= b { stretch_of(a, width) <= stretch_of(b, width) }

  prove if a <= b { Int(a) >> width <= Int(b) >> width } by bits
}

proof fn stretches_rise(numbers: [u32], width: Width) {
  require are_numbers(numbers, 1 << 32)

  claim every j in 0..numbers.size {
    every i in 0..j {
      stretch_of(numbers[i], width) <= stretch_of(numbers[j], width)
    }
  } by {
    stretch_rises(numbers[i], numbers[j], width)
  }
}

proof fn carries_over(numbers: [u32], total: Int, noted: Int, stretch: Int, width: Width) {
  require are_numbers(numbers, 1 << 32), splits(numbers, total, stretch - 1, width)
  require is_noted(numbers, numbers.size, noted, stretch, width)

  claim splits(numbers, max(total, noted), stretch, width)

  stretches_rise(numbers, width)
}

// Heads and tails

spec fn Layout.are_heads(self, heads: [u8], numbers: [u32]) -> Bool {
  opaque
  heads.size == 2 * numbers.size
    and every entry, number in numbers { heads.load_le16(2 * entry) == @head_of(number) }
}

spec fn is_tail(tails: [u8], at: Int, number: u32, width: Int) -> Bool {
  every k in 0..width { bit_at(tails, at + k) == has_bit(number, k) }
}

spec fn are_tails(tails: [u8], numbers: [u32], width: Int) -> Bool {
  every entry, number in numbers { is_tail(tails, entry * width, number, width) }
}

// Whether pending has the few bits that have been written from some byte on, and no more have.
spec fn is_pending(tails: [u8], at: Int, pending: u32, count: Int) -> Bool {
  0 <= count < 8
    and (every k in 0..32 {
      has_bit(pending, k) == (k < count and bit_at(tails, 8 * at + k))
    })
    and every bit in 8 * at + count..8 * tails.size { not bit_at(tails, bit) }
}

spec fn with_tail(pending: u32, count: Int, number: u32, width: TailWidth) -> u32 {
  require 0 <= count < 8

  pending | ((number & ((u32(1) <<% width) -% 1)) <<% count)
}

proof fn one_more_tail(
  before: [u8],
  after: [u8],
  at: Int,
  pending: u32,
  count: Int,
  number: u32,
  width: TailWidth,
) {
  require is_pending(before, at, pending, count),
    0 <= at <= before.size - 4,
    after.size == before.size
  require after.load_le32(at) == with_tail(pending, count, number, width)
  require every i in 0..after.size { at <= i < at + 4 or after[i] == before[i] }

  spec word = with_tail(pending, count, number, width)
  spec full = (count + width) / 8
  claim every bit in 0..8 * at + count { bit_at(after, bit) == bit_at(before, bit) }
  claim is_tail(after, 8 * at + count, number, width)
  claim is_pending(after, at + full, word >> (8 * full), (count + width) % 8)

  bits_of_load32(after, at)
  prove every k in 0..32 {
    has_bit(word, k) == (has_bit(pending, k) or k < count + width and has_bit(number, k - count))
  } by bits

  prove every k in 0..32 {
    has_bit(word >> (8 * full), k) == (k + 8 * full < 32 and has_bit(word, k + 8 * full))
  } by bits

  prove every bit in 0..8 * after.size {
    8 * at <= bit < 8 * at + 32 or bit_at(after, bit) == bit_at(before, bit)
  }
}

proof fn tails_grow(before: [u8], after: [u8], numbers: [u32], width: TailWidth) {
  spec last = numbers.size - 1

  require last >= 0,
    are_tails(before, numbers[..last], width),
    is_tail(after, last * width, numbers[last], width)
  require every bit in 0..last * width { bit_at(after, bit) == bit_at(before, bit) }

  claim are_tails(after, numbers, width)

  prove every entry in 0..last { 0 <= entry * width and entry * width + width <= last * width }
}

proof fn tails_in_front(tails: [u8], numbers: [u32], width: TailWidth, size: Int) {
  require are_tails(tails, numbers, width),
    0 <= size <= tails.size,
    numbers.size * width <= 8 * size

  claim are_tails(tails[..size], numbers, width)

  bits_of_part(tails, 0, size)
  prove every entry in 0..numbers.size {
    0 <= entry * width and entry * width + width <= numbers.size * width
  }
}
