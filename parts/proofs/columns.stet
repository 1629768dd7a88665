// Why taking 64 entries at a time picks the same ones as taking each by itself.

part of columns

// The entries for the set bits among a word's lowest count.
spec fn set_bits(first: Int, bits: u64, count: Int) -> List<Int> {
  if count <= 0 { return [] }
  set_bits(first, bits, count - 1) + if has_bit(bits, count - 1) { [first + count - 1] } else { [] }
}

spec fn is_lane(bits: u64, columns: [Column], first: Int) -> Bool {
  every k in 0..64 { has_bit(bits, k) == is_picked(columns, first + k) }
}

proof fn one_more_column(columns: [Column], i: Int, first: Int, bits: u64, word: u64) {
  require 0 <= i < columns.size, first % 8 == 0, 0 <= first / 8 <= columns[i].bits.size - 8
  require word == columns[i].bits.load_le64(first / 8)

  spec flip = columns[i].flip
  claim every k in 0..64 {
    has_bit(bits & (word ^ flip), k)
      == (has_bit(bits, k) and bit_at(columns[i].bits, first + k) == (flip == 0))
  }

  claim every k in 0..64 {
    is_picked(columns[..i + 1], first + k)
      == (is_picked(columns[..i], first + k) and bit_at(columns[i].bits, first + k) == (flip == 0))
  }

  bits_of_load64(columns[i].bits, first / 8)
}

proof fn picks_join(columns: [Column], start: Int, middle: Int, end: Int) {
  require start <= middle <= end
  decreases end - middle

  claim picks(columns, start, end) == picks(columns, start, middle) + picks(columns, middle, end)

  if middle < end { picks_join(columns, start, middle, end - 1) }
}

proof fn bits_are_picks(
  columns: [Column],
  start: Int,
  end: Int,
  first: Int,
  bits: u64,
  count: Int,
) {
  require 0 <= count <= 64, first <= end
  require every k in 0..64 {
    has_bit(bits, k) == (start <= first + k < end and is_picked(columns, first + k))
  }

  claim picks(columns, start, min(first + count, end))
    == picks(columns, start, first) + set_bits(first, bits, count)

  if count > 0 { bits_are_picks(columns, start, end, first, bits, count - 1) }
}

proof fn clear_bits_add_nothing(first: Int, bits: u64, start: Int, end: Int) {
  require 0 <= start <= end, every k in start..end { not has_bit(bits, k) }

  claim set_bits(first, bits, end) == set_bits(first, bits, start)
}

proof fn empty_lanes_add_nothing(columns: [Column], first: Int, row: [u64], start: Int, end: Int) {
  require 0 <= start <= end <= row.size
  require every k in start..end { row[k] == 0 and is_lane(row[k], columns, first + 64 * k) }

  claim picks(columns, first, first + 64 * end) == picks(columns, first, first + 64 * start)

  if start < end {
    empty_lanes_add_nothing(columns, first, row, start, end - 1)
    bits_are_picks(columns, first, first + 64 * end, first + 64 * (end - 1), 0, 64)
    clear_bits_add_nothing(first + 64 * (end - 1), 0, 0, 64)
  }
}
