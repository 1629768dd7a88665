// Picks out the entries of a list whose bits are set in each of several columns. A column has a bit
// for each entry, and is followed by padding.

part proofs/columns

import masks
import ./bits { bit_at, bits_of_load64 }
import ./span { Span }

// With all of flip's bits set, a column picks the entries whose bits are clear.
pub data Column { bits: [u8], flip: Flip }

pub type Flip = u64 where it == 0 or it == u64.max_value()

pub spec fn is_picked(columns: [Column], entry: Int) -> Bool {
  every column in columns { bit_at(column.bits, entry) == (column.flip == 0) }
}

// The entries from start to end that every column picks.
pub spec fn picks(columns: [Column], start: Int, end: Int) -> List<Int> {
  decreases end - start
  claim every j, entry in result {
    start <= entry < end and is_picked(columns, entry) and every i in 0..j { result[i] < entry }
  }

  claim every entry in start..end {
    if is_picked(columns, entry) { result.has(entry) }
  }

  if end <= start { return [] }
  picks(columns, start, end - 1) + if is_picked(columns, end - 1) { [end - 1] } else { [] }
}

pub fn Column.new(bits: [u8], picks_set: Bool) -> Column {
  Column { bits, flip: if picks_set { 0 } else { u64.max_value() } }
}

// A row is the entries that share a cache line.
const row_bytes = 64
const row_size = 8 * row_bytes
const rows_ahead = 8

// Starts to fetch what pick will read first.
pub inline fn prefetch(columns: [Column], entries: Span) {
  first = Int(entries.start) / 8
  last = min(Int(entries.end) / 8 + 7, first + rows_ahead * row_bytes)
  for column in columns {
    for at in first..last by row_bytes { column.bits.prefetch(at) }
    column.bits.prefetch(last)
  }
}

// Appends the entries that every column picks. It may give up once picked has more than most items,
// and returns the entry that it reached.
pub inline fn pick(columns: [Column], entries: Span, most: Size, edit picked: List<u32>) -> Size {
  claim result <= entries.end and picked == old picked + picks(columns, entries.start, result)
  claim result == entries.end or picked.size > most

  var at = Int(entries.start) / 8 * 8, allowed = u64.max_value() <<% (entries.start % 8)
  while at < entries.end and picked.size <= most {
    invariant at % 8 == 0
      and entries.start < at + 8
      and every k in 0..64 { has_bit(allowed, k) == (at + k >= entries.start) }

    left = entries.end - at
    if left >= row_size and allowed == u64.max_value() {
      pick_row(columns, at, left > rows_ahead * row_size, edit picked)
      proof picks_join(columns, entries.start, at, at + row_size)
      at += row_size
    } else {
      inside = u64.max_value() >> max(64 - left, 0)

      allowed &= inside
      for i, column in columns {
        invariant every k in 0..64 {
          has_bit(allowed, k) == (entries.has(at + k) and is_picked(columns[..i], at + k))
        }

        word = column.bits.load_le64(at / 8)
        proof one_more_column(columns, i, at, allowed, word)
        allowed &= word ^ column.flip
      }

      push_bits(at, allowed, edit picked)
      proof bits_are_picks(columns, entries.start, entries.end, at, allowed, 64)
      at += 64
      allowed = u64.max_value()
    }
  }

  min(at, Int(entries.end))
}

inline fn pick_row(columns: [Column], first: Size, has_more: Bool, edit picked: List<u32>) {
  proved require first % 8 == 0

  claim picked == old picked + picks(columns, first, first + row_size)

  var row = [u64.max_value(); 8]
  for i, column in columns {
    if has_more { column.bits.prefetch(first / 8 + rows_ahead * row_bytes) }
    bits = column.bits[first / 8..][..row_bytes]
    for k in 0..8 {
      invariant every j in 0..8 {
        is_lane(row[j], columns[..if j < k { i + 1 } else { i }], first + 64 * j)
      }

      proof one_more_column(columns, i, first + 64 * k, row[k], bits.load_le64(8 * k))
      row[k] &= bits.load_le64(8 * k) ^ column.flip
    }
  }

  var lanes: u64 = 0
  for k in 0..8 {
    invariant every j in 0..64 { has_bit(lanes, j) == (j < k and row[j] != 0) }

    lanes |= if row[k] != 0 { u64(1) << k } else { 0 }
  }

  spec var done = 0
  while lanes != 0 {
    invariant 0 <= done <= 8
      and every j in 0..64 { has_bit(lanes, j) == (done <= j < 8 and row[j] != 0) }
    invariant picked == old picked + picks(columns, first, first + 64 * done)

    lane = masks.first_set_bit(lanes)
    push_bits(first + 64 * lane, row[lane], edit picked)
    proof empty_lanes_add_nothing(columns, first, row, done, lane)
    proof bits_are_picks(columns, first, first + row_size, first + 64 * lane, row[lane], 64)
    lanes = masks.clear_first_set_bit(lanes)
    spec done = lane + 1
  }

  proof empty_lanes_add_nothing(columns, first, row, done, 8)
}

inline fn push_bits(first: Size, bits: u64, edit picked: List<u32>) {
  claim picked == old picked + set_bits(first, bits, 64)

  var left = bits
  spec var done = 0
  while left != 0 {
    invariant 0 <= done <= 64
      and every k in 0..64 { has_bit(left, k) == (k >= done and has_bit(bits, k)) }
    invariant picked == old picked + set_bits(first, bits, done)

    bit = masks.first_set_bit(left)
    proof clear_bits_add_nothing(first, bits, done, bit)
    picked.push(u32(first + bit))
    left = masks.clear_first_set_bit(left)
    spec done = bit + 1
  }

  proof clear_bits_add_nothing(first, bits, done, 64)
}
