// Picks out the entries of a list whose bits are set in each of several columns. A column has a bit
// for each entry, and is followed by padding.

import masks
import ./span { Span }

// With all of flip's bits set, a column picks the entries whose bits are clear.
pub data Column { bits: [u8], flip: u64 }

pub fn Column.new(bits: [u8], picks_set: Bool) -> Column {
  Column { bits, flip: if picks_set { 0 } else { u64.max_value() } }
}

// A row is the entries that share a cache line.
const row_bytes = 64
const row_size = 8 * row_bytes
const rows_ahead = 8

// Starts to fetch what pick will read first.
pub inline fn prefetch(columns: [Column], entries: Span) {
  first = Int(entries.start) / 8
  last = min(Int(entries.end) / 8 + 7, first + rows_ahead * row_bytes)
  for column in columns {
    for at in first..last by row_bytes { column.bits.prefetch(at) }
    column.bits.prefetch(last)
  }
}

// Appends the entries that every column picks. It may give up once picked has more than most items,
// and returns the entry that it reached.
pub inline fn pick(columns: [Column], entries: Span, most: Size, edit picked: List<u32>) -> Size {
  var at = Int(entries.start) / 8 * 8, allowed = u64.max_value() <<% (entries.start % 8)
  while at < entries.end and picked.size <= most {
    left = entries.end - at
    if left >= row_size and allowed == u64.max_value() {
      pick_row(columns, at, left > rows_ahead * row_size, edit picked)
      at += row_size
    } else {
      allowed &= u64.max_value() >> max(64 - left, 0)
      for column in columns { allowed &= column.bits.load_le64(at / 8) ^ column.flip }
      push_bits(at, allowed, edit picked)
      at += 64
      allowed = u64.max_value()
    }
  }

  min(at, Int(entries.end))
}

inline fn pick_row(columns: [Column], first: Size, has_more: Bool, edit picked: List<u32>) {
  var row = [u64.max_value(); 8]
  for column in columns {
    if has_more { column.bits.prefetch(first / 8 + rows_ahead * row_bytes) }
    bits = column.bits[first / 8..][..row_bytes]
    for k in 0..8 { row[k] &= bits.load_le64(8 * k) ^ column.flip }
  }

  var lanes: u64 = 0
  for k in 0..8 {
    lanes |= if row[k] != 0 { u64(1) << k } else { 0 }
  }

  while lanes != 0 {
    lane = masks.first_set_bit(lanes)
    push_bits(first + 64 * lane, row[lane], edit picked)
    lanes = masks.clear_first_set_bit(lanes)
  }
}

inline fn push_bits(first: Size, bits: u64, edit picked: List<u32>) {
  var left = bits
  while left != 0 {
    picked.push(u32(first + masks.first_set_bit(left)))
    left = masks.clear_first_set_bit(left)
  }
}
