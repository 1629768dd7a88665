// Why a point and an id that share a record don't disturb each other.

part of ad_table

spec fn low_bits(count: IdShift) -> u64 { (u64(1) <<% count) -% 1 }

// The last 64 bits of a record, once the first have been written over them.
spec fn overlaid(first: u64, last: u64, size: RecordSize) -> u64 {
  if size == 16 { return last }
  (first >> (8 * size - 64)) | (last ^ (last & (u64.max_value() >> (8 * size - 64))))
}

proof fn point_reads_back(
  x: u64,
  y: u64,
  x_bits: CoordinateBits,
  y_bits: CoordinateBits,
  first: u64,
) {
  require x >> x_bits == 0, y >> y_bits == 0

  spec place = x | (y <<% x_bits)
  claim place >> (x_bits + y_bits) == 0 by bits
  claim if first & low_bits(x_bits + y_bits) == place {
    first & low_bits(x_bits) == x and (first >> x_bits) & low_bits(y_bits) == y
  } by bits
}

proof fn ends_stay_apart(place: u64, bits: IdShift, id: u64, shift: IdShift, size: RecordSize) {
  require place >> bits == 0, bits + 64 - shift <= 8 * size, (id <<% shift) >> shift == id

  spec last = id <<% shift
  spec first = place | if size < 16 { last <<% (8 * size - 64) } else { 0 }
  claim first & low_bits(bits) == place
  claim overlaid(first, last, size) >> shift == id

  if size < 16 {
    overlap_is_clear(place, bits, id, shift, 8 * size - 64)
    low_bits_shift_out(last, place >> (8 * size - 64), shift)
  }
}

proof fn overlap_is_clear(place: u64, bits: IdShift, id: u64, shift: IdShift, gap: IdShift) {
  claim if bits <= shift + gap { ((id <<% shift) <<% gap) & low_bits(bits) == 0 } by bits
  claim if place >> bits == 0 and bits <= shift + gap { (place >> gap) >> shift == 0 } by bits
  claim every rest: u64 {
    if place >> bits == 0 and rest & low_bits(bits) == 0 {
      (place | rest) & low_bits(bits) == place
    }
  } by bits

  claim every last: u64 {
    ((place | (last <<% gap)) >> gap) | (last ^ (last & (u64.max_value() >> gap)))
      == last | (place >> gap)
  } by bits
}

proof fn low_bits_shift_out(high: u64, low: u64, shift: IdShift) {
  claim if low >> shift == 0 { (high | low) >> shift == high >> shift } by bits
}
