// Each ad's id and point, by its number, in no more bytes than their ranges need.

part proofs/ad_table

import parallel
import ./ad_log { Ad }
import ./grid { Bounds, Coordinate, Point }

type RecordSize = Int where 8 <= it <= 16
type CoordinateBits = Int where 0 <= it <= 31
type IdShift = Int where 0 <= it < 64

// A record has x in its lowest bits, then y, and the id in its highest. Each is stored as its
// distance from the lowest that any ad has. The two ends are read as 64 bits each, and may overlap.
type Layout {
  record_size: RecordSize,
  corner: Point,
  x_bits: CoordinateBits,
  y_bits: CoordinateBits,
  lowest_id: Int,
  id_shift: IdShift,
}
  claim @x_bits + @y_bits + 64 - @id_shift <= 8 * @record_size

spec fn Layout.has_room_for(self, ad: Ad) -> Bool {
  0 <= ad.at.x - @corner.x < 1 << @x_bits
    and 0 <= ad.at.y - @corner.y < 1 << @y_bits
    and 0 <= ad.id - @lowest_id < 1 << (64 - @id_shift)
}

// Whether a record's first and last 64 bits are those of an ad.
spec fn Layout.spells(self, first: u64, last: u64, ad: Ad) -> Bool {
  opaque
  @corner.x + Int(first & low_bits(@x_bits)) == ad.at.x
    and @corner.y + Int((first >> @x_bits) & low_bits(@y_bits)) == ad.at.y
    and @lowest_id + (last >> @id_shift) == ad.id
}

// Whether the record that starts at some byte is that of an ad.
spec fn Layout.holds(self, records: [u8], at: Int, ad: Ad) -> Bool {
  0 <= at <= records.size - @record_size
    and @spells(records.load_le64(at), records.load_le64(at + @record_size - 8), ad)
}

data Extent { bounds: Bounds, lowest_id: Int, highest_id: Int }

spec fn Extent.has(self, ad: Ad) -> Bool {
  @bounds.has(ad.at) and @lowest_id <= ad.id <= @highest_id
}

fn Extent.of(ad: Ad) -> Extent {
  Extent { bounds: Bounds.of(ad.at), lowest_id: ad.id, highest_id: ad.id }
}

fn Extent.union(self, other: Extent) -> Extent {
  Extent {
    bounds: @bounds.union(other.bounds),
    lowest_id: min(@lowest_id, other.lowest_id),
    highest_id: max(@highest_id, other.highest_id),
  }
}

const ads_per_run = 1 << 14

fn Extent.around(ads: [Ad]) -> Extent {
  claim every ad in ads { result.has(ad) }

  first = Extent.of(ads.first() else Ad { id: 0, at: Point { x: 0, y: 0 } })
  runs = parallel.filled_by(ads.size.ceil_div(ads_per_run), run => {
    first.widened(ads, run * ads_per_run, min((run + 1) * ads_per_run, ads.size))
  })

  var all = first
  for done, run in runs {
    invariant every i in 0..min(done * ads_per_run, ads.size) { all.has(ads[i]) }

    all = all.union(run)
  }

  all
}

fn Extent.widened(self, ads: [Ad], start: Size, end: Size) -> Extent {
  require start <= end <= ads.size

  claim every i in start..end { result.has(ads[i]) }

  var all = self
  for at in start..end { all = all.union(Extent.of(ads[at])) }

  all
}

// Ids can be more than an Int apart, so their differences are taken modulo 2^64.
fn id_offset(id: Int, lowest_id: Int) -> u64 { u64.wrap(id -% lowest_id) }

fn Layout.new(ads: [Ad]) -> Layout {
  claim every ad in ads { result.has_room_for(ad) }

  all = Extent.around(ads)
  x_bits = u32(all.bounds.high.x - all.bounds.low.x).bit_width()
  y_bits = u32(all.bounds.high.y - all.bounds.low.y).bit_width()
  id_bits = max(id_offset(all.highest_id, all.lowest_id).bit_width(), 1)
  Layout {
    record_size: max((x_bits + y_bits + id_bits).ceil_div(8), 8),
    corner: all.bounds.low,
    x_bits,
    y_bits,
    lowest_id: all.lowest_id,
    id_shift: 64 - id_bits,
  }
}

// Writes the record that starts at some byte.
inline fn Layout.write(self, edit records: [u8], at: Size, ad: Ad) {
  claim if @has_room_for(ad) { @holds(records, at, ad) }
  claim every i in 0..at { records[i] == (old records)[i] }

  (first, last) = @ends_of(ad)
  records.store_le64(at + @record_size - 8, last)
  records.store_le64(at, first)
  prove if @has_room_for(ad) {
    records.load_le64(at + @record_size - 8) == overlaid(first, last, @record_size)
  } by {
    cases @record_size
  }
}

// A record's first and last 64 bits. They agree where they overlap, apart from the point's bits.
inline fn Layout.ends_of(self, ad: Ad) -> (u64, u64) {
  claim if @has_room_for(ad) {
    @spells(result.0, overlaid(result.0, result.1, @record_size), ad)
  }

  place = u64(ad.at.x - @corner.x) | (u64(ad.at.y - @corner.y) << @x_bits)
  last = id_offset(ad.id, @lowest_id) << @id_shift
  first = place | if @record_size < 16 { last <<% (8 * @record_size - 64) } else { 0 }
  proof if @has_room_for(ad) {
    point_reads_back(u64(ad.at.x - @corner.x), u64(ad.at.y - @corner.y), @x_bits, @y_bits, first)
    ends_stay_apart(place, @x_bits + @y_bits, id_offset(ad.id, @lowest_id), @id_shift, @record_size)
  }

  (first, last)
}

// all is the ads that the records stand for.
pub type AdTable {
  pub readonly size: u32,
  pub readonly all: ProofOnly<List<Ad>>,
  layout: Layout,
  records: List<u8>,
}
  claim @all.size == @size and @records.size == @size * @layout.record_size
  claim every number, ad in @all { @layout.holds(@records, number * @layout.record_size, ad) }

// order has the position in ads of each ad, by its number.
pub fn AdTable.new(ads: [Ad], order: [u32]) -> AdTable {
  proved require every position in order { position < ads.size }

  claim result.all == order.map(position => ads[position])

  layout = Layout(ads)
  size = layout.record_size
  var records = List.filled(order.size * size, u8(0))
  records.parallel_chunks(size << 14, (start, edit chunk) => {
    positions = order[start / size..][..chunk.size / size]
    for i, position in positions {
      if positions.get(i + 32) is some(later) { ads.prefetch(later) }
      layout.write(edit chunk, i * size, ads[position])
    }
  })

  AdTable { size: u32(order.size), all: proof_only(order.map(at => ads[at])), layout, records }
}

pub inline fn AdTable.at(self, number: u32) -> Point {
  claim number < @size and result == @all[number].at

  place = @records.load_le64(number * @layout.record_size)
  x = place & ((u64(1) << @layout.x_bits) - 1)
  y = (place >> @layout.x_bits) & ((u64(1) << @layout.y_bits) - 1)
  Point { x: Coordinate(@layout.corner.x + Int(x)), y: Coordinate(@layout.corner.y + Int(y)) }
}

pub inline fn AdTable.id(self, number: u32) -> Int {
  claim number < @size and result == @all[number].id

  end = (Int(number) + 1) * @layout.record_size
  @layout.lowest_id +% Int.wrap(@records.load_le64(end - 8) >> @layout.id_shift)
}

pub inline fn AdTable.prefetch(self, number: u32) {
  @records.prefetch(number * @layout.record_size)
  @records.prefetch((Int(number) + 1) * @layout.record_size - 1)
}
