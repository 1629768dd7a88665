// Each ad's id and point, by its number, in no more bytes than their ranges need.

import parallel
import ./ad_log { Ad }
import ./grid { Bounds, Coordinate, Point }

type RecordSize = Int where 8 <= it <= 16
type CoordinateBits = Int where 0 <= it <= 31
type IdShift = Int where 0 <= it < 64

// A record has x in its lowest bits, then y, and the id in its highest. Each is stored as its
// distance from the lowest that any ad has. The two ends are read as 64 bits each, and may overlap.
data Layout {
  record_size: RecordSize,
  corner: Point,
  x_bits: CoordinateBits,
  y_bits: CoordinateBits,
  lowest_id: Int,
  id_shift: IdShift,
}

data Extent { bounds: Bounds, lowest_id: Int, highest_id: Int }

fn Extent.of(ad: Ad) -> Extent {
  Extent { bounds: Bounds.of(ad.at), lowest_id: ad.id, highest_id: ad.id }
}

fn Extent.union(self, other: Extent) -> Extent {
  Extent {
    bounds: @bounds.union(other.bounds),
    lowest_id: min(@lowest_id, other.lowest_id),
    highest_id: max(@highest_id, other.highest_id),
  }
}

// Ids can be more than an Int apart, so their differences are taken modulo 2^64.
fn id_offset(id: Int, lowest_id: Int) -> u64 { u64.wrap(id -% lowest_id) }

fn Layout.new(ads: [Ad]) -> Layout {
  first = Extent.of(ads.first() else Ad { id: 0, at: Point { x: 0, y: 0 } })
  all = parallel.reduce(ads, first, (sum, ad) => sum.union(Extent.of(ad)), (a, b) => a.union(b))
  x_bits = u32(all.bounds.high.x - all.bounds.low.x).bit_width()
  y_bits = u32(all.bounds.high.y - all.bounds.low.y).bit_width()
  id_bits = max(id_offset(all.highest_id, all.lowest_id).bit_width(), 1)
  Layout {
    record_size: max((x_bits + y_bits + id_bits).ceil_div(8), 8),
    corner: all.bounds.low,
    x_bits,
    y_bits,
    lowest_id: all.lowest_id,
    id_shift: 64 - id_bits,
  }
}

// The record must be zeroed.
inline fn Layout.write(self, edit record: [u8], ad: Ad) {
  record.store_le64(@record_size - 8, id_offset(ad.id, @lowest_id) << @id_shift)
  place = u64(ad.at.x - @corner.x) | (u64(ad.at.y - @corner.y) << @x_bits)
  record.store_le64(0, record.load_le64(0) | place)
}

pub type AdTable { pub readonly size: u32, layout: Layout, records: List<u8> }

// order has the position in ads of each ad, by its number.
pub fn AdTable.new(ads: [Ad], order: [u32]) -> AdTable {
  layout = Layout(ads)
  size = layout.record_size
  var records = List.filled(order.size * size, u8(0))
  records.parallel_chunks(size << 14, (start, edit chunk) => {
    positions = order[start / size..][..chunk.size / size]
    for i, position in positions {
      if positions.get(i + 32) is some(later) { ads.prefetch(later) }
      layout.write(edit chunk[i * size..], ads[position])
    }
  })

  AdTable { size: u32(order.size), layout, records }
}

pub inline fn AdTable.at(self, number: u32) -> Point {
  place = @records.load_le64(number * @layout.record_size)
  x = place & ((u64(1) << @layout.x_bits) - 1)
  y = (place >> @layout.x_bits) & ((u64(1) << @layout.y_bits) - 1)
  Point { x: Coordinate(@layout.corner.x + Int(x)), y: Coordinate(@layout.corner.y + Int(y)) }
}

pub inline fn AdTable.id(self, number: u32) -> Int {
  end = (Int(number) + 1) * @layout.record_size
  @layout.lowest_id +% Int.wrap(@records.load_le64(end - 8) >> @layout.id_shift)
}

pub inline fn AdTable.get(self, number: u32) -> Ad { Ad { id: @id(number), at: @at(number) } }

pub inline fn AdTable.prefetch(self, number: u32) {
  @records.prefetch(number * @layout.record_size)
  @records.prefetch((Int(number) + 1) * @layout.record_size - 1)
}
