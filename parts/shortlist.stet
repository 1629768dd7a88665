// Puts the hits that a search has found in order, and keeps the best.

import sorted/numbers { sort_u64s }
import ./grid { Point }
import ./rank { Rank }

// An ad that a search found.
pub data Hit { id: Int, at: Point, squared_distance: Int }

internal fn Hit.rank(self) -> Rank { Rank { squared_distance: @squared_distance, id: @id } }

pub spec fn is_in_order(hits: [Hit]) -> Bool {
  every later in 0..hits.size {
    every earlier in 0..later {
      (hits[earlier].squared_distance, hits[earlier].id)
        <= (hits[later].squared_distance, hits[later].id)
    }
  }
}

// Returns the first count hits, in order.
pub fn best_of(hits: [Hit], count: Size) -> List<Hit> {
  // Plain numbers sort many times faster. A key is the top of a distance, and then a position.
  var all_distances: u64 = 0
  for hit in hits { all_distances |= u64(hit.squared_distance) }
  position_bits = hits.size.bit_width()
  dropped_bits = max(all_distances.bit_width() + position_bits - 64, 0)
  var keys = List.filled_by(hits.size, i => {
    ((u64(hits[i].squared_distance) >> dropped_bits) << position_bits) | u64(i)
  })

  sort_u64s(edit keys)

  // The keys leave ties in the order they were found, so any that reach past the end are needed.
  var end = min(count, keys.size)
  while 0 < end < keys.size and (keys[end] ^ keys[end - 1]) >> position_bits == 0 { end += 1 }
  var best = keys[..end].map(key => hits[Int(key & ((u64(1) << position_bits) - 1))])
  if not is_rising(best) { best.sort_with((a, b) => a.rank().is_before(b.rank())) }
  best.truncate(count)
  best
}

fn is_rising(hits: [Hit]) -> Bool {
  for i in 1..hits.size {
    if not hits[i - 1].rank().is_before(hits[i].rank()) { return false }
  }

  true
}
