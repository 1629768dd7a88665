// Collects the matches that a search finds, and keeps the best of them in order.

import sorted/numbers { sort_u64s }
import ./ad_table { AdTable }
import ./grid { Point }
import ./rank { Rank, after_all }

// An ad that a search found.
pub data Hit { id: Int, at: Point, squared_distance: Int }

internal fn Hit.rank(self) -> Rank { Rank { squared_distance: @squared_distance, id: @id } }

pub spec fn is_in_order(hits: [Hit]) -> Bool {
  every later in 0..hits.size {
    every earlier in 0..later {
      (hits[earlier].squared_distance, hits[earlier].id)
        <= (hits[later].squared_distance, hits[later].id)
    }
  }
}

// Most matches don't make the page, so they're kept without their ids.
data Match { squared_distance: Int, number: u32 }

// Keeps the first count matches that rank after `after`. Those before sorted_count are in order,
// and no match that ranks after last is needed.
pub type Shortlist {
  ads: read AdTable,
  origin: Point,
  after: Rank,
  count: Size,
  pub readonly last: Rank = after_all,
  matches: List<Match> = [],
  sorted_count: Size = 0,
}

pub fn Shortlist.new(ads: AdTable, origin: Point, after: Rank, count: Size) -> Shortlist {
  Shortlist { ads, origin, after, count }
}

pub inline fn Shortlist.offer(edit self, numbers: [u32]) {
  (ads, origin) = (@ads, @origin)
  (nearest, farthest) = (@after.squared_distance, @last.squared_distance)
  var kept = @matches.size
  @matches.grow_by(numbers.size, Match { squared_distance: 0, number: 0 })
  edit matches = @matches[..]
  for number in numbers {
    squared_distance = origin.squared_distance(ads.at(number))
    if squared_distance == nearest and ads.id(number) <= @after.id { continue }
    matches[kept] = Match { squared_distance, number }
    kept += Int((nearest <= squared_distance) & (squared_distance <= farthest))
  }

  @matches.truncate(kept)
  if kept >= @count and kept > @sorted_count {
    @sort()
    worst = @matches[@count - 1]
    @last = Rank { squared_distance: worst.squared_distance, id: ads.id(worst.number) }
  }
}

// Puts the matches in order, and drops all but the first count.
simd fn Shortlist.sort(edit self) {
  // Plain numbers sort many times faster. A key is the top of a distance, and then a position.
  matches = @matches[..]
  var all_distances: u64 = 0
  for found in matches { all_distances |= u64.wrap(found.squared_distance) }
  position_bits = matches.size.bit_width()
  dropped_bits = max(all_distances.bit_width() + position_bits - 64, 0)
  var keys = List.filled_by(matches.size, i => {
    ((u64.wrap(matches[i].squared_distance) >> dropped_bits) <<% position_bits) | u64(i)
  })

  sort_u64s(edit keys)

  // The keys leave ties in the order they were found, so any that reach past the end are needed.
  var end = min(@count, keys.size)
  while 0 < end < keys.size and (keys[end] ^ keys[end - 1]) >> position_bits == 0 { end += 1 }
  var best = keys[..end].map(key => matches[Int(key & ((u64(1) << position_bits) - 1))])
  for i in 1..best.size {
    if is_before(best[i], best[i - 1], @ads) {
      best.sort_with((a, b) => is_before(a, b, @ads))
      break
    }
  }

  @sorted_count = min(@count, best.size)
  @matches.clear()
  @matches.extend(best[..@sorted_count])
}

inline fn is_before(a: Match, b: Match, ads: AdTable) -> Bool {
  if a.squared_distance == b.squared_distance {
    ads.id(a.number) < ads.id(b.number)
  } else {
    a.squared_distance < b.squared_distance
  }
}

pub inline fn Shortlist.into_hits(take self) -> List<Hit> {
  if @matches.size > max(@sorted_count, 1) { @sort() }
  @matches.map(found => {
    Hit {
      id: @ads.id(found.number),
      at: @ads.at(found.number),
      squared_distance: found.squared_distance,
    }
  })
}
