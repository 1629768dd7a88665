// Collects the matches that a search finds, and keeps the best of them in order.

import sorted/numbers { sort_ints }
import ./ad_table { AdTable }
import ./grid { Point }
import ./rank { Rank, after_all }

// An ad that a search found.
pub data Hit { id: Int, at: Point, squared_distance: Int }

internal fn Hit.rank(self) -> Rank { Rank { squared_distance: @squared_distance, id: @id } }

pub spec fn is_in_order(hits: [Hit]) -> Bool {
  every later in 0..hits.size {
    every earlier in 0..later {
      (hits[earlier].squared_distance, hits[earlier].id)
        <= (hits[later].squared_distance, hits[later].id)
    }
  }
}

// Most matches don't make the page, so they're kept without their ids.
data Match { squared_distance: Int, number: u32 }

spec fn Match.is_right(self, ads: AdTable, origin: Point, after: Rank) -> Bool {
  @squared_distance == origin.squared_distance(ads.at(@number))
    and (after.squared_distance, after.id) < (@squared_distance, ads.id(@number))
}

spec fn are_in_order(matches: [Match], ads: AdTable) -> Bool {
  every later in 0..matches.size {
    every earlier in 0..later { not is_before(matches[later], matches[earlier], ads) }
  }
}

// Keeps the first count matches that rank after `after`. No match that ranks after last is needed.
pub type Shortlist {
  ads: read AdTable,
  pub readonly origin: Point,
  pub readonly after: Rank,
  pub readonly count: Size,
  pub readonly last: Rank = after_all,
  matches: List<Match> = [],
  is_sorted: Bool = true,
}
  claim every found in @matches { found.is_right(@ads, @origin, @after) }
  claim if @is_sorted { @matches.size <= @count and are_in_order(@matches, @ads) }

pub fn Shortlist.new(ads: AdTable, origin: Point, after: Rank, count: Size) -> Shortlist {
  Shortlist { ads, origin, after, count }
}

pub inline fn Shortlist.offer(edit self, numbers: [u32]) {
  require @count >= 1

  size = @matches.size
  measure(numbers, @ads, @origin, @after, @last.squared_distance, edit @matches)
  if @matches.size == size { return }
  @is_sorted = false
  if @matches.size < @count { return }
  @matches = best_of(@matches, @count, @ads)
  @is_sorted = true
  worst = @matches[@count - 1]
  @last = Rank { squared_distance: worst.squared_distance, id: @ads.id(worst.number) }
}

// Appends the ads that rank after `after`, and are no farther than a limit.
inline fn measure(
  numbers: [u32],
  ads: AdTable,
  origin: Point,
  after: Rank,
  farthest: Int,
  edit matches: List<Match>,
) {
  claim matches.size >= old matches.size
  claim every i in 0..old matches.size { matches[i] == (old matches)[i] }
  claim every i in old matches.size..matches.size { matches[i].is_right(ads, origin, after) }

  start = matches.size
  var kept = start
  matches.grow_by(numbers.size, Match { squared_distance: 0, number: 0 })
  edit room = matches[..]
  for number in numbers {
    squared_distance = origin.squared_distance(ads.at(number))
    if squared_distance == after.squared_distance and ads.id(number) <= after.id { continue }
    room[kept] = Match { squared_distance, number }
    kept += Int((after.squared_distance <= squared_distance) & (squared_distance <= farthest))
  }

  matches.truncate(kept)
}

// Returns the first count matches, in order.
simd fn best_of(matches: [Match], count: Size, ads: AdTable) -> List<Match> {
  claim result.size <= count and are_in_order(result, ads)
  claim every found in result { matches.has(found) }

  var best = likely_best(matches, count).map(at => matches[at])
  if not is_rising(best, ads) { best.sort_with((a, b) => is_before(a, b, ads)) }
  best.truncate(count)
  best
}

// Returns the positions of the nearest count matches, and of any that may tie with those. They're
// in order apart from ties.
inline fn likely_best(matches: [Match], count: Size) -> List<Int> {
  // Plain numbers sort many times faster. A key is the top of a distance, and then a position.
  var all_distances: u64 = 0
  for found in matches { all_distances |= u64.wrap(found.squared_distance) }
  position_bits = matches.size.bit_width()
  dropped_bits = max(all_distances.bit_width() + position_bits - 63, 0)
  var keys = List.filled_by(matches.size, i => {
    ((matches[i].squared_distance >> dropped_bits) <<% position_bits) | i
  })

  sort_ints(edit keys)
  var end = min(count, keys.size)
  while 0 < end < keys.size and (keys[end] ^ keys[end - 1]) >> position_bits == 0 { end += 1 }
  keys.truncate(end)
  for edit key in keys { key &= (1 << position_bits) - 1 }
  keys
}

inline fn is_rising(matches: [Match], ads: AdTable) -> Bool {
  claim if result { are_in_order(matches, ads) }

  for i in 1..matches.size {
    if is_before(matches[i], matches[i - 1], ads) { return false }
  }

  true
}

inline fn is_before(a: Match, b: Match, ads: AdTable) -> Bool {
  if a.squared_distance == b.squared_distance {
    ads.id(a.number) < ads.id(b.number)
  } else {
    a.squared_distance < b.squared_distance
  }
}

pub inline fn Shortlist.into_hits(take self) -> List<Hit> {
  claim result.size <= @count and is_in_order(result)
  claim every hit in result {
    hit.squared_distance == @origin.squared_distance(hit.at) and @after.is_before(hit.rank())
  }

  best = if @is_sorted { take @matches } else { best_of(@matches, @count, @ads) }
  best.map(found => {
    Hit {
      id: @ads.id(found.number),
      at: @ads.at(found.number),
      squared_distance: found.squared_distance,
    }
  })
}
