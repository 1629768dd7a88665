// Collects the matches that a search finds, and keeps the best of them in order.

part proofs/shortlist

import sorted/numbers { sort_ints }
import ./ad_log { Ad, have_different_ids }
import ./ad_table { AdTable }
import ./grid { Point }
import ./origin { Origin }
import ./rank { Rank, after_all, rank_at }

// An ad that a search found.
pub data Hit { id: Int, at: Point, squared_distance: Int }

internal fn Hit.rank(self) -> Rank { Rank { squared_distance: @squared_distance, id: @id } }

pub spec fn hit_of(ad: Ad, origin: Origin) -> Hit {
  Hit { id: ad.id, at: ad.at, squared_distance: origin.squared_distance(ad.at) }
}

// Whether hits go by distance and then id, with none twice.
pub spec fn is_in_order(hits: [Hit]) -> Bool {
  every later in 0..hits.size {
    every earlier in 0..later {
      (hits[earlier].squared_distance, hits[earlier].id)
        < (hits[later].squared_distance, hits[later].id)
    }
  }
}

// Whether a hit is among some, or else comes after count of them.
pub spec fn is_accounted_for(hit: Hit, hits: [Hit], count: Int) -> Bool {
  hits.has(hit) or hits.size == count and every shown in hits { shown.rank().is_before(hit.rank()) }
}

// Most matches don't make the page, so they're kept without their ids.
data Match { squared_distance: Distance, number: u32 }

type Distance = Int where it >= 0

// Keeps the first count matches that rank after `after`. No match that ranks after last is needed.
pub type Shortlist {
  pub readonly ads: read AdTable,
  pub readonly origin: Origin,
  pub readonly after: Rank,
  pub readonly count: Size,
  pub readonly last: Rank = after_all,
  matches: List<Match> = [],
  is_sorted: Bool = true,
  pub readonly offered: ProofOnly<List<u32>> = proof_only([]),
}
  claim @count >= 1 and have_different_ids(@ads.all) and are_different(@matches, @ads.all)
  claim every found in @matches {
    found.is_right(@ads.all, @origin, @after) and @offered.has(found.number)
  }
  claim if @is_sorted { @matches.size <= @count and are_in_order(@matches, @ads.all) }
  claim if @matches.size < @count {
    @last == after_all
  } else {
    @is_sorted and @last == @matches[@count - 1].rank(@ads.all)
  }

  // An ad is only dropped if it's on an earlier page or a later one.
  claim every number in @offered {
    rank = rank_at(@ads.all, @origin, number)
    not @after.is_before(rank)
      or @last.is_before(rank)
      or any found in @matches { found.number == number }
  }

pub fn Shortlist.new(ads: AdTable, origin: Origin, after: Rank, count: Size) -> Shortlist {
  require count >= 1
  proved require have_different_ids(ads.all)

  Shortlist { ads, origin, after, count }
}

// No ad may be offered twice.
pub inline fn Shortlist.offer(edit self, numbers: [u32]) {
  proved require numbers.all_distinct(number => number)
    and every number in numbers { not @offered.has(number) }

  claim @offered == old @offered + numbers and not (old @last).is_before(@last)
  claim identical(@ads, old @ads)
    and (@origin, @after, @count) == (old @origin, old @after, old @count)

  size = @matches.size
  measure(numbers, @ads, @origin, @after, @last.squared_distance, edit @matches)
  @offered = proof_only(@offered + numbers)
  prove are_different(@matches, @ads.all)
  if @matches.size == size { return }
  @is_sorted = false
  if @matches.size < @count { return }
  spec all = @matches
  @matches = best_of(@matches, @count, @ads)
  @is_sorted = true
  worst = @matches[@count - 1]
  @last = Rank { squared_distance: worst.squared_distance, id: @ads.id(worst.number) }
  proof if size == @count { last_never_rises(old @matches, @matches, @ads.all) }
}

// Appends the ads that rank after `after`, and are no farther than a limit.
inline fn measure(
  numbers: [u32],
  ads: AdTable,
  origin: Origin,
  after: Rank,
  farthest: Int,
  edit matches: List<Match>,
) {
  proved require numbers.all_distinct(number => number)

  claim matches.size >= old matches.size
  claim every i in 0..old matches.size { matches[i] == (old matches)[i] }
  claim are_measured(
    matches,
    old matches.size,
    matches.size,
    numbers,
    ads.all,
    origin,
    after,
    farthest,
  )

  start = matches.size
  var kept = start
  matches.grow_by(numbers.size, Match { squared_distance: 0, number: 0 })
  edit room = matches[..]
  for number in numbers {
    squared_distance = origin.squared_distance(ads.at(number))
    if squared_distance == after.squared_distance and ads.id(number) <= after.id { continue }
    room[kept] = Match { squared_distance, number }
    kept += Int((after.squared_distance <= squared_distance) & (squared_distance <= farthest))
  }

  matches.truncate(kept)
}

// Returns the first count matches, in order.
simd fn best_of(matches: [Match], count: Size, ads: AdTable) -> List<Match> {
  proved require count >= 1 and have_different_ids(ads.all) and are_different(matches, ads.all)

  claim result.size == min(count, matches.size)
    and are_in_order(result, ads.all)
    and are_different(result, ads.all)
  claim every found in result { matches.has(found) }
  claim every found in matches {
    result.has(found)
      or result.size == count and result[count - 1].rank(ads.all).is_before(found.rank(ads.all))
  }

  positions = likely_best(matches, count)
  var best = positions.map(at => matches[at])
  spec likely = best
  prove are_different(likely, ads.all)
  prove every found in matches {
    likely.has(found)
      or likely.size >= count
        and every near in likely { near.squared_distance < found.squared_distance }
  }

  if not is_best_first(best, ads) {
    best.sort_with((a, b) => is_before(a, b, ads))
    proof permutation_has_same_items(best, likely)
    proof permutation_distinct(best, likely, found => found.number)
  }

  prove are_different(best, ads.all) and are_in_order(best, ads.all)
  best.truncate(count)
  best
}

// Returns the positions of the nearest count matches, and of any that may tie with those. They're
// in order apart from ties.
inline fn likely_best(matches: [Match], count: Size) -> List<Int> {
  claim min(count, matches.size) <= result.size <= matches.size and result.all_distinct(at => at)
  claim every at in result { 0 <= at < matches.size }
  claim every at, found in matches {
    result.has(at)
      or result.size >= count
        and every near in result { matches[near].squared_distance < found.squared_distance }
  }

  // Plain numbers sort many times faster. A key is the top of a distance, and then a position.
  var all_distances: u64 = 0
  for found in matches { all_distances |= u64(found.squared_distance) }

  position_bits = matches.size.bit_width()
  dropped_bits = max(all_distances.bit_width() + position_bits - 63, 0)
  var keys = List.filled_by(matches.size, i => {
    ((matches[i].squared_distance >> dropped_bits) <<% position_bits) | i
  })

  spec unsorted = keys
  prove every i, key in keys {
    is_key(key, position_bits, matches[i].squared_distance >> dropped_bits, i)
  } by {
    top_fits(matches[i].squared_distance, all_distances, dropped_bits, position_bits)
    key_reads_back(matches[i].squared_distance >> dropped_bits, i, position_bits)
  }

  sort_ints(edit keys)
  spec sorted = keys
  proof keys_are_sorted(matches, unsorted, sorted, dropped_bits, position_bits)
  var end = min(count, keys.size)
  while 0 < end < keys.size and keys[end] >> position_bits == keys[end - 1] >> position_bits {
    end += 1
  }

  keys.truncate(end)
  for i, edit key in keys {
    invariant every k in 0..end {
      keys[k] == if k < i { position_in(sorted[k], position_bits) } else { sorted[k] }
    }

    key &= (1 << position_bits) - 1
  }

  prove every near in 0..end {
    every far in end..sorted.size {
      matches[position_in(sorted[near], position_bits)].squared_distance
        < matches[position_in(sorted[far], position_bits)].squared_distance
    }
  } by {
    prove sorted[near] >> position_bits
      <= sorted[end - 1] >> position_bits
      < sorted[end] >> position_bits
      <= sorted[far] >> position_bits
    shift_keeps_order(
      matches[position_in(sorted[far], position_bits)].squared_distance,
      matches[position_in(sorted[near], position_bits)].squared_distance,
      dropped_bits,
    )
  }

  keys
}

inline fn is_best_first(matches: [Match], ads: AdTable) -> Bool {
  proved require have_different_ids(ads.all) and are_different(matches, ads.all)

  claim if result { are_in_order(matches, ads.all) }

  for i in 1..matches.size {
    if is_before(matches[i], matches[i - 1], ads) { return false }
  }

  true
}

inline fn is_before(a: Match, b: Match, ads: AdTable) -> Bool {
  if a.squared_distance == b.squared_distance {
    ads.id(a.number) < ads.id(b.number)
  } else {
    a.squared_distance < b.squared_distance
  }
}

pub inline fn Shortlist.into_hits(take self) -> List<Hit> {
  claim result.size <= @count and is_in_order(result)
  claim every hit in result {
    @after.is_before(hit.rank()) and any number in @offered {
      number < @ads.size and hit == hit_of(@ads.all[number], @origin)
    }
  }

  // Every ad that was offered is accounted for, and so is every ad that's not before last.
  claim every number, ad in @ads.all {
    hit = hit_of(ad, @origin)
    if @after.is_before(hit.rank())
        and (@offered.has(u32(number)) or not hit.rank().is_before(@last)) {
      is_accounted_for(hit, result, @count)
    }
  }

  spec ads = @ads.all
  spec origin = @origin
  spec whole = self
  best = if @is_sorted { take @matches } else { best_of(@matches, @count, @ads) }
  hits = best.map(found => {
    Hit {
      id: @ads.id(found.number),
      at: @ads.at(found.number),
      squared_distance: found.squared_distance,
    }
  })

  prove every found in whole.matches { best.has(found) }
  prove every i, found in best {
    hits[i] == hit_of(ads[found.number], origin) and hits[i].rank() == found.rank(ads)
  }

  hits
}
