// What a shortlist's matches stand for, and why sorting their keys finds the nearest.

part of shortlist

spec fn Match.rank(self, ads: [Ad]) -> Rank {
  Rank { squared_distance: @squared_distance, id: ads.get(@number)?.id else 0 }
}

spec fn Match.is_right(self, ads: [Ad], origin: Origin, after: Rank) -> Bool {
  @number < ads.size and @rank(ads) == rank_at(ads, origin, @number) and after.is_before(@rank(ads))
}

spec fn are_different(matches: [Match], ads: [Ad]) -> Bool {
  matches.all_distinct(found => found.number) and every found in matches { found.number < ads.size }
}

spec fn are_in_order(matches: [Match], ads: [Ad]) -> Bool {
  every later in 0..matches.size {
    every earlier in 0..later {
      matches[earlier].rank(ads).is_before(matches[later].rank(ads))
    }
  }
}

// Whether the matches from start to end are of some numbers, and have all that are near enough.
spec fn are_measured(
  matches: [Match],
  start: Int,
  end: Int,
  numbers: [u32],
  ads: [Ad],
  origin: Origin,
  after: Rank,
  farthest: Int,
) -> Bool {
  0 <= start <= end <= matches.size
    and (every j in start..end {
      matches[j].is_right(ads, origin, after)
        and numbers.has(matches[j].number)
        and every i in start..j { matches[i].number != matches[j].number }
    })
    and every number in numbers {
      rank = rank_at(ads, origin, number)
      if after.is_before(rank) and rank.squared_distance <= farthest {
        any i in start..end { matches[i].number == number }
      }
    }
}

// If the new last were later, all the earlier best would be before it, where there's one place too
// few.
proof fn last_never_rises(earlier: [Match], best: [Match], ads: [Ad]) {
  spec last = best.size - 1

  require earlier.size == best.size,
    last >= 0,
    are_in_order(earlier, ads),
    are_different(earlier, ads)
  require every found in earlier {
    best.has(found) or best[last].rank(ads).is_before(found.rank(ads))
  }

  claim not earlier[last].rank(ads).is_before(best[last].rank(ads))

  if earlier[last].rank(ads).is_before(best[last].rank(ads)) {
    pigeonhole(earlier, found => found, best[..last])
  }
}

type Shift = Int where 0 <= it < 64

spec fn position_in(key: Int, bits: Shift) -> Int { key & ((1 << bits) - 1) }

spec fn is_key(key: Int, bits: Shift, top: Int, position: Int) -> Bool {
  key >= 0 and key >> bits == top and position_in(key, bits) == position
}

proof fn top_fits(distance: Distance, all: u64, dropped: Shift, bits: Shift) {
  require u64(distance) & all == u64(distance), dropped >= all.bit_width() + bits - 63

  claim (distance >> dropped) >> (63 - bits) == 0

  prove u64(distance) <= all by bits
}

proof fn key_reads_back(top: Distance, position: Size, bits: Shift) {
  claim if top >> (63 - bits) == 0 and position >> bits == 0 {
    is_key((top <<% bits) | position, bits, top, position)
  } by bits
}

proof fn shift_keeps_order(a: Distance, b: Distance, bits: Shift) {
  claim if a <= b { a >> bits <= b >> bits } by bits
}

proof fn keys_are_sorted(
  matches: [Match],
  unsorted: [Distance],
  sorted: [Distance],
  dropped: Shift,
  bits: Shift,
) {
  require unsorted.size == matches.size,
    is_permutation(sorted, unsorted),
    every i in 1..sorted.size { sorted[i - 1] <= sorted[i] }
  require every i, key in unsorted { is_key(key, bits, matches[i].squared_distance >> dropped, i) }

  claim sorted.all_distinct(key => position_in(key, bits))
  claim every key in sorted {
    0 <= position_in(key, bits) < matches.size
      and key >> bits == matches[position_in(key, bits)].squared_distance >> dropped
  }

  claim every at in 0..matches.size {
    any key in sorted { position_in(key, bits) == at }
  }

  claim every j in 0..sorted.size {
    every i in 0..j { sorted[i] >> bits <= sorted[j] >> bits }
  }

  prove every j in 0..sorted.size {
    every i in 0..j { sorted[i] <= sorted[j] }
  }
}
