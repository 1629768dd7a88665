// What the entries are at each stage of the sort.

part of postings

// The ads of one chunk, whose numbers start at base, and the words of one group.
spec data Tile { contents: Contents, base: Int, first_rank: Int, end_rank: Int }

spec fn tile_at(contents: Contents, group_bounds: [Int], chunk: Int, group: Int) -> Tile {
  (first_rank, end_rank) = (group_bounds.get(group) else 0, group_bounds.get(group + 1) else 0)
  Tile { contents, base: chunk * ads_per_chunk, first_rank, end_rank }
}

spec fn is_by_ad(run: [Posting]) -> Bool {
  every j in 0..run.size {
    every i in 0..j {
      run[i].ad < run[j].ad or run[i].ad == run[j].ad and run[i].word != run[j].word
    }
  }
}

// Whether a run has each of the tile's entries once, in order of ad.
spec fn Tile.has_run(self, run: [Posting]) -> Bool {
  opaque
  is_by_ad(run)
    and (every posting in run {
      posting.ad < ads_per_chunk
        and @first_rank + posting.word < @end_rank
        and @contents.has(@base + posting.ad, @first_rank + posting.word)
    })
    and every number in @base..@base + ads_per_chunk {
      every rank in @first_rank..@end_rank {
        if @contents.has(number, rank) {
          any posting in run {
            @base + posting.ad == number and @first_rank + posting.word == rank
          }
        }
      }
    }
}

spec fn Shard.is_in_order(self) -> Bool {
  every j, bound in @bounds {
    bound <= @postings.size and every i in 0..j { @bounds[i] <= bound }
  }
}

spec fn Shard.entries(self, group: Int) -> [Posting] {
  (start, end) = (@bounds.get(group) else 0, @bounds.get(group + 1) else 0)
  if start <= end <= @postings.size { @postings[start..end] } else { [] }
}

spec fn Shard.holds(self, contents: Contents, group_bounds: [Int], chunk: Int, tier: Int) -> Bool {
  first = tier * groups_per_tier
  @bounds.size == min(groups_per_tier + 1, group_bounds.size - first)
    and @is_in_order()
    and every i in 0..@bounds.size - 1 {
      tile_at(contents, group_bounds, chunk, first + i).has_run(@entries(i))
    }
}

// This is -1 if there's no such place.
spec fn Ranking.rank_at(self, place: Place) -> Int {
  if place.group + 1 >= @group_bounds.size { return -1 }
  rank = @group_bounds[place.group] + place.word
  if rank < @group_bounds[place.group + 1] { rank } else { -1 }
}

spec fn Ranking.has_places(self, places: [Place]) -> Bool {
  places.size == @words.size
    and every rank, word in @words { word < places.size and @rank_at(places[word]) == rank }
}

spec fn lies_at<T: Exact>(items: [T], at: Int, part: [T]) -> Bool {
  every k, item in part { 0 <= at + k < items.size and identical(items[at + k], item) }
}

// A group's postings among the first count entries of a chunk.
spec fn picked(found: [Place], ads: [u16], group: Int, count: Int) -> List<Posting> {
  if count <= 0 or count > min(found.size, ads.size) { return [] }
  (earlier, place) = (picked(found, ads, group, count - 1), found[count - 1])
  if place.group == group {
    earlier + [Posting { ad: ads[count - 1], word: place.word }]
  } else {
    earlier
  }
}

proof fn picked_grows(found: [Place], ads: [u16], group: Int, count: Int, more: Int) {
  require count <= more <= found.size == ads.size

  claim picked(found, ads, group, count).size <= picked(found, ads, group, more).size
}

proof fn picked_are_found(found: [Place], ads: [u16], group: Int, count: Int) {
  require 0 <= count <= found.size == ads.size
  require every j in 0..found.size {
    every i in 0..j { ads[i] < ads[j] or ads[i] == ads[j] and found[i] != found[j] }
  }

  spec run = picked(found, ads, group, count)
  claim every posting in run {
    any i in 0..count {
      found[i].group == group and found[i].word == posting.word and ads[i] == posting.ad
    }
  }

  claim every i in 0..count {
    if found[i].group == group {
      any posting in run { found[i].word == posting.word and ads[i] == posting.ad }
    }
  }

  claim is_by_ad(run)

  if count > 0 { picked_are_found(found, ads, group, count - 1) }
}

proof fn picks_the_run(
  contents: Contents,
  ranking: Ranking,
  places: [Place],
  chunk: Int,
  wanted: [List<u32>],
  used: [u32],
  ads: [u16],
  found: [Place],
  group: Int,
) {
  spec base = chunk * ads_per_chunk

  require contents.words == ranking.words,
    ranking.has_places(places),
    0 <= group < ranking.group_bounds.size - 1
  require 0 <= base <= contents.ads.size,
    wanted.size == min(ads_per_chunk, contents.ads.size - base)
  require wanted == contents.ads[base..][..wanted.size], are_gathered(used, ads, wanted)
  require found.size == used.size,
    every i, word in used { word < places.size and found[i] == places[word] }

  claim tile_at(contents, ranking.group_bounds, chunk, group)
    .has_run(picked(found, ads, group, found.size))

  prove every word in 0..places.size { ranking.words.get(ranking.rank_at(places[word])) == word }
  prove every i, word in used { ranking.words.get(ranking.rank_at(found[i])) == word }
  picked_are_found(found, ads, group, found.size)
  prove every i in 0..used.size { contents.has(base + ads[i], ranking.rank_at(found[i])) }
  prove every number in base..base + ads_per_chunk {
    every rank in ranking.group_bounds[group]..ranking.group_bounds[group + 1] {
      if contents.has(number, rank) {
        any i in 0..used.size {
          base + ads[i] == number and ranking.rank_at(found[i]) == rank and found[i].group == group
        }
      }
    }
  } by {
    prove wanted[number - base].has(ranking.words[rank])
  }
}
