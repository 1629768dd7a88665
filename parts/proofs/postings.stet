// What the entries are at each stage of the sort.

part of postings

// The ads of one chunk, whose numbers start at base, and the words of one group.
spec data Tile { contents: Contents, base: Int, first_rank: Int, end_rank: Int }

spec fn tile_at(contents: Contents, group_bounds: [Int], chunk: Int, group: Int) -> Tile {
  (first_rank, end_rank) = (group_bounds.get(group) else 0, group_bounds.get(group + 1) else 0)
  Tile { contents, base: chunk * ads_per_chunk, first_rank, end_rank }
}

spec fn is_by_ad(run: [Posting]) -> Bool {
  every j in 0..run.size {
    every i in 0..j {
      run[i].ad < run[j].ad or run[i].ad == run[j].ad and run[i].word != run[j].word
    }
  }
}

// Whether a run has each of the tile's entries once, in order of ad.
spec fn Tile.has_run(self, run: [Posting]) -> Bool {
  opaque
  is_by_ad(run)
    and (every posting in run {
      posting.ad < ads_per_chunk
        and @first_rank + posting.word < @end_rank
        and @contents.has(@base + posting.ad, @first_rank + posting.word)
    })
    and every number in @base..@base + ads_per_chunk {
      every rank in @first_rank..@end_rank {
        if @contents.has(number, rank) {
          any posting in run {
            @base + posting.ad == number and @first_rank + posting.word == rank
          }
        }
      }
    }
}

spec fn Shard.is_in_order(self) -> Bool {
  every j, bound in @bounds {
    bound <= @postings.size and every i in 0..j { @bounds[i] <= bound }
  }
}

spec fn Shard.entries(self, group: Int) -> [Posting] {
  (start, end) = (@bounds.get(group) else 0, @bounds.get(group + 1) else 0)
  if start <= end <= @postings.size { @postings[start..end] } else { [] }
}

spec fn Shard.holds(self, contents: Contents, group_bounds: [Int], chunk: Int, tier: Int) -> Bool {
  first = tier * groups_per_tier
  @bounds.size == min(groups_per_tier + 1, group_bounds.size - first)
    and @is_in_order()
    and every i in 0..@bounds.size - 1 {
      tile_at(contents, group_bounds, chunk, first + i).has_run(@entries(i))
    }
}

// This is -1 if there's no such place.
spec fn Ranking.rank_at(self, place: Place) -> Int {
  if place.group + 1 >= @group_bounds.size { return -1 }
  rank = @group_bounds[place.group] + place.word
  if rank < @group_bounds[place.group + 1] { rank } else { -1 }
}

spec fn Ranking.has_places(self, places: [Place]) -> Bool {
  places.size == @words.size
    and every rank, word in @words { word < places.size and @rank_at(places[word]) == rank }
}

spec fn lies_at<T: Exact>(items: [T], at: Int, part: [T]) -> Bool {
  every k, item in part { 0 <= at + k < items.size and identical(items[at + k], item) }
}

// A group's postings among the first count entries of a chunk.
spec fn picked(found: [Place], ads: [u16], group: Int, count: Int) -> List<Posting> {
  if count <= 0 or count > min(found.size, ads.size) { return [] }
  (earlier, place) = (picked(found, ads, group, count - 1), found[count - 1])
  if place.group == group {
    earlier + [Posting { ad: ads[count - 1], word: place.word }]
  } else {
    earlier
  }
}

proof fn picked_grows(found: [Place], ads: [u16], group: Int, count: Int, more: Int) {
  require count <= more <= found.size == ads.size

  claim picked(found, ads, group, count).size <= picked(found, ads, group, more).size
}

proof fn picked_are_found(found: [Place], ads: [u16], group: Int, count: Int) {
  require 0 <= count <= found.size == ads.size
  require every j in 0..found.size {
    every i in 0..j { ads[i] < ads[j] or ads[i] == ads[j] and found[i] != found[j] }
  }

  spec run = picked(found, ads, group, count)
  claim every posting in run {
    any i in 0..count {
      found[i].group == group and found[i].word == posting.word and ads[i] == posting.ad
    }
  }

  claim every i in 0..count {
    if found[i].group == group {
      any posting in run { found[i].word == posting.word and ads[i] == posting.ad }
    }
  }

  claim is_by_ad(run)

  if count > 0 { picked_are_found(found, ads, group, count - 1) }
}

proof fn picks_the_run(
  contents: Contents,
  ranking: Ranking,
  places: [Place],
  chunk: Int,
  wanted: [List<u32>],
  used: [u32],
  ads: [u16],
  found: [Place],
  group: Int,
) {
  spec base = chunk * ads_per_chunk

  require contents.words == ranking.words,
    ranking.has_places(places),
    0 <= group < ranking.group_bounds.size - 1
  require 0 <= base <= contents.ads.size,
    wanted.size == min(ads_per_chunk, contents.ads.size - base)
  require wanted == contents.ads[base..][..wanted.size], are_gathered(used, ads, wanted)
  require found.size == used.size,
    every i, word in used { word < places.size and found[i] == places[word] }

  claim tile_at(contents, ranking.group_bounds, chunk, group)
    .has_run(picked(found, ads, group, found.size))

  prove every word in 0..places.size { ranking.words.get(ranking.rank_at(places[word])) == word }
  picked_are_found(found, ads, group, found.size)
  prove every number in base..base + ads_per_chunk {
    every rank in ranking.group_bounds[group]..ranking.group_bounds[group + 1] {
      if contents.has(number, rank) {
        any i in 0..used.size {
          base + ads[i] == number and ranking.rank_at(found[i]) == rank and found[i].group == group
        }
      }
    }
  }
}

// Signing

spec fn are_masks_from(masks: [u64], first_rank: Int, end_rank: Int) -> Bool {
  masks.size == end_rank - first_rank
    and every word, mask in masks { is_mask_of(mask, first_rank + word) }
}

spec fn are_masks(masks: [List<u64>], group_bounds: [Int], first: Int) -> Bool {
  0 <= first
    and masks.size <= groups_per_tier
    and first + masks.size < group_bounds.size
    and every i, group_masks in masks {
      are_masks_from(group_masks, group_bounds[first + i], group_bounds[first + i + 1])
    }
}

// Whether the signatures of the ads from base on have their words that rank before some end.
spec fn are_signed(contents: Contents, ads: [u64], base: Int, end: Int) -> Bool {
  every ad, signature in ads { contents.is_signature(signature, base + ad, end) }
}

// Whether each ad's signature has its words from the tiers before some tier.
pub spec fn Postings.has_signed_before(self, so_far: [u64], tier: Int) -> Bool {
  so_far.size == @contents.ads.size
    and @group_bounds.get(tier * groups_per_tier) is some(end)
    and every number, signature in so_far { @contents.is_signature(signature, number, end) }
}

spec fn Tile.signs_entry(self, posting: Posting, signature: u64) -> Bool {
  @contents.is_signature(signature, @base + posting.ad, @first_rank + posting.word)
}

// Whether the signatures from some index on are those of a run's entries.
spec fn Tile.signs(self, run: [Posting], signatures: [u64], at: Int) -> Bool {
  every i, posting in run {
    0 <= at + i < signatures.size and @signs_entry(posting, signatures[at + i])
  }
}

// Whether a chunk's signatures, which begin with those of first_group, have those of a group.
spec fn Postings.signs_run(
  self,
  signatures: [u64],
  chunk: Int,
  first_group: Int,
  group: Int,
) -> Bool {
  at = group % groups_per_tier
  @chunks.get(chunk) is some(shards)
    and shards.get(group / groups_per_tier) is some(shard)
    and shard.bounds.get(at) is some(start)
    and shard.bounds.get(first_group % groups_per_tier) is some(skipped)
    and tile_at(@contents, @group_bounds, chunk, group)
      .signs(shard.entries(at), signatures, start - skipped)
}

pub spec fn Postings.has_signatures(self, signed: Signed, group: Int) -> Bool {
  signed.first_group <= group < signed.end_group
    and signed.chunks.size == @chunks.size
    and every chunk, signatures in signed.chunks {
      @signs_run(signatures, chunk, signed.first_group, group)
    }
}

spec fn Tile.can_sign(self, run: [Posting], masks: [u64], ads: [u64]) -> Bool {
  @has_run(run)
    and ads.size <= ads_per_chunk
    and are_masks_from(masks, @first_rank, @end_rank)
    and are_signed(@contents, ads, @base, @first_rank)
}

// Whether an ad's signature has its words from earlier groups, and from the run's first entries.
spec fn Tile.has_words_before(self, run: [Posting], count: Int, ad: Int, signature: u64) -> Bool {
  @contents.is_signature(signature, @base + ad, @first_rank)
    and every k in 0..min(count, run.size) {
      run[k].ad != ad or has_bits_of(signature, @first_rank + run[k].word)
    }
}

spec fn Tile.has_added(self, run: [Posting], count: Int, ads: [u64]) -> Bool {
  every ad, signature in ads { @has_words_before(run, count, ad, signature) }
}

proof fn one_more_word(
  tile: Tile,
  run: [Posting],
  i: Int,
  masks: [u64],
  before: [u64],
  after: [u64],
) {
  require 0 <= i < run.size,
    tile.has_run(run),
    are_masks_from(masks, tile.first_rank, tile.end_rank)
  require run[i].ad < before.size, run[i].word < masks.size, tile.has_added(run, i, before)
  require after == before.with_item_at(run[i].ad, before[run[i].ad] | masks[run[i].word])

  claim tile.has_added(run, i + 1, after)

  adding_a_word(before[run[i].ad], masks[run[i].word], tile.first_rank + run[i].word)
}

// Sorting by word

spec fn never_fall(starts: [Int]) -> Bool {
  every j in 0..starts.size {
    every i in 0..j { starts[i] <= starts[j] }
  }
}

// Whether no word's entries have run into the next word's.
spec fn have_room(starts: [Int], next: [Int]) -> Bool {
  starts.size == next.size + 1 and every word, end in next { end <= starts[word + 1] }
}

// A word's numbers in the earlier chunks, and in the part of a run that's done.
spec fn Tile.list_so_far(self, done: [Posting], word: Int) -> List<Int> {
  last = done.last() else return @contents.list_below(@first_rank + word, @base)
  @list_so_far(done[..done.size - 1], word) + if last.word == word { [@base + last.ad] } else { [] }
}

spec fn are_placed(
  tile: Tile,
  done: [Posting],
  starts: [Int],
  next: [Int],
  numbers: [Int],
) -> Bool {
  starts.size == next.size + 1
    and (every word, end in next { end == starts[word] + tile.list_so_far(done, word).size })
    and if have_room(starts, next) {
      every word in 0..next.size { lies_at(numbers, starts[word], tile.list_so_far(done, word)) }
    }
}

spec fn are_placed_signed(
  contents: Contents,
  first_rank: Int,
  starts: [Int],
  next: [Int],
  numbers: [Int],
  signatures: [u64],
) -> Bool {
  if have_room(starts, next) {
    every word, end in next {
      every at in starts[word]..end {
        0 <= at < min(numbers.size, signatures.size)
          and contents.is_signature(signatures[at], numbers[at], first_rank + word)
      }
    }
  }
}

proof fn list_follows_run(tile: Tile, done: [Posting], word: Int) {
  require is_by_ad(done)

  spec list = tile.list_so_far(done, word)
  spec earlier = tile.contents.list_below(tile.first_rank + word, tile.base)
  claim every number in list {
    earlier.has(number)
      or any posting in done { posting.word == word and tile.base + posting.ad == number }
  }

  claim every number in earlier { list.has(number) }
  claim every posting in done { posting.word != word or list.has(tile.base + posting.ad) }
  claim is_rising(list)

  if done.size > 0 { list_follows_run(tile, done[..done.size - 1], word) }
}

proof fn run_extends_list(tile: Tile, run: [Posting], word: Int) {
  require tile.has_run(run), 0 <= word < tile.end_rank - tile.first_rank

  spec whole = tile.contents.list_below(tile.first_rank + word, tile.base + ads_per_chunk)
  claim tile.list_so_far(run, word) == whole

  list_follows_run(tile, run, word)
  prove every number in tile.list_so_far(run, word) {
    number < tile.base + ads_per_chunk and tile.contents.has(number, tile.first_rank + word)
  }

  prove every number in whole { tile.list_so_far(run, word).has(number) }
}

proof fn chunk_is_placed(tile: Tile, run: [Posting], starts: [Int], next: [Int], numbers: [Int]) {
  require tile.has_run(run),
    next.size == tile.end_rank - tile.first_rank,
    are_placed(tile, run, starts, next, numbers)

  spec later = Tile { ..tile, base: tile.base + ads_per_chunk }
  claim are_placed(later, [], starts, next, numbers)

  prove every word in 0..next.size {
    tile.list_so_far(run, word) == later.list_so_far([], word)
  } by {
    run_extends_list(tile, run, word)
  }
}

proof fn list_ends(contents: Contents, rank: Int, end: Int) {
  require end >= contents.ads.size

  claim contents.list_below(rank, end) == contents.list(rank)
}
