// Turns each ad's words into each word's ads, on all cores.
//
// Words are ranked from the commonest, and cut into groups with similar numbers of entries. Each
// chunk of ads first sorts its entries by group, and each group then sorts its own by word, so both
// steps write to no more memory than a core's cache holds. Groups are stored in tiers, which can be
// freed one by one.

import parallel
import sorted/numbers { sort_u64s }
import ./signatures { mask_of }
import ./word_log { AdWords }

const ads_per_chunk = 1 << 14
const groups_per_tier = 32
const max_words_per_group = 1 << 16

// words and counts are by rank. A group's ranks go from its bound to the next.
pub data Ranking { words: List<u32>, counts: List<u32>, group_bounds: List<Size> }

// uses has the number of ads for each word. A group gets about group_size entries.
pub fn Ranking.new(uses: [u32], group_size: Size) -> Ranking {
  var sorted = List.filled_by(uses.size, word => (u64(~uses[word]) << 32) | u64(word))
  sort_u64s(edit sorted)
  counts = sorted.map(pair => ~u32(pair >> 32))
  var group_bounds: List<Size> = [0], entry_count = 0
  for rank, count in counts {
    entry_count += count
    word_count = rank + 1 - group_bounds[group_bounds.size - 1]
    if entry_count >= group_size or word_count == max_words_per_group or rank + 1 == counts.size {
      group_bounds.push(rank + 1)
      entry_count = 0
    }
  }

  Ranking { words: sorted.map(pair => u32.wrap(pair)), counts, group_bounds }
}

pub fn Ranking.group_count(self) -> Size { @group_bounds.size - 1 }

pub fn Ranking.tier_count(self) -> Size { @group_count().ceil_div(groups_per_tier) }

// The first of a tier's groups, and the one after its last.
pub fn Ranking.groups_of(self, tier: Size) -> (Size, Size) {
  (tier * groups_per_tier, min((tier + 1) * groups_per_tier, @group_count()))
}

// Where a word is in the ranking: its group, and how far into that.
data Place { group: u16, word: u16 }

// An ad of some chunk has a word of some group.
data Posting { ad: u16, word: u16 }

// One chunk's entries for one tier, by group and then by ad.
type Shard { bounds: List<Size> = [], postings: List<Posting> = [] }

// Each chunk has a shard for each tier.
pub type Postings { chunks: List<List<Shard>> }

// order has the position in words of each ad, by its number.
pub fn Postings.new(take words: AdWords, order: [u32], ranking: Ranking) -> Postings {
  var places = List.filled(ranking.words.size, Place { group: 0, word: 0 })
  for group in 0..ranking.group_count() {
    for i, word in ranking.words[ranking.group_bounds[group]..ranking.group_bounds[group + 1]] {
      places[word] = Place { group: u16(group), word: u16(i) }
    }
  }

  chunks = order.chunks(ads_per_chunk).list()
  Postings { chunks: parallel.map(chunks, chunk => shards_of(words, chunk, places, ranking)) }
}

fn shards_of(words: AdWords, chunk: [u32], places: [Place], ranking: Ranking) -> List<Shard> {
  (used, ads) = words.gather(chunk)
  var starts = List.filled(ranking.group_count() + 1, Size(0))
  found = List.filled_by(used.size, i => {
    if i + 32 < used.size { places.prefetch(used[i + 32]) }
    places[used[i]]
  })

  for place in found { starts[Int(place.group) + 1] += 1 }
  for group in 1..starts.size { starts[group] += starts[group - 1] }

  var postings = List.filled(found.size, Posting { ad: 0, word: 0 }), next = copy starts
  for i, place in found {
    postings[next[place.group]] = Posting { ad: ads[i], word: place.word }
    next[place.group] += 1
  }

  List.filled_by(ranking.tier_count(), tier => {
    (first, end) = ranking.groups_of(tier)
    Shard {
      bounds: starts[first..end + 1].map(start => Size(start - starts[first])),
      postings: copy postings[starts[first]..starts[end]],
    }
  })
}

// Visits the rank and the rising ad numbers of each of a group's words.
pub inline fn Postings.each_list(self, ranking: Ranking, group: Size, visit: fn(Size, [u32])) {
  first = ranking.group_bounds[group]
  counts = ranking.counts[first..ranking.group_bounds[group + 1]]
  numbers = @sorted_by_word(group, counts)
  var start: Size = 0
  for i, count in counts {
    visit(first + i, numbers[start..start + count])
    start += count
  }
}

fn Postings.sorted_by_word(self, group: Size, counts: [u32]) -> List<u32> {
  var next = List<Size>(), total: Size = 0
  for count in counts {
    next.push(total)
    total += count
  }

  var numbers = List.filled(total, u32(0))
  runs = @chunks.map(shards => {
    shard = shards[group / groups_per_tier]
    at = group % groups_per_tier
    shard.postings[shard.bounds[at]..shard.bounds[at + 1]]
  })

  for chunk, run in runs {
    if runs.get(chunk + 1) is some(later) {
      for at in 0..min(later.size, 512) by 16 { later.prefetch(at) }
    }

    base = u32(chunk * ads_per_chunk)
    for posting in run {
      numbers[next[posting.word]] = base + posting.ad
      next[posting.word] += 1
    }
  }

  numbers
}

// Sets the bits of a tier's words in the signature of each ad that has them.
pub fn Postings.sign(self, ranking: Ranking, tier: Size, edit signed: [u64]) {
  (first, end) = ranking.groups_of(tier)
  bounds = ranking.group_bounds[first..end + 1]
  masks = List.filled_by(bounds[end - first] - bounds[0], i => mask_of(u32(bounds[0] + i)))
  signed.parallel_chunks(ads_per_chunk, (start, edit chunk) => {
    shard = @chunks[start / ads_per_chunk][tier]
    for at in 0..chunk.size by 8 { chunk.prefetch(at) }
    for group in 0..end - first {
      group_masks = masks[bounds[group] - bounds[0]..]
      for posting in shard.postings[shard.bounds[group]..shard.bounds[group + 1]] {
        chunk[posting.ad] |= group_masks[posting.word]
      }
    }
  })
}

pub fn Postings.free(edit self, tier: Size) {
  for edit shards in @chunks { shards[tier] = Shard {} }
}
