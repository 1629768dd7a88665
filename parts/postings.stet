// Turns each ad's words into each word's ads, on all cores.
//
// Words are ranked from the commonest, and cut into groups with similar numbers of entries. Each
// chunk of ads first sorts its entries by group, and each group then sorts its own by word, so both
// steps write to no more memory than a core's cache holds. Groups are stored in tiers, which can be
// freed one by one.

part proofs/postings

import parallel
import sorted/numbers { sort_u64s }
import ./contents { Contents, is_rising }
import ./signatures { adding_a_word, has_bits_of, is_mask_of, mask_of }
import ./word_log { AdWords, are_gathered }

const ads_per_chunk = 1 << 14
pub const groups_per_tier = 32
const max_words_per_group = 1 << 16

// words and counts are by rank. A group's ranks go from its bound to the next.
pub type Ranking {
  pub readonly words: List<u32>,
  pub readonly counts: List<u32>,
  pub readonly group_bounds: List<Size>,
}
  claim @counts.size == @words.size and @words.all_distinct(word => word)
  claim every word in @words { word < @words.size }
  claim every word in 0..@words.size {
    any known in @words { known == word }
  }
  claim every j in 0..@counts.size {
    every i in 0..j { @counts[i] >= @counts[j] }
  }
  claim @group_bounds.first() == 0
    and @group_bounds.last() == @words.size
    and is_rising(@group_bounds)

// uses has the number of ads for each word. A group gets about group_size entries.
pub fn Ranking.new(uses: [u32], group_size: Size) -> Ranking {
  require uses.size <= u32.max_value()

  claim result.words.size == uses.size

  var sorted = List.filled_by(uses.size, word => (u64(~uses[word]) << 32) | u64(word))
  spec unsorted = sorted
  prove every word, pair in unsorted { u32.wrap(pair) == word }
  sort_u64s(edit sorted)
  proof permutation_distinct(sorted, unsorted, pair => u32.wrap(pair))
  proof permutation_has_same_items(sorted, unsorted)
  prove every j in 0..sorted.size {
    every i in 0..j { sorted[i] <= sorted[j] }
  }

  counts = sorted.map(pair => ~u32(pair >> 32))
  words = sorted.map(pair => u32.wrap(pair))
  prove every word in 0..uses.size {
    any rank in 0..uses.size { sorted[rank] == unsorted[word] and words[rank] == word }
  }

  var group_bounds: List<Size> = [0], entry_count = 0
  for rank, count in counts {
    invariant group_bounds.first() == 0 and is_rising(group_bounds)
    invariant group_bounds.last() is some(last) and (last == rank or last < rank < counts.size)

    entry_count += count
    word_count = rank + 1 - group_bounds[group_bounds.size - 1]
    if entry_count >= group_size or word_count == max_words_per_group or rank + 1 == counts.size {
      group_bounds.push(rank + 1)
      entry_count = 0
    }
  }

  Ranking { words, counts, group_bounds }
}

pub fn Ranking.group_count(self) -> Size { @group_bounds.size - 1 }

pub fn Ranking.tier_count(self) -> Size { @group_count().ceil_div(groups_per_tier) }

// The first of a tier's groups, and the one after its last.
pub fn Ranking.groups_of(self, tier: Size) -> (Size, Size) {
  (tier * groups_per_tier, min((tier + 1) * groups_per_tier, @group_count()))
}

// Where a word is in the ranking: its group, and how far into that.
data Place { group: u16, word: u16 }

// An ad of some chunk has a word of some group.
data Posting { ad: u16, word: u16 }

// One chunk's entries for one tier, by group and then by ad.
type Shard { bounds: List<Size> = [], postings: List<Posting> = [] }

// Each chunk has a shard for each tier, apart from the first few tiers, which have been freed.
pub type Postings {
  chunks: List<List<Shard>>,
  pub readonly contents: ProofOnly<Contents>,
  pub readonly group_bounds: ProofOnly<List<Size>>,
  pub readonly freed_count: ProofOnly<Int> = proof_only(0),
}
  claim @chunks.size == @contents.ads.size.ceil_div(ads_per_chunk)
  claim every chunk, shards in @chunks {
    every tier, shard in shards {
      tier < @freed_count or shard.holds(@contents, @group_bounds, chunk, tier)
    }
  }

// order has the position in words of each ad, by its number.
pub fn Postings.new(take words: AdWords, take order: List<u32>, ranking: Ranking) -> Postings {
  proved require every position in order { position < words.all.size }

  claim result.contents == Contents { ads: words.at(order), words: ranking.words }
  claim result.group_bounds == ranking.group_bounds and result.freed_count == 0

  places = ranking.places()
  spec contents = Contents { ads: words.at(order), words: ranking.words }
  chunks = parallel.filled_by(order.size.ceil_div(ads_per_chunk), chunk => {
    shards_of(words, order, chunk, places, ranking)
  })

  Postings {
    chunks,
    contents: proof_only(contents),
    group_bounds: proof_only(ranking.group_bounds),
  }
}

// Returns each word's place.
fn Ranking.places(self) -> List<Place> {
  claim @has_places(result)

  var places = List.filled(@words.size, Place { group: 0, word: 0 })
  for group in 0..@group_count() {
    invariant places.size == @words.size
    invariant every rank in 0..@group_bounds[group] { @rank_at(places[@words[rank]]) == rank }

    first = @group_bounds[group]
    for i, word in @words[first..@group_bounds[group + 1]] {
      invariant places.size == @words.size
      invariant every rank in 0..first + i { @rank_at(places[@words[rank]]) == rank }

      places[word] = Place { group: u16(group), word: u16(i) }
    }
  }

  places
}

fn shards_of(
  words: AdWords,
  order: [u32],
  chunk: Size,
  places: [Place],
  ranking: Ranking,
) -> List<Shard> {
  proved require ranking.has_places(places)
    and every position in order { position < words.all.size }

  spec contents = Contents { ads: words.at(order), words: ranking.words }
  claim every tier, shard in result { shard.holds(contents, ranking.group_bounds, chunk, tier) }

  positions = order[chunk * ads_per_chunk..].first_items(ads_per_chunk)
  (used, ads) = words.gather(positions)
  found = List.filled_by(used.size, i => {
    if used.get(i + 128) is some(later) { places.prefetch(later) }
    places[used[i]]
  })

  prove every i, word in used { word < places.size and found[i] == places[word] }
  prove words.at(positions) == contents.ads[chunk * ads_per_chunk..][..positions.size]
  all = sorted_by_group(found, ads, ranking.group_count())
  prove every group in 0..ranking.group_count() {
    tile_at(contents, ranking.group_bounds, chunk, group).has_run(all.entries(group))
  } by {
    picks_the_run(contents, ranking, places, chunk, words.at(positions), used, ads, found, group)
  }

  List.filled_by(ranking.tier_count(), tier => {
    (first, end) = ranking.groups_of(tier)
    all.part(first, end)
  })
}

// Returns all of a chunk's entries as one shard.
inline fn sorted_by_group(found: [Place], ads: [u16], group_count: Size) -> Shard {
  require ads.size == found.size

  claim result.bounds.size == group_count + 1 and result.is_in_order()
  claim every group in 0..group_count {
    result.entries(group) == picked(found, ads, group, found.size)
  }

  var starts = List.filled(group_count + 1, Size(0))
  for i, place in found {
    invariant starts.size == group_count + 1 and starts[0] == 0
    invariant every group in 0..group_count {
      starts[group + 1] == picked(found, ads, group, i).size
    }

    starts[Int(place.group) + 1] += 1
  }

  spec sizes = starts
  for group in 1..starts.size {
    invariant starts.size == sizes.size
      and starts[0] == 0
      and every k in group..starts.size { starts[k] == sizes[k] }
    invariant every k in 0..group - 1 { starts[k + 1] == starts[k] + sizes[k + 1] }

    starts[group] += starts[group - 1]
  }

  prove every j in 0..starts.size {
    every k in 0..j { starts[k] <= starts[j] }
  }

  var postings = List.filled(starts[group_count], Posting { ad: 0, word: 0 })
  var next = copy starts[..group_count]
  for i, place in found {
    invariant next.size == group_count and postings.size == starts[group_count]
    invariant every group in 0..group_count {
      next[group] == starts[group] + picked(found, ads, group, i).size
        and lies_at(postings, starts[group], picked(found, ads, group, i))
    }

    prove every group in 0..group_count {
      picked(found, ads, group, i + 1).size <= sizes[group + 1]
    } by {
      picked_grows(found, ads, group, i + 1, found.size)
    }

    postings[next[place.group]] = Posting { ad: ads[i], word: place.word }
    next[place.group] += 1
  }

  Shard { bounds: starts, postings }
}

// Copies the runs of some groups.
fn Shard.part(self, first: Size, end: Size) -> Shard {
  claim if @is_in_order() and first <= end {
    result.bounds.size == end - first + 1
      and result.is_in_order()
      and every group in first..end { result.entries(group - first) == @entries(group) }
  }

  Shard {
    bounds: @bounds[first..end + 1].map(start => Size(start - @bounds[first])),
    postings: copy @postings[@bounds[first]..@bounds[end]],
  }
}

// The signatures of the entries of some groups, for each chunk, in the order of its postings.
pub type Signed { first_group: Size, end_group: Size, chunks: List<List<u64>> }

// Sets the bits of a tier's words in so_far, which has a signature for each ad. Returns what each
// entry's was before that, for the tier's groups from first_wanted up to end_wanted. So if the
// tiers are signed in order, an entry's signature has the bits of all its ad's commoner words.
pub fn Postings.sign(
  self,
  ranking: Ranking,
  tier: Size,
  first_wanted: Size,
  end_wanted: Size,
  edit so_far: [u64],
) -> Signed {
  (first, end) = ranking.groups_of(tier)
  (first_group, end_group) = (first_wanted.clamp(first, end), end_wanted.clamp(first, end))
  if end_group == first { return Signed { first_group, end_group, chunks: [] } }

  masks = List.filled_by(end_group - first, i => {
    (rank, end_rank) = (ranking.group_bounds[first + i], ranking.group_bounds[first + i + 1])
    List.filled_by(end_rank - rank, word => mask_of(u32(rank + word)))
  })

  bounds = List.filled_by(@chunks.size + 1, chunk => min(chunk * ads_per_chunk, so_far.size))
  chunks = parallel.map_parts(edit so_far, bounds, (chunk, edit ads) => {
    for at in 0..ads.size by 8 { ads.prefetch(at) }
    shard = @chunks[chunk][tier]
    skipped = shard.bounds[first_group - first]
    var found = List.filled(shard.bounds[end_group - first] - skipped, u64(0))
    for i, group_masks in masks {
      (start, run) = (shard.bounds[i], shard.run(i))
      if start < skipped {
        for posting in run { ads[posting.ad] |= group_masks[posting.word] }
      } else {
        sign_run(run, group_masks, edit ads, edit found[start - skipped..][..run.size])
      }
    }

    found
  })

  Signed { first_group, end_group, chunks }
}

fn sign_run(run: [Posting], masks: [u64], edit ads: [u64], edit found: [u64]) {
  require found.size == run.size

  for i, posting in run {
    found[i] = ads[posting.ad]
    ads[posting.ad] |= masks[posting.word]
  }

  // An ad's words in one group aren't in order of rank, so each also gets those that follow it.
  for i in reverse 1..run.size {
    if run[i - 1].ad == run[i].ad { found[i - 1] = ads[run[i].ad] }
  }
}

fn Shard.run(self, group: Size) -> [Posting] { @postings[@bounds[group]..@bounds[group + 1]] }

// Visits each of a group's words, with its rank, its ads' rising numbers and their signatures.
// There are no signatures unless the group is one of signed's.
pub inline fn Postings.each_list(
  self,
  ranking: Ranking,
  group: Size,
  signed: Signed,
  visit: fn(Size, [u32], [u64]),
) {
  first = ranking.group_bounds[group]
  counts = ranking.counts[first..ranking.group_bounds[group + 1]]
  (numbers, signatures) = @sorted_by_word(group, counts, signed)
  var start: Size = 0
  for i, count in counts {
    end = start + count
    visit(first + i, numbers[start..end], signatures.slice(start, end) else [])
    start = end
  }
}

fn Postings.sorted_by_word(
  self,
  group: Size,
  counts: [u32],
  signed: Signed,
) -> (List<u32>, List<u64>) {
  var next = List<Size>(), total: Size = 0
  for count in counts {
    next.push(total)
    total += count
  }

  (tier, at) = (group / groups_per_tier, group % groups_per_tier)
  is_signed = signed.first_group <= group < signed.end_group
  runs = List.filled_by(@chunks.size, chunk => {
    shard = @chunks[chunk][tier]
    if not is_signed { return Run { postings: shard.run(at), signatures: [] } }
    skipped = shard.bounds[signed.first_group % groups_per_tier]
    signatures = signed.chunks[chunk][shard.bounds[at] - skipped..shard.bounds[at + 1] - skipped]
    Run { postings: shard.run(at), signatures }
  })

  var numbers = List.filled(total, u32(0))
  var signatures = List.filled(if is_signed { total } else { 0 }, u64(0))
  for chunk, run in runs {
    if runs.get(chunk + 1) is some(later) { later.prefetch() }
    base = u32(chunk * ads_per_chunk)
    for i, posting in run.postings {
      place = next[posting.word]
      next[posting.word] = place + 1
      numbers[place] = base + posting.ad
      if is_signed { signatures[place] = run.signatures[i] }
    }
  }

  (numbers, signatures)
}

// One chunk's entries for one group.
data Run { postings: [Posting], signatures: [u64] }

fn Run.prefetch(self) {
  for at in 0..min(@postings.size, 256) by 16 { @postings.prefetch(at) }
  for at in 0..min(@signatures.size, 256) by 8 { @signatures.prefetch(at) }
}

pub fn Postings.free(edit self, tier: Size) {
  proved require tier == @freed_count

  claim @contents == old @contents
    and @group_bounds == old @group_bounds
    and @freed_count == tier + 1

  @freed_count = proof_only(tier + 1)
  for edit shards in @chunks { shards[tier] = Shard {} }
}
