// Turns each ad's words into each word's ads, on all cores.
//
// Words are ranked from the commonest, and cut into groups with similar numbers of entries. Each
// chunk of ads first sorts its entries by group, and each group then sorts its own by word, so both
// steps write to no more memory than a core's cache holds. Groups are stored in tiers, which can be
// freed one by one.

import parallel
import sorted/numbers { sort_u64s }
import ./signatures { mask_of }
import ./word_log { AdWords }

const ads_per_chunk = 1 << 14
const groups_per_tier = 32
const max_words_per_group = 1 << 16

// words and counts are by rank. A group's ranks go from its bound to the next.
pub data Ranking { words: List<u32>, counts: List<u32>, group_bounds: List<Size> }

// uses has the number of ads for each word. A group gets about group_size entries.
pub fn Ranking.new(uses: [u32], group_size: Size) -> Ranking {
  var sorted = List.filled_by(uses.size, word => (u64(~uses[word]) << 32) | u64(word))
  sort_u64s(edit sorted)
  counts = sorted.map(pair => ~u32(pair >> 32))
  var group_bounds: List<Size> = [0], entry_count = 0
  for rank, count in counts {
    entry_count += count
    word_count = rank + 1 - group_bounds[group_bounds.size - 1]
    if entry_count >= group_size or word_count == max_words_per_group or rank + 1 == counts.size {
      group_bounds.push(rank + 1)
      entry_count = 0
    }
  }

  Ranking { words: sorted.map(pair => u32.wrap(pair)), counts, group_bounds }
}

pub fn Ranking.group_count(self) -> Size { @group_bounds.size - 1 }

pub fn Ranking.tier_count(self) -> Size { @group_count().ceil_div(groups_per_tier) }

// The first of a tier's groups, and the one after its last.
pub fn Ranking.groups_of(self, tier: Size) -> (Size, Size) {
  (tier * groups_per_tier, min((tier + 1) * groups_per_tier, @group_count()))
}

// Where a word is in the ranking: its group, and how far into that.
data Place { group: u16, word: u16 }

// An ad of some chunk has a word of some group.
data Posting { ad: u16, word: u16 }

// One chunk's entries for one tier, by group and then by ad.
type Shard { bounds: List<Size> = [], postings: List<Posting> = [] }

// Each chunk has a shard for each tier.
pub type Postings { chunks: List<List<Shard>> }

// order has the position in words of each ad, by its number.
pub fn Postings.new(take words: AdWords, take order: List<u32>, ranking: Ranking) -> Postings {
  var places = List.filled(ranking.words.size, Place { group: 0, word: 0 })
  for group in 0..ranking.group_count() {
    for i, word in ranking.words[ranking.group_bounds[group]..ranking.group_bounds[group + 1]] {
      places[word] = Place { group: u16(group), word: u16(i) }
    }
  }

  chunks = order.chunks(ads_per_chunk).list()
  Postings { chunks: parallel.map(chunks, chunk => shards_of(words, chunk, places, ranking)) }
}

fn shards_of(words: AdWords, chunk: [u32], places: [Place], ranking: Ranking) -> List<Shard> {
  (used, ads) = words.gather(chunk)
  var starts = List.filled(ranking.group_count() + 1, Size(0))
  found = List.filled_by(used.size, i => {
    if used.get(i + 128) is some(later) { places.prefetch(later) }
    places[used[i]]
  })

  for place in found { starts[Int(place.group) + 1] += 1 }
  for group in 1..starts.size { starts[group] += starts[group - 1] }

  var postings = List.filled(found.size, Posting { ad: 0, word: 0 }), next = copy starts
  for i, place in found {
    postings[next[place.group]] = Posting { ad: ads[i], word: place.word }
    next[place.group] += 1
  }

  List.filled_by(ranking.tier_count(), tier => {
    (first, end) = ranking.groups_of(tier)
    Shard {
      bounds: starts[first..end + 1].map(start => Size(start - starts[first])),
      postings: copy postings[starts[first]..starts[end]],
    }
  })
}

// The signatures of the entries of some groups, for each chunk, in the order of its postings.
pub type Signed { first_group: Size, end_group: Size, chunks: List<List<u64>> }

// Sets the bits of a tier's words in so_far, which has a signature for each ad. Returns what each
// entry's was before that, for the tier's groups from first_wanted up to end_wanted. So if the
// tiers are signed in order, an entry's signature has the bits of all its ad's commoner words.
pub fn Postings.sign(
  self,
  ranking: Ranking,
  tier: Size,
  first_wanted: Size,
  end_wanted: Size,
  edit so_far: [u64],
) -> Signed {
  (first, end) = ranking.groups_of(tier)
  (first_group, end_group) = (first_wanted.clamp(first, end), end_wanted.clamp(first, end))
  if end_group == first { return Signed { first_group, end_group, chunks: [] } }

  masks = List.filled_by(end_group - first, i => {
    (rank, end_rank) = (ranking.group_bounds[first + i], ranking.group_bounds[first + i + 1])
    List.filled_by(end_rank - rank, word => mask_of(u32(rank + word)))
  })

  bounds = List.filled_by(@chunks.size + 1, chunk => min(chunk * ads_per_chunk, so_far.size))
  chunks = parallel.map_parts(edit so_far, bounds, (chunk, edit ads) => {
    for at in 0..ads.size by 8 { ads.prefetch(at) }
    shard = @chunks[chunk][tier]
    skipped = shard.bounds[first_group - first]
    var found = List.filled(shard.bounds[end_group - first] - skipped, u64(0))
    for i, group_masks in masks {
      (start, run) = (shard.bounds[i], shard.run(i))
      if start < skipped {
        for posting in run { ads[posting.ad] |= group_masks[posting.word] }
      } else {
        sign_run(run, group_masks, edit ads, edit found[start - skipped..][..run.size])
      }
    }

    found
  })

  Signed { first_group, end_group, chunks }
}

fn sign_run(run: [Posting], masks: [u64], edit ads: [u64], edit found: [u64]) {
  require found.size == run.size

  for i, posting in run {
    found[i] = ads[posting.ad]
    ads[posting.ad] |= masks[posting.word]
  }

  // An ad's words in one group aren't in order of rank, so each also gets those that follow it.
  for i in reverse 1..run.size {
    if run[i - 1].ad == run[i].ad { found[i - 1] = ads[run[i].ad] }
  }
}

fn Shard.run(self, group: Size) -> [Posting] { @postings[@bounds[group]..@bounds[group + 1]] }

// Visits each of a group's words, with its rank, its ads' rising numbers and their signatures.
// There are no signatures unless the group is one of signed's.
pub inline fn Postings.each_list(
  self,
  ranking: Ranking,
  group: Size,
  signed: Signed,
  visit: fn(Size, [u32], [u64]),
) {
  first = ranking.group_bounds[group]
  counts = ranking.counts[first..ranking.group_bounds[group + 1]]
  (numbers, signatures) = @sorted_by_word(group, counts, signed)
  var start: Size = 0
  for i, count in counts {
    end = start + count
    visit(first + i, numbers[start..end], signatures.slice(start, end) else [])
    start = end
  }
}

fn Postings.sorted_by_word(
  self,
  group: Size,
  counts: [u32],
  signed: Signed,
) -> (List<u32>, List<u64>) {
  var next = List<Size>(), total: Size = 0
  for count in counts {
    next.push(total)
    total += count
  }

  (tier, at) = (group / groups_per_tier, group % groups_per_tier)
  is_signed = signed.first_group <= group < signed.end_group
  runs = List.filled_by(@chunks.size, chunk => {
    shard = @chunks[chunk][tier]
    if not is_signed { return Run { postings: shard.run(at), signatures: [] } }
    skipped = shard.bounds[signed.first_group % groups_per_tier]
    signatures = signed.chunks[chunk][shard.bounds[at] - skipped..shard.bounds[at + 1] - skipped]
    Run { postings: shard.run(at), signatures }
  })

  var numbers = List.filled(total, u32(0))
  var signatures = List.filled(if is_signed { total } else { 0 }, u64(0))
  for chunk, run in runs {
    if runs.get(chunk + 1) is some(later) { later.prefetch() }
    base = u32(chunk * ads_per_chunk)
    for i, posting in run.postings {
      place = next[posting.word]
      next[posting.word] = place + 1
      numbers[place] = base + posting.ad
      if is_signed { signatures[place] = run.signatures[i] }
    }
  }

  (numbers, signatures)
}

// One chunk's entries for one group.
data Run { postings: [Posting], signatures: [u64] }

fn Run.prefetch(self) {
  for at in 0..min(@postings.size, 256) by 16 { @postings.prefetch(at) }
  for at in 0..min(@signatures.size, 256) by 8 { @signatures.prefetch(at) }
}

pub fn Postings.free(edit self, tier: Size) {
  for edit shards in @chunks { shards[tier] = Shard {} }
}
