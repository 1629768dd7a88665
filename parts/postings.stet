// Turns each ad's words into each word's ads, on all cores.
//
// Words are ranked from the commonest, and cut into groups with similar numbers of entries. Each
// chunk of ads first sorts its entries by group, and each group then sorts its own by word, so both
// steps write to no more memory than a core's cache holds. Groups are stored in tiers, which can be
// freed one by one.

part proofs/postings

import parallel
import sorted/numbers { sort_u64s }
import ./ad_words { AdWords, are_gathered }
import ./contents { Contents, is_rising }
import ./signatures { adding_a_word, has_bits_of, is_mask_of, mask_of }

const ads_per_chunk = 1 << 14
pub const groups_per_tier = 32
const max_words_per_group = 1 << 16

// words and counts are by rank. A group's ranks go from its bound to the next.
pub type Ranking {
  pub readonly words: List<u32>,
  pub readonly counts: List<u32>,
  pub readonly group_bounds: List<Size>,
}
  claim @counts.size == @words.size and @words.all_distinct(word => word)
  claim every word in @words { word < @words.size }
  claim every word in 0..@words.size {
    any known in @words { known == word }
  }
  claim every j in 0..@counts.size {
    every i in 0..j { @counts[i] >= @counts[j] }
  }
  claim @group_bounds.first() == 0
    and @group_bounds.last() == @words.size
    and is_rising(@group_bounds)

// uses has the number of ads for each word. A group gets about group_size entries.
pub fn Ranking.new(uses: [u32], group_size: Size) -> Ranking {
  require uses.size <= u32.max_value()

  claim result.words.size == uses.size

  var sorted = List.filled_by(uses.size, word => (u64(~uses[word]) << 32) | u64(word))
  spec unsorted = sorted
  prove every word, pair in unsorted { u32.wrap(pair) == word }
  sort_u64s(edit sorted)
  proof permutation_distinct(sorted, unsorted, pair => u32.wrap(pair))
  proof permutation_has_same_items(sorted, unsorted)
  prove every j in 0..sorted.size {
    every i in 0..j { sorted[i] <= sorted[j] }
  }

  counts = sorted.map(pair => ~u32(pair >> 32))
  words = sorted.map(pair => u32.wrap(pair))
  prove every word in 0..uses.size {
    any rank in 0..uses.size { sorted[rank] == unsorted[word] and words[rank] == word }
  }

  var group_bounds: List<Size> = [0], entry_count = 0
  for rank, count in counts {
    invariant group_bounds.last() is some(last) and (last == rank or last < rank < counts.size)

    entry_count += count
    word_count = rank + 1 - group_bounds[group_bounds.size - 1]
    if entry_count >= group_size or word_count == max_words_per_group or rank + 1 == counts.size {
      group_bounds.push(rank + 1)
      entry_count = 0
    }
  }

  Ranking { words, counts, group_bounds }
}

pub fn Ranking.group_count(self) -> Size { @group_bounds.size - 1 }

pub fn Ranking.counts_of(self, group: Size) -> [u32] {
  require group < @group_count()

  claim never panics

  @counts[@group_bounds[group]..@group_bounds[group + 1]]
}

pub fn Ranking.tier_count(self) -> Size { @group_count().ceil_div(groups_per_tier) }

// The first of a tier's groups, and the one after its last.
pub fn Ranking.groups_of(self, tier: Size) -> (Size, Size) {
  (tier * groups_per_tier, min((tier + 1) * groups_per_tier, @group_count()))
}

// Where a word is in the ranking: its group, and how far into that.
data Place { group: u16, word: u16 }

// An ad of some chunk has a word of some group.
data Posting { ad: u16, word: u16 }

// One chunk's entries for one tier, by group and then by ad.
type Shard { bounds: List<Size> = [], postings: List<Posting> = [] }

// Each chunk has a shard for each tier, apart from the first few tiers, which have been freed.
pub type Postings {
  chunks: List<List<Shard>>,
  pub readonly contents: ProofOnly<Contents>,
  pub readonly group_bounds: ProofOnly<List<Size>>,
  pub readonly freed_count: ProofOnly<Int> = proof_only(0),
}
  claim @chunks.size == @contents.ads.size.ceil_div(ads_per_chunk)
  claim every chunk, shards in @chunks {
    every tier, shard in shards {
      tier < @freed_count or shard.holds(@contents, @group_bounds, chunk, tier)
    }
  }

// order has the position in words of each ad, by its number.
pub fn Postings.new(take words: AdWords, take order: List<u32>, ranking: Ranking) -> Postings {
  proved require every position in order { position < words.all.size }

  claim result.contents == Contents { ads: words.at(order), words: ranking.words }
  claim result.group_bounds == ranking.group_bounds and result.freed_count == 0

  places = ranking.places()
  spec contents = Contents { ads: words.at(order), words: ranking.words }
  chunks = parallel.filled_by(order.size.ceil_div(ads_per_chunk), chunk => {
    shards_of(words, order, chunk, places, ranking)
  })

  Postings {
    chunks,
    contents: proof_only(contents),
    group_bounds: proof_only(ranking.group_bounds),
  }
}

// Returns each word's place.
fn Ranking.places(self) -> List<Place> {
  claim @has_places(result)

  var places = List.filled(@words.size, Place { group: 0, word: 0 })
  for group in 0..@group_count() {
    first = @group_bounds[group]
    for i, word in @words[first..@group_bounds[group + 1]] {
      invariant every rank in 0..first + i { @rank_at(places[@words[rank]]) == rank }

      places[word] = Place { group: u16(group), word: u16(i) }
    }
  }

  places
}

fn shards_of(
  words: AdWords,
  order: [u32],
  chunk: Size,
  places: [Place],
  ranking: Ranking,
) -> List<Shard> {
  proved require ranking.has_places(places)
    and every position in order { position < words.all.size }

  spec contents = Contents { ads: words.at(order), words: ranking.words }
  claim every tier, shard in result { shard.holds(contents, ranking.group_bounds, chunk, tier) }

  positions = order[chunk * ads_per_chunk..].first_items(ads_per_chunk)
  (used, ads) = words.gather(positions)
  found = List.filled_by(used.size, i => {
    if used.get(i + 128) is some(later) { places.prefetch(later) }
    places[used[i]]
  })

  all = sorted_by_group(found, ads, ranking.group_count())
  prove every group in 0..ranking.group_count() {
    tile_at(contents, ranking.group_bounds, chunk, group).has_run(all.entries(group))
  } by {
    picks_the_run(contents, ranking, places, chunk, words.at(positions), used, ads, found, group)
  }

  List.filled_by(ranking.tier_count(), tier => {
    (first, end) = ranking.groups_of(tier)
    all.part(first, end)
  })
}

// Returns all of a chunk's entries as one shard.
inline fn sorted_by_group(found: [Place], ads: [u16], group_count: Size) -> Shard {
  require ads.size == found.size

  claim result.bounds.size == group_count + 1 and result.is_in_order()
  claim every group in 0..group_count {
    result.entries(group) == picked(found, ads, group, found.size)
  }

  var starts = List.filled(group_count + 1, Size(0))
  for i, place in found {
    invariant every group in 0..group_count {
      starts[group + 1] == picked(found, ads, group, i).size
    }

    starts[Int(place.group) + 1] += 1
  }

  spec sizes = starts
  for group in 1..starts.size {
    invariant every k in 0..group - 1 { starts[k + 1] == starts[k] + sizes[k + 1] }

    starts[group] += starts[group - 1]
  }

  prove every j in 0..starts.size {
    every k in 0..j { starts[k] <= starts[j] }
  }

  var postings = List.filled(starts[group_count], Posting { ad: 0, word: 0 })
  var next = copy starts[..group_count]
  for i, place in found {
    invariant every group in 0..group_count {
      next[group] == starts[group] + picked(found, ads, group, i).size
        and lies_at(postings, starts[group], picked(found, ads, group, i))
    }

    prove every group in 0..group_count {
      picked(found, ads, group, i + 1).size <= sizes[group + 1]
    } by {
      picked_grows(found, ads, group, i + 1, found.size)
    }

    postings[next[place.group]] = Posting { ad: ads[i], word: place.word }
    next[place.group] += 1
  }

  Shard { bounds: starts, postings }
}

// Copies the runs of some groups.
fn Shard.part(self, first: Size, end: Size) -> Shard {
  claim if @is_in_order() and first <= end {
    result.bounds.size == end - first + 1
      and result.is_in_order()
      and every group in first..end { result.entries(group - first) == @entries(group) }
  }

  Shard {
    bounds: @bounds[first..end + 1].map(start => Size(start - @bounds[first])),
    postings: copy @postings[@bounds[first]..@bounds[end]],
  }
}

// The signatures of the entries of some groups, for each chunk, in the order of its postings.
pub type Signed { first_group: Size, end_group: Size, chunks: List<List<u64>> }

// Sets the bits of a tier's words in so_far, which has a signature for each ad. Returns what each
// entry's was before that, for the tier's groups from first_wanted up to end_wanted. So if the
// tiers are signed in order, an entry's signature has the bits of all its ad's commoner words.
pub fn Postings.sign(
  self,
  ranking: Ranking,
  tier: Size,
  first_wanted: Size,
  end_wanted: Size,
  edit so_far: [u64],
) -> Signed {
  proved require ranking.group_bounds == @group_bounds
    and @freed_count <= tier < ranking.tier_count()
  proved require first_wanted <= end_wanted
  proved require if tier * groups_per_tier < end_wanted { @has_signed_before(so_far, tier) }

  claim if (tier + 1) * groups_per_tier < min(end_wanted, ranking.group_count()) {
    @has_signed_before(so_far, tier + 1)
  }

  claim every group in first_wanted..min(end_wanted, ranking.group_count()) {
    if group / groups_per_tier == tier { @has_signatures(result, group) }
  }

  (first, end) = ranking.groups_of(tier)
  (first_group, end_group) = (first_wanted.clamp(first, end), end_wanted.clamp(first, end))
  if end_group == first { return Signed { first_group, end_group, chunks: [] } }

  masks = List.filled_by(end_group - first, i => ranking.masks_of(first + i))
  bounds = List.filled_by(@chunks.size + 1, chunk => min(chunk * ads_per_chunk, so_far.size))
  chunks = parallel.map_parts(edit so_far, bounds, (chunk, edit ads) => {
    invariant every number, signature in so_far {
      @contents.is_signature(
        signature,
        number,
        @group_bounds[if number < chunk * ads_per_chunk { end_group } else { first }],
      )
    }

    @sign_chunk(chunk, tier, masks, first_group - first, edit ads)
  })

  Signed { first_group, end_group, chunks }
}

fn Ranking.masks_of(self, group: Size) -> List<u64> {
  claim group + 1 < @group_bounds.size
    and are_masks_from(result, @group_bounds[group], @group_bounds[group + 1])

  (first, end) = (@group_bounds[group], @group_bounds[group + 1])
  List.filled_by(end - first, word => mask_of(u32(first + word)))
}

// Signs a chunk's ads with the groups of a tier that have masks. Returns the entries' signatures,
// apart from those of the first few groups.
fn Postings.sign_chunk(
  self,
  chunk: Size,
  tier: Size,
  masks: [List<u64>],
  unwanted_count: Size,
  edit ads: [u64],
) -> List<u64> {
  spec first = tier * groups_per_tier
  spec base = chunk * ads_per_chunk
  proved require @freed_count <= tier
    and are_masks(masks, @group_bounds, first)
    and ads.size <= ads_per_chunk
  proved require are_signed(@contents, ads, base, @group_bounds[first])

  claim are_signed(@contents, ads, base, @group_bounds[first + masks.size])
  claim every i in unwanted_count..masks.size {
    @signs_run(result, chunk, first + unwanted_count, first + i)
  }

  for at in 0..ads.size by 8 { ads.prefetch(at) }
  shard = @chunks[chunk][tier]
  skipped = shard.bounds[unwanted_count]
  var found = List.filled(shard.bounds[masks.size] - skipped, u64(0))
  for i, group_masks in masks {
    invariant are_signed(@contents, ads, base, @group_bounds[first + i])
    invariant every k in unwanted_count..i {
      tile_at(@contents, @group_bounds, chunk, first + k)
        .signs(shard.entries(k), found, shard.bounds[k] - skipped)
    }

    spec tile = tile_at(@contents, @group_bounds, chunk, first + i)
    (start, run) = (shard.bounds[i], shard.run(i))
    if i < unwanted_count {
      add_run(run, group_masks, edit ads, proof_only(tile))
    } else {
      sign_run(
        run,
        group_masks,
        edit ads,
        edit found[start - skipped..][..run.size],
        proof_only(tile),
      )
    }
  }

  found
}

inline fn add_run(run: [Posting], masks: [u64], edit ads: [u64], tile: ProofOnly<Tile>) {
  proved require tile.can_sign(run, masks, ads)

  claim are_signed(tile.contents, ads, tile.base, tile.end_rank)

  for i, posting in run {
    spec before = ads
    ads[posting.ad] |= masks[posting.word]
    proof one_more_word(tile, run, i, masks, before, ads)
  }
}

fn sign_run(
  run: [Posting],
  masks: [u64],
  edit ads: [u64],
  edit found: [u64],
  tile: ProofOnly<Tile>,
) {
  require found.size == run.size
  proved require tile.can_sign(run, masks, ads)

  claim are_signed(tile.contents, ads, tile.base, tile.end_rank) and tile.signs(run, found, 0)

  for i, posting in run {
    invariant every k in 0..i { tile.has_words_before(run, k, run[k].ad, found[k]) }

    spec before = ads
    found[i] = ads[posting.ad]
    ads[posting.ad] |= masks[posting.word]
    proof one_more_word(tile, run, i, masks, before, ads)
  }

  // An ad's words in one group aren't in order of rank, so each also gets those that follow it.
  for i in reverse 1..run.size {
    invariant every k in 0..run.size {
      if k >= i - 1 or run[k].ad != run[k + 1].ad { tile.signs_entry(run[k], found[k]) }
    }

    if run[i - 1].ad == run[i].ad { found[i - 1] = ads[run[i].ad] }
  }
}

fn Shard.run(self, group: Size) -> [Posting] { @postings[@bounds[group]..@bounds[group + 1]] }

// The lists of a group's words, one after another. Each goes from its start to the next.
pub data GroupLists { starts: List<Size>, numbers: List<u32>, signatures: List<u64> }

// The rising numbers of the ads that have one of the group's words.
pub fn GroupLists.numbers_of(self, word: Size) -> [u32] {
  @numbers[@starts[word]..@starts[word + 1]]
}

// Those ads' signatures, if the group has any.
pub fn GroupLists.signatures_of(self, word: Size) -> [u64] {
  if @signatures.is_empty() { [] } else { @signatures[@starts[word]..@starts[word + 1]] }
}

// Whether each word from some rank on has just its ads, and as many as its count says.
pub spec fn GroupLists.are_right(self, contents: Contents, first: Int, counts: [u32]) -> Bool {
  @starts.size == counts.size + 1 and every word, count in counts {
    @starts[word] + count == @starts[word + 1] <= @numbers.size
      and @numbers[@starts[word]..@starts[word + 1]] == contents.list(first + word)
  }
}

pub spec fn GroupLists.are_signed(self, contents: Contents, first: Int) -> Bool {
  @signatures.size == @numbers.size and every word in 0..@starts.size - 1 {
    every at in @starts[word]..@starts[word + 1] {
      at < @numbers.size and contents.is_signature(@signatures[at], @numbers[at], first + word)
    }
  }
}

// Sorts a group's entries by word. There are no signatures unless the group is one of signed's.
pub fn Postings.lists_of(self, ranking: Ranking, group: Size, signed: Signed) -> GroupLists {
  require group < ranking.group_count()
  proved require ranking.group_bounds == @group_bounds and @freed_count <= group / groups_per_tier

  spec first = ranking.group_bounds[group]
  claim result.are_right(@contents, first, ranking.counts[first..ranking.group_bounds[group + 1]])
  claim if @has_signatures(signed, group) { result.are_signed(@contents, first) }

  counts = ranking.counts_of(group)
  starts = starts_of(counts)
  total = starts[counts.size]
  is_signed = signed.first_group <= group < signed.end_group
  runs = List.filled_by(@chunks.size, chunk => @run_of(chunk, group, signed, is_signed))
  spec is_checked = @has_signatures(signed, group)
  var next = copy starts[..counts.size], numbers = List.filled(total, u32(0))
  var signatures = List.filled(if is_signed { total } else { 0 }, u64(0))
  for chunk, run in runs {
    invariant are_placed(tile_at(@contents, @group_bounds, chunk, group), [], starts, next, numbers)
    invariant if is_checked {
      are_placed_signed(@contents, first, starts, next, numbers, signatures)
    }

    if runs.get(chunk + 1) is some(later) { later.prefetch() }
    base = u32(chunk * ads_per_chunk)
    spec tile = tile_at(@contents, @group_bounds, chunk, group)
    prove tile.has_run(run.postings)
      and (not is_checked or tile.signs(run.postings, run.signatures, 0))
    for i, posting in run.postings {
      invariant are_placed(tile, run.postings[..i], starts, next, numbers)
      invariant if is_checked {
        are_placed_signed(@contents, first, starts, next, numbers, signatures)
      }

      place = next[posting.word]
      next[posting.word] = place + 1
      numbers[place] = base + posting.ad
      if is_signed { signatures[place] = run.signatures[i] }
    }

    proof chunk_is_placed(tile, run.postings, starts, next, numbers)
  }

  // Counting the words' uses isn't proved. With a wrong count, a list would run into the next.
  if next != starts[1..] { panic("a word's count is wrong") }
  prove every word in 0..counts.size {
    @contents.list_below(first + word, @chunks.size * ads_per_chunk) == @contents.list(first + word)
  } by {
    list_ends(@contents, first + word, @chunks.size * ads_per_chunk)
  }

  GroupLists { starts, numbers, signatures }
}

fn starts_of(counts: [u32]) -> List<Size> {
  claim result.size == counts.size + 1 and never_fall(result)
  claim every word, count in counts { result[word + 1] == result[word] + count }

  var starts: List<Size> = [0]
  for word, count in counts { starts.push(starts[word] + count) }

  starts
}

inline fn Postings.run_of(self, chunk: Size, group: Size, signed: Signed, is_signed: Bool) -> Run {
  from self, signed
  proved require @freed_count <= group / groups_per_tier

  spec tile = tile_at(@contents, @group_bounds, chunk, group)
  claim tile.has_run(result.postings)
  claim if is_signed and @has_signatures(signed, group) {
    tile.signs(result.postings, result.signatures, 0)
  }

  (shard, at) = (@chunks[chunk][group / groups_per_tier], group % groups_per_tier)
  postings = shard.run(at)
  if not is_signed { return Run { postings, signatures: [] } }
  skipped = shard.bounds[signed.first_group % groups_per_tier]
  Run { postings, signatures: signed.chunks[chunk][shard.bounds[at] - skipped..][..postings.size] }
}

// One chunk's entries for one group.
data Run { postings: [Posting], signatures: [u64] }

fn Run.prefetch(self) {
  for at in 0..min(@postings.size, 256) by 16 { @postings.prefetch(at) }
  for at in 0..min(@signatures.size, 256) by 8 { @signatures.prefetch(at) }
}

pub fn Postings.free(edit self, tier: Size) {
  proved require tier == @freed_count

  claim @contents == old @contents
    and @group_bounds == old @group_bounds
    and @freed_count == tier + 1

  @freed_count = proof_only(tier + 1)
  for edit shards in @chunks { shards[tier] = Shard {} }
}
