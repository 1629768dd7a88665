// Keeps each ad's words, as numbers, until the index is built.
//
// Looking a word up usually misses the cache, so that isn't done as each ad is added. Its keys go
// into a draft, and several drafts are then looked up together, on all cores.

part proofs/word_log

import masks
import parallel
import sorted/numbers { sort_u32s }
import ./bits { lowest_bit }
import ./drafts { Draft, Vocabulary, ads_per_batch, are_filled, are_keys_of, part_of, window_size }
import ./keys { Key, Spellings, are_keys }

pub type NumberSize = Int where 1 <= it <= 4

// A settled batch's words are numbers of number_size bytes, which begin at offset in a slab.
data Batch { slab: u32, offset: Size, number_size: NumberSize }

// Every ad's words, with no repeats within an ad. An ad's position is how many were added before
// it. Each batch has a start for each of its ads, counted in words, and one for its end.
pub type AdWords {
  batches: List<Batch> = [],
  starts: List<u32> = [],
  slabs: List<List<u8>> = [],
  slab_end: Size = 0,

  // Each ad's words as they were given, and where each batch ends in its slab.
  pub readonly all: ProofOnly<List<List<u32>>> = proof_only([]),
  batch_ends: ProofOnly<List<Int>> = proof_only([]),
}
  claim @batch_ends.size == @batches.size and @starts.size == @all.size + @batches.size
  claim (@batches.size - 1) * ads_per_batch <= @all.size <= @batches.size * ads_per_batch
  claim every at, batch in @batches {
    batch.slab < @slabs.size
      and (batch.slab < @slabs.size - 1 or @batch_ends[at] <= @slab_end)
      and batch.holds(@slabs[batch.slab], @batch_ends[at], at, @starts, @all)
  }

pub fn AdWords.new() -> AdWords {
  claim result.all.size == 0 and result.is_at_round_end()

  AdWords {}
}

const starts_per_batch = ads_per_batch + 1

// Slabs double until they're about this large. They then get huge pages, and go back to the system
// as soon as they're freed.
const usual_slab_size = 64 << 20

const drafts_per_round = 32

// One ad's words, as they were given.
pub data Wording { words: List<Text> }

// Whether an ad has all of some words, and none of some others.
pub spec fn Wording.matches(self, words: [Str], without: [Str]) -> Bool {
  (every word in words { @words.has(word) }) and every word in without { not @words.has(word) }
}

// The drafts before filling are full.
pub type WordLog {
  spellings: Spellings,
  vocabulary: Vocabulary,
  settled: AdWords,
  drafts: List<Draft>,
  filling: Size,

  // Each ad's words as they were given, and their keys.
  pub readonly ads: ProofOnly<List<Wording>> = proof_only([]),
  keyed: ProofOnly<List<List<Key>>> = proof_only([]),
}
  claim are_keyed(@ads, @keyed, @spellings) and are_numbered(@settled.all, @keyed, @vocabulary.keys)
  claim @settled.is_at_round_end() and @filling < @drafts.size <= drafts_per_round
  claim are_drafted(@drafts[..@filling + 1], @keyed, @settled.all.size)
  claim @drafts[@filling].ends.size < ads_per_batch
  claim every at in @filling + 1..@drafts.size { @drafts[at].ends.size == 0 }

pub fn WordLog.new() -> WordLog {
  claim result.ads.size == 0

  WordLog {
    spellings: Spellings(),
    vocabulary: Vocabulary(),
    settled: AdWords(),
    drafts: [Draft()],
    filling: 0,
  }
}

// Adds the next ad's words.
pub fn WordLog.add(edit self, words: [Str]) {
  claim @ads == old @ads + [Wording { words }]

  edit draft = @drafts[@filling]
  draft.add(words, edit @spellings)
  spec keys = draft.keys_of(draft.ends.size - 1)
  @ads = proof_only(@ads + [Wording { words }])
  @keyed = proof_only(@keyed + [keys])
  is_full = draft.ends.size == ads_per_batch
  prove are_drafted(@drafts[..@filling + 1], @keyed, @settled.all.size)
  if not is_full { return }
  @filling += 1
  if @filling == drafts_per_round {
    settle(edit @drafts, edit @vocabulary, edit @settled, @keyed)
    @filling = 0
  } else if @filling == @drafts.size {
    @drafts.push(Draft())
  }
}

// Turns the drafts into batches, and empties them.
fn settle(
  edit drafts: [Draft],
  edit vocabulary: Vocabulary,
  edit settled: AdWords,
  keyed: ProofOnly<List<List<Key>>>,
) {
  proved require settled.is_at_round_end() and are_drafted(drafts, keyed, settled.all.size)
  proved require are_numbered(settled.all, keyed, vocabulary.keys)

  claim settled.all.size == keyed.size and are_numbered(settled.all, keyed, vocabulary.keys)
  claim settled.batches.size == old settled.batches.size + drafts.size
  claim every draft in drafts { draft.ends.size == 0 }

  drafts.parallel_each((i, edit draft) => {
    invariant every k in 0..i { drafts[k].is_looked_up(vocabulary.keys, 0) }

    draft.look_up(vocabulary)
  })

  for edit draft in drafts { draft.add_unknown(edit vocabulary) }

  number_size = max(u32(vocabulary.keys.size).bit_width().ceil_div(8), 1)
  spec first = settled.all.size
  spec added = range_list(0, keyed.size - first).map(ad => numbers_in(drafts, ad))
  proof drafts_are_numbered(drafts, keyed, first, vocabulary.keys, added)
  settled.add(drafts, number_size, proof_only(added))
  for edit draft in drafts { draft.clear() }
}

pub fn AdWords.add(
  edit self,
  drafts: [Draft],
  number_size: NumberSize,
  added: ProofOnly<List<List<u32>>>,
) {
  proved require @is_at_round_end() and are_ready(drafts, added, number_size)

  claim @all == old @all + added and @batches.size == old @batches.size + drafts.size

  // Each number is stored and loaded as four bytes, so a batch has some to spare at its end.
  sizes = drafts.map(draft => draft.key_count() * number_size + 4)
  @make_room(sizes.sum())
  slab = @slabs.size - 1
  var bounds: List<Size> = [@slab_end]
  for i, size in sizes {
    invariant bounds.size == i + 1 and bounds[0] == @slab_end
    invariant every k in 0..i + 1 {
      every j in 0..k { bounds[j] <= bounds[k] }
    }

    bounds.push(bounds[i] + size)
  }

  spec roomy = self
  starts = pack_all(drafts, number_size, bounds, edit @slabs[slab])
  for i, batch_starts in starts {
    invariant @batches
      == roomy.batches
        + range_list(0, i).map(k => Batch { slab: u32(slab), offset: bounds[k], number_size })
    invariant @starts.size == roomy.starts.size + min(i * ads_per_batch, added.size) + i
    invariant roomy.starts.is_prefix_of(@starts)
    invariant every k in 0..i {
      batch_starts_of(@starts, roomy.batches.size + k) == starts[k]
    }

    @batches.push(Batch { slab: u32(slab), offset: bounds[i], number_size })
    @starts.extend(batch_starts)
  }

  @slab_end = bounds[drafts.size]
  @all = proof_only(@all + added)
  @batch_ends = proof_only(@batch_ends + bounds[1..])
  prove every at in 0..roomy.batches.size {
    @slabs[@batches[at].slab][@batches[at].offset..@batch_ends[at]]
        == roomy.slabs[@batches[at].slab][@batches[at].offset..@batch_ends[at]]
      and batch_starts_of(@starts, at) == batch_starts_of(roomy.starts, at)
      and batch_ads_of(@all, at) == batch_ads_of(roomy.all, at)
  }

  prove every k in 0..drafts.size {
    batch_ads_of(@all, roomy.batches.size + k) == batch_ads_of(added, k)
  }
}

// Starts a new slab, unless the last has room.
fn AdWords.make_room(edit self, size: Size) {
  claim @all == old @all and @batches == old @batches

  if @slab_end + size <= (@slabs.last()?.size else 0) { return }
  so_far = @slabs.sum(slab => slab.size)
  @slabs.push(new_slab(size + min(so_far, usual_slab_size)))
  @slab_end = 0
}

// Packs each draft between two of the bounds, and returns each one's starts.
fn pack_all(
  drafts: [Draft],
  number_size: NumberSize,
  bounds: [Size],
  edit slab: [u8],
) -> List<List<u32>> {
  proved require bounds.size == drafts.size + 1
  proved require every k in 0..bounds.size {
    every j in 0..k { bounds[j] <= bounds[k] }
  }

  proved require every draft in drafts { fits(draft, number_size) }

  claim result.size == drafts.size
  claim every at in 0..min(bounds[0], slab.size) { slab[at] == (old slab)[at] }
  claim every k, draft in drafts {
    bounds[k + 1] <= slab.size
      and is_packed(slab[bounds[k]..bounds[k + 1]], number_size, result[k], draft.all_numbers())
  }

  parallel.map_parts(edit slab, bounds, (i, edit part) => {
    pack(drafts[i], number_size, edit part)
  })
}

// The system clears a huge page when it's first written, and a round only fills part of one. So
// they're all touched now, when every core can help.
fn new_slab(size: Size) -> List<u8> {
  var slab = List.filled(size, u8(0))
  slab.parallel_chunks(2 << 20, (_, edit page) => { page[page.size - 1] = 1 })
  slab
}

// Writes the ads' numbers without their repeats, and returns the starts.
simd fn pack(draft: Draft, number_size: NumberSize, edit bytes: [u8]) -> List<u32> {
  proved require fits(draft, number_size)

  claim is_packed(bytes, number_size, result, draft.all_numbers())

  var starts = List<u32>()
  var start: u32 = 0, count: Size = 0
  starts.reserve_exact(draft.ends.size + 1)
  starts.push(0)
  for ad, end in draft.ends {
    invariant start == draft.start_of(ad) and starts.size == ad + 1 and starts[ad] == count
    invariant every k in 0..ad {
      spell_once(bytes, number_size, starts[k], starts[k + 1], draft.numbers_of(k))
    }

    count = if end - start <= window_size {
      pack_few(draft.numbers[start..][..window_size], end - start, number_size, count, edit bytes)
    } else {
      pack_many(draft.numbers[start..end], number_size, count, edit bytes)
    }

    starts.push(u32(count))
    start = end
  }

  starts
}

// Writes the first few numbers of a window after the first ones in bytes, and returns how many
// bytes then has.
inline fn pack_few(
  window: [u32],
  few: Size,
  size: NumberSize,
  first: Size,
  edit bytes: [u8],
) -> Size {
  require few <= window.size == window_size
  proved require all_fit(window[..few], size)

  claim spell_once(bytes, size, first, result, window[..few])
    and start_alike(bytes, old bytes, size, first)

  var count = first
  for i, number in window[..few] {
    invariant spell_once(bytes, size, first, count, window[..i])
      and start_alike(bytes, old bytes, size, first)

    put_number(edit bytes, size, count, number)
    alike = masks.bitmask_x32(k => window[k] == number)
    count += Int(alike.trailing_zeros() == i)
  }

  count
}

fn pack_many(numbers: [u32], size: NumberSize, first: Size, edit bytes: [u8]) -> Size {
  proved require all_fit(numbers, size)

  claim spell_once(bytes, size, first, result, numbers)
    and start_alike(bytes, old bytes, size, first)

  var sorted = copy numbers, count = first
  sort_u32s(edit sorted)
  proof permutation_has_same_items(sorted, numbers)
  prove every j in 0..sorted.size {
    every i in 0..j { sorted[i] <= sorted[j] }
  }

  for i, number in sorted {
    spec before = bytes
    put_number(edit bytes, size, count, number)
    proof one_more_number(before, bytes, size, first, count, sorted[..i], number)
    count += Int(i == 0 or sorted[i - 1] != number)
  }

  count
}

// The bytes that a number doesn't need are written too, and are those of the next.
inline fn put_number(edit bytes: [u8], size: NumberSize, at: Size, number: u32) {
  claim start_alike(bytes, old bytes, size, at)
  claim if number < 1 << (8 * size) { number_at(bytes, size, at) == number }

  bytes.store_le32(at * size, number)
}

// keys has the key for each word's number.
pub data Logged { words: AdWords, keys: List<Key>, spellings: Spellings }

// Whether the ad at each position has the keys of its words, and no other word's.
pub spec fn Logged.lists(self, ads: [Wording]) -> Bool {
  are_keys(@keys)
    and @words.all.size == ads.size
    and every position, ad in ads { are_numbers_of(ad, @words.all[position], @keys, @spellings) }
}

pub spec fn are_numbers_of(ad: Wording, numbers: [u32], keys: [Key], spellings: Spellings) -> Bool {
  numbers.size == ad.words.size and every i, word in ad.words {
    numbers[i] < keys.size and spellings.get(word) == keys[numbers[i]]
  }
}

pub fn WordLog.finish(take self) -> Logged {
  claim result.lists(@ads)

  WordLog { spellings, vocabulary, settled, drafts, filling, keyed, .. } = take self
  var last = drafts, words = settled, known = vocabulary
  settle(edit last[..filling + 1], edit known, edit words, keyed)
  Logged { words, keys: known.into_keys(), spellings }
}

// How many words or ads ahead a count or a start is fetched.
const fetch_ahead = 128

// Returns how many ads use each word.
pub fn AdWords.count_uses(self, word_count: Size) -> List<u32> {
  claim result.size == word_count

  parallel.fold(
    @batches.size,
    1 + min(@batches.size / drafts_per_round, 3),
    List.filled(word_count, u32(0)),
    (edit uses, at) => @count_batch(at, edit uses),
    (edit uses, take more) => {
      for word, count in more { uses[word] += count }
    },
  )
}

simd fn AdWords.count_batch(self, at: Size, edit uses: [u32]) {
  batch = @batches[at]
  bytes = @slabs[batch.slab][..]
  count = Int(@starts[min((at + 1) * starts_per_batch, @starts.size) - 1])
  for i in 0..count {
    if i + fetch_ahead < count { uses.prefetch(batch.number(bytes, i + fetch_ahead)) }
    uses[batch.number(bytes, i)] += 1
  }
}

inline fn Batch.number(self, bytes: [u8], at: Size) -> u32 {
  claim @offset <= bytes.size and result == number_at(bytes[@offset..], @number_size, at)

  bytes.load_le32(@offset + at * @number_size) & (u32.max_value() >> (32 - 8 * @number_size))
}

fn start_at(position: u32) -> Size { Int(position) + Int(position) / ads_per_batch }

// Whether two lists pair up each of some ads with each of its words, once, in order of ad.
pub spec fn are_gathered(words: [u32], owners: [u16], ads: [List<u32>]) -> Bool {
  words.size == owners.size
    and (every i, owner in owners { owner < ads.size and ads[owner].has(words[i]) })
    and (every j in 0..words.size {
      every i in 0..j {
        owners[i] < owners[j] or owners[i] == owners[j] and words[i] != words[j]
      }
    })
    and every ad, wanted in ads {
      every word in wanted {
        any i in 0..words.size { owners[i] == ad and words[i] == word }
      }
    }
}

pub spec fn AdWords.at(self, positions: [u32]) -> List<List<u32>> {
  positions.map(position => @all.get(position) else [])
}

// Returns the words of the ads at some positions, and beside each one, which of those ads it's in.
pub simd fn AdWords.gather(self, positions: [u32]) -> (List<u32>, List<u16>) {
  require positions.size <= 1 << 16
  proved require every position in positions { position < @all.size }

  claim are_gathered(result.0, result.1, @at(positions))

  // The ads are scattered through memory, so each of the two reads is started well ahead.
  pieces = List.filled_by(positions.size, i => {
    if positions.get(i + fetch_ahead) is some(later) { @starts.prefetch(start_at(later)) }
    @piece_at(positions[i])
  })

  spec wanted = @at(positions)
  total = pieces.sum(((_, count)) => Int(count))
  var words = List.filled(total, u32(0)), ads = List.filled(total, u16(0)), done = 0
  for i, (piece, count) in pieces {
    invariant done == pieces[..i].sum(((_, count)) => Int(count))
      and 0 <= done <= total
      and words.size == total
      and ads.size == total

    if pieces.get(i + 32) is some((later, later_count)) {
      @slabs[later.slab].prefetch(later.offset)
      @slabs[later.slab].prefetch(later.offset + later_count * later.number_size)
    }

    bytes = @slabs[piece.slab][..]
    spec (first, words_before, ads_before) = (done, words[..done], ads[..done])
    for at in 0..count {
      invariant done == first + at <= total and words.size == total and ads.size == total

      words[done] = piece.number(bytes, at)
      ads[done] = u16(i)
      done += 1
    }

    proof one_more_ad(
      words[..done],
      ads[..done],
      first,
      wanted[..i + 1],
      part_of(bytes, piece.offset, bytes.size),
      piece.number_size,
    )
  }

  (words, ads)
}

// Where one ad's numbers begin, and how many it has.
inline fn AdWords.piece_at(self, position: u32) -> (Batch, u32) {
  claim if position < @all.size { result.0.spells(@slabs, result.1, @all[position]) }

  (batch, at) = (@batches[position / ads_per_batch], start_at(position))
  proof if position < @all.size {
    spec b = position / ads_per_batch
    spelling_moves(
      @slabs[batch.slab],
      batch.offset,
      @batch_ends[b],
      batch.number_size,
      @starts[at],
      @starts[at + 1],
      @all[position],
    )
  }

  (
    Batch { ..batch, offset: batch.offset + @starts[at] * batch.number_size },
    @starts[at + 1] - @starts[at],
  )
}
