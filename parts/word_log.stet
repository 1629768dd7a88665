// Keeps each ad's words, as numbers, until the index is built.
//
// Looking a word up usually misses the cache, so that isn't done as each ad is added. Its keys go
// into a draft, and several drafts are then looked up together, on all cores.

import masks
import parallel
import sorted/numbers { sort_u32s }
import ./keys { Key, KeyTable, Spellings, are_keys, no_key }

const ads_per_batch = 1024
const drafts_per_round = 32

// A batch of ads as they were added. ends says where each ad's keys end, and any past the last
// are left from an earlier round. Once they've been looked up, numbers has their words' numbers,
// apart from those at the positions in unknown.
type Draft {
  ends: List<u32> = [],
  keys: List<Key> = [],
  numbers: List<u32> = [],
  unknown: List<u32> = [],
}

fn Draft.key_count(self) -> Size { @ends.last() else 0 }

type NumberSize = Int where 1 <= it <= 4

// A settled batch's words are numbers of number_size bytes, which begin at offset in a slab.
data Batch { slab: u32, offset: Size, number_size: NumberSize }

// Every ad's words, with no repeats within an ad. An ad's position is how many were added before
// it. Each batch has a start for each of its ads, counted in words, and one for its end.
pub type AdWords { batches: List<Batch>, starts: List<u32>, slabs: List<List<u8>>, slab_end: Size }

const starts_per_batch = ads_per_batch + 1

// Slabs double until they're about this large. They then get huge pages, and go back to the system
// as soon as they're freed.
const usual_slab_size = 64 << 20

// Words are numbered in the order that they were first used.
type Vocabulary { keys: List<Key>, numbers: KeyTable<u32> }
  claim every number, key in @keys {
    @numbers.entries.get(key) is some(found) and found == number and key.high != 0
  }
  claim every key, number in @numbers.entries { @keys.get(number) == key }

// The drafts before filling are full.
pub type WordLog {
  spellings: Spellings,
  vocabulary: Vocabulary,
  settled: AdWords,
  drafts: List<Draft>,
  filling: Size,
}

pub fn WordLog.new() -> WordLog {
  vocabulary = Vocabulary { keys: [], numbers: KeyTable(0, 0) }
  settled = AdWords { batches: [], starts: [], slabs: [], slab_end: 0 }
  WordLog { spellings: Spellings(), vocabulary, settled, drafts: [Draft {}], filling: 0 }
}

// Adds the next ad's words.
pub fn WordLog.add(edit self, words: [Str]) {
  edit draft = @drafts[@filling]
  (start, end) = (draft.key_count(), draft.key_count() + words.size)
  draft.keys.grow_to(end, no_key)
  edit keys = draft.keys[start..end]

  // Other cores read this memory last, so it takes a while to get it back.
  for at in 256..272 by 4 { keys.prefetch(at) }
  @spellings.add(words, edit keys)
  draft.ends.push(u32(end))
  if draft.ends.size < ads_per_batch { return }
  @filling += 1
  if @filling == drafts_per_round {
    @settle()
  } else if @filling == @drafts.size {
    @drafts.push(Draft {})
  }
}

// Turns the drafts into batches, and empties them.
fn WordLog.settle(edit self) {
  edit drafts = @drafts.first_items(@filling + 1)
  drafts.parallel_each((_, edit draft) => draft.look_up(@vocabulary.numbers))
  for edit draft in drafts {
    for i, at in draft.unknown {
      if draft.unknown.get(i + 8) is some(later) {
        @vocabulary.numbers.prefetch_run(draft.keys[later])
      }

      draft.numbers[at] = @vocabulary.add(draft.keys[at])
    }
  }

  @settled.add(drafts, max(u32(@vocabulary.keys.size).bit_width().ceil_div(8), 1))
  for edit draft in drafts { draft.ends.clear() }
  @filling = 0
}

// How many words ahead a slot is fetched.
const lead = 128

simd fn Draft.look_up(edit self, known: KeyTable<u32>) {
  count = @key_count()
  @numbers.grow_to(count + window_size, 0)
  @unknown.grow_to(count, 0)
  keys = @keys[..count]
  edit numbers = @numbers[..keys.size]
  edit missed = @unknown[..]

  // Most words are in their home slots. The rest are put off, so that this loop needs no branch.
  var homes = [Size(0); lead], missed_count = 0
  for i, key in keys.first_items(lead) { homes[i] = known.home(key) }
  for i, key in keys {
    (number, is_home) = known.peek(homes[i % lead], key)
    numbers[i] = number
    missed[missed_count] = u32(i)
    missed_count += Int(not is_home)
    if keys.get(i + lead) is some(later) {
      homes[i % lead] = known.home(later)
      known.prefetch(homes[i % lead])
    }
  }

  var unknown_count = 0
  for i in 0..missed_count {
    if i + 24 < missed_count { known.prefetch_run(keys[missed[i + 24]]) }
    at = missed[i]
    if known.get(keys[at]) is some(number) {
      numbers[at] = number
    } else {
      missed[unknown_count] = at
      unknown_count += 1
    }
  }

  @unknown.truncate(unknown_count)
}

fn AdWords.add(edit self, drafts: [Draft], number_size: NumberSize) {
  // Each number is stored and loaded as four bytes, so a batch has some to spare at its end.
  sizes = drafts.map(draft => draft.key_count() * number_size + 4)
  if @slab_end + sizes.sum() > (@slabs.last()?.size else 0) {
    so_far = @slabs.sum(slab => slab.size)
    @slabs.push(new_slab(sizes.sum() + min(so_far, usual_slab_size)))
    @slab_end = 0
  }

  slab = @slabs.size - 1
  var bounds: List<Size> = [@slab_end]
  for size in sizes {
    @batches.push(Batch { slab: u32(slab), offset: @slab_end, number_size })
    @slab_end += size
    bounds.push(@slab_end)
  }

  starts = parallel.map_parts(
    edit @slabs[slab],
    bounds,
    (i, edit part) => drafts[i].pack(number_size, edit part),
  )
  for batch_starts in starts { @starts.extend(batch_starts) }
}

// The system clears a huge page when it's first written, and a round only fills part of one. So
// they're all touched now, when every core can help.
fn new_slab(size: Size) -> List<u8> {
  var slab = List.filled(size, u8(0))
  slab.parallel_chunks(2 << 20, (_, edit page) => { page[page.size - 1] = 1 })
  slab
}

// An ad with up to this many words is checked for repeats by comparing each with all of them.
const window_size = 32

// Writes the ads' numbers without their repeats, and returns the starts.
simd fn Draft.pack(self, number_size: NumberSize, edit bytes: [u8]) -> List<u32> {
  var starts = List<u32>()
  var start: u32 = 0, count = 0
  starts.reserve_exact(@ends.size + 1)
  starts.push(0)
  for end in @ends {
    if end - start <= window_size {
      window = @numbers[start..][..window_size]
      for i, number in @numbers[start..end] {
        bytes.store_le32(count * number_size, number)
        count += Int(masks.bitmask_x32(k => window[k] == number).trailing_zeros() == i)
      }
    } else {
      var numbers = copy @numbers[start..end]
      sort_u32s(edit numbers)
      numbers.dedup()
      for number in numbers {
        bytes.store_le32(count * number_size, number)
        count += 1
      }
    }

    starts.push(u32(count))
    start = end
  }

  starts
}

fn Vocabulary.add(edit self, key: Key) -> u32 {
  proved require key.high != 0

  claim @keys.get(result) == key and (old @keys).is_prefix_of(@keys)

  if @numbers.get(key) is some(number) { return number }
  if 3 * @keys.size >= 2 * @numbers.home_count {
    // Common words tend to come first, so in this order they stay in their home slots.
    @numbers = KeyTable.of(@keys, max(2 * @numbers.home_count, 64), 0, number => u32(number))
  }

  number = u32(@keys.size)
  @keys.push(key)
  @numbers.add(key, number)
  number
}

// keys has the key for each word's number.
pub data Logged { words: AdWords, keys: List<Key>, spellings: Spellings }

pub fn WordLog.finish(take self) -> Logged {
  @settle()
  Logged { words: take @settled, keys: take @vocabulary.keys, spellings: take @spellings }
}

// Returns how many ads use each word.
pub fn AdWords.count_uses(self, word_count: Size) -> List<u32> {
  parallel.fold(
    @batches.size,
    1 + min(@batches.size / drafts_per_round, 3),
    List.filled(word_count, u32(0)),
    (edit uses, at) => @count_batch(at, edit uses),
    (edit uses, take more) => {
      for word, count in more { uses[word] += count }
    },
  )
}

simd fn AdWords.count_batch(self, at: Size, edit uses: [u32]) {
  batch = @batches[at]
  bytes = @slabs[batch.slab][..]
  count = Int(@starts[min((at + 1) * starts_per_batch, @starts.size) - 1])
  for i in 0..count {
    if i + lead < count { uses.prefetch(batch.number(bytes, i + lead)) }
    uses[batch.number(bytes, i)] += 1
  }
}

inline fn Batch.number(self, bytes: [u8], at: Size) -> u32 {
  bytes.load_le32(@offset + at * @number_size) & (u32.max_value() >> (32 - 8 * @number_size))
}

fn start_at(position: u32) -> Size { Int(position) + Int(position) / ads_per_batch }

// Returns the words of the ads at some positions, and beside each one, which of those ads it's in.
pub simd fn AdWords.gather(self, positions: [u32]) -> (List<u32>, List<u16>) {
  require positions.size <= 1 << 16

  // The ads are scattered through memory, so each of the two reads is started well ahead.
  var total: Size = 0
  pieces = List.filled_by(positions.size, i => {
    if positions.get(i + lead) is some(later) { @starts.prefetch(start_at(later)) }
    (batch, at) = (@batches[positions[i] / ads_per_batch], start_at(positions[i]))
    count = @starts[at + 1] - @starts[at]
    total += count
    (Batch { ..batch, offset: batch.offset + @starts[at] * batch.number_size }, count)
  })

  var words = List.filled(total, u32(0)), ads = List.filled(total, u16(0)), done = 0
  for i, (piece, count) in pieces {
    if pieces.get(i + 32) is some((later, later_count)) {
      @slabs[later.slab].prefetch(later.offset)
      @slabs[later.slab].prefetch(later.offset + later_count * later.number_size)
    }

    bytes = @slabs[piece.slab][..]
    for at in 0..count {
      words[done] = piece.number(bytes, at)
      ads[done] = u16(i)
      done += 1
    }
  }

  (words, ads)
}
