// Keeps every ad's words as packed numbers in a few large slabs, and reads them back for a build.

part proofs/ad_words

import parallel
import ./drafts { Draft, ads_per_batch, are_filled, part_of }
import ./packing { NumberSize, fits, is_packed, number_at, pack_all, spell_once }

// A settled batch's words are numbers of number_size bytes, which begin at offset in a slab.
data Batch { slab: u32, offset: Size, number_size: NumberSize }

// Every ad's words, with no repeats within an ad. An ad's position is how many were added before
// it. Each batch has a start for each of its ads, counted in words, and one for its end.
pub type AdWords {
  pub readonly batches: List<Batch> = [],
  starts: List<u32> = [],
  slabs: List<List<u8>> = [],
  slab_end: Size = 0,

  // Each ad's words as they were given, and where each batch ends in its slab.
  pub readonly all: ProofOnly<List<List<u32>>> = proof_only([]),
  batch_ends: ProofOnly<List<Int>> = proof_only([]),
}
  claim @batch_ends.size == @batches.size and @starts.size == @all.size + @batches.size
  claim (@batches.size - 1) * ads_per_batch <= @all.size <= @batches.size * ads_per_batch
  claim every at, batch in @batches {
    batch.slab < @slabs.size
      and (batch.slab < @slabs.size - 1 or @batch_ends[at] <= @slab_end)
      and batch.holds(@slabs[batch.slab], @batch_ends[at], at, @starts, @all)
  }

pub fn AdWords.new() -> AdWords {
  claim result.all.size == 0 and result.is_at_round_end()

  AdWords {}
}

const starts_per_batch = ads_per_batch + 1

// Slabs double until they're about this large. They then get huge pages, and go back to the system
// as soon as they're freed.
const usual_slab_size = 64 << 20

// Packs some drafts into the last slab, as a batch each. added is their ads' numbers.
pub fn AdWords.add(
  edit self,
  drafts: [Draft],
  number_size: NumberSize,
  added: ProofOnly<List<List<u32>>>,
) {
  proved require @is_at_round_end() and are_ready(drafts, added, number_size)

  claim @all == old @all + added and @batches.size == old @batches.size + drafts.size

  // Each number is stored and loaded as four bytes, so a batch has some to spare at its end.
  sizes = drafts.map(draft => draft.key_count() * number_size + 4)
  @make_room(sizes.sum())
  slab = @slabs.size - 1
  var bounds: List<Size> = [@slab_end]
  for i, size in sizes {
    invariant bounds.size == i + 1 and bounds[0] == @slab_end
    invariant every k in 0..i + 1 {
      every j in 0..k { bounds[j] <= bounds[k] }
    }

    bounds.push(bounds[i] + size)
  }

  spec roomy = self
  starts = pack_all(drafts, number_size, bounds, edit @slabs[slab])
  for i, batch_starts in starts {
    invariant @batches
      == roomy.batches
        + range_list(0, i).map(k => Batch { slab: u32(slab), offset: bounds[k], number_size })
    invariant @starts.size == roomy.starts.size + min(i * ads_per_batch, added.size) + i
    invariant roomy.starts.is_prefix_of(@starts)
    invariant every k in 0..i {
      batch_starts_of(@starts, roomy.batches.size + k) == starts[k]
    }

    @batches.push(Batch { slab: u32(slab), offset: bounds[i], number_size })
    @starts.extend(batch_starts)
  }

  @slab_end = bounds[drafts.size]
  @all = proof_only(@all + added)
  @batch_ends = proof_only(@batch_ends + bounds[1..])
  prove every at in 0..roomy.batches.size {
    @slabs[@batches[at].slab][@batches[at].offset..@batch_ends[at]]
        == roomy.slabs[@batches[at].slab][@batches[at].offset..@batch_ends[at]]
      and batch_starts_of(@starts, at) == batch_starts_of(roomy.starts, at)
      and batch_ads_of(@all, at) == batch_ads_of(roomy.all, at)
  }

  prove every k in 0..drafts.size {
    batch_ads_of(@all, roomy.batches.size + k) == batch_ads_of(added, k)
  }
}

// Starts a new slab, unless the last has room.
fn AdWords.make_room(edit self, size: Size) {
  claim @all == old @all and @batches == old @batches

  if @slab_end + size <= (@slabs.last()?.size else 0) { return }
  so_far = @slabs.sum(slab => slab.size)
  @slabs.push(new_slab(size + min(so_far, usual_slab_size)))
  @slab_end = 0
}

// The system clears a huge page when it's first written, and a round only fills part of one. So
// they're all touched now, when every core can help.
fn new_slab(size: Size) -> List<u8> {
  var slab = List.filled(size, u8(0))
  slab.parallel_chunks(2 << 20, (_, edit page) => { page[page.size - 1] = 1 })
  slab
}

// Reading the words back

// A loop that does little for each item has to fetch this many ahead, for memory to answer in time.
// Copying an ad's words is more work, so that loop needs fewer.
const fetch_ahead = 128
const pieces_ahead = 32

// The batches are counted in parts, side by side. Each part has its own count for every word, which
// has to be cleared and then added in. So a part needs many batches to be worth that, and there are
// no more parts than the four cores that this was tuned on.
const batches_per_part = 32
const max_parts = 4

// Returns how many ads use each word.
pub fn AdWords.count_uses(self, word_count: Size) -> List<u32> {
  claim result.size == word_count

  parallel.fold(
    @batches.size,
    min(1 + @batches.size / batches_per_part, max_parts),
    List.filled(word_count, u32(0)),
    (edit uses, at) => @count_batch(at, edit uses),
    (edit uses, take more) => {
      for word, count in more { uses[word] += count }
    },
  )
}

simd fn AdWords.count_batch(self, at: Size, edit uses: [u32]) {
  batch = @batches[at]
  bytes = @slabs[batch.slab][..]
  count = Int(@starts[min((at + 1) * starts_per_batch, @starts.size) - 1])
  for i in 0..count {
    if i + fetch_ahead < count { uses.prefetch(batch.number(bytes, i + fetch_ahead)) }
    uses[batch.number(bytes, i)] += 1
  }
}

inline fn Batch.number(self, bytes: [u8], at: Size) -> u32 {
  claim @offset <= bytes.size and result == number_at(bytes[@offset..], @number_size, at)

  bytes.load_le32(@offset + at * @number_size) & (u32.max_value() >> (32 - 8 * @number_size))
}

fn start_at(position: u32) -> Size { Int(position) + Int(position) / ads_per_batch }

// Whether two lists pair up each of some ads with each of its words, once, in order of ad.
pub spec fn are_gathered(words: [u32], owners: [u16], ads: [List<u32>]) -> Bool {
  words.size == owners.size
    and (every i, owner in owners { owner < ads.size and ads[owner].has(words[i]) })
    and (every j in 0..words.size {
      every i in 0..j {
        owners[i] < owners[j] or owners[i] == owners[j] and words[i] != words[j]
      }
    })
    and every ad, wanted in ads {
      every word in wanted {
        any i in 0..words.size { owners[i] == ad and words[i] == word }
      }
    }
}

pub spec fn AdWords.at(self, positions: [u32]) -> List<List<u32>> {
  positions.map(position => @all.get(position) else [])
}

// Returns the words of the ads at some positions, and beside each one, which of those ads it's in.
pub simd fn AdWords.gather(self, positions: [u32]) -> (List<u32>, List<u16>) {
  require positions.size <= 1 << 16
  proved require every position in positions { position < @all.size }

  claim are_gathered(result.0, result.1, @at(positions))

  // The ads are scattered through memory, so each of the two reads is started well ahead.
  pieces = List.filled_by(positions.size, i => {
    if positions.get(i + fetch_ahead) is some(later) { @starts.prefetch(start_at(later)) }
    @piece_at(positions[i])
  })

  spec wanted = @at(positions)
  total = pieces.sum(((_, count)) => Int(count))
  var words = List.filled(total, u32(0)), ads = List.filled(total, u16(0)), done = 0
  for i, (piece, count) in pieces {
    invariant done == pieces[..i].sum(((_, count)) => Int(count))
      and 0 <= done <= total
      and words.size == total
      and ads.size == total

    if pieces.get(i + pieces_ahead) is some((later, later_count)) {
      @slabs[later.slab].prefetch(later.offset)
      @slabs[later.slab].prefetch(later.offset + later_count * later.number_size)
    }

    bytes = @slabs[piece.slab][..]
    spec (first, words_before, ads_before) = (done, words[..done], ads[..done])
    for at in 0..count {
      invariant done == first + at <= total and words.size == total and ads.size == total

      words[done] = piece.number(bytes, at)
      ads[done] = u16(i)
      done += 1
    }

    proof one_more_ad(
      words[..done],
      ads[..done],
      first,
      wanted[..i + 1],
      part_of(bytes, piece.offset, bytes.size),
      piece.number_size,
    )
  }

  (words, ads)
}

// Where one ad's numbers begin, and how many it has.
inline fn AdWords.piece_at(self, position: u32) -> (Batch, u32) {
  claim if position < @all.size { result.0.spells(@slabs, result.1, @all[position]) }

  (batch, at) = (@batches[position / ads_per_batch], start_at(position))
  proof if position < @all.size {
    spec b = position / ads_per_batch
    spelling_moves(
      @slabs[batch.slab],
      batch.offset,
      @batch_ends[b],
      batch.number_size,
      @starts[at],
      @starts[at + 1],
      @all[position],
    )
  }

  (
    Batch { ..batch, offset: batch.offset + @starts[at] * batch.number_size },
    @starts[at + 1] - @starts[at],
  )
}
