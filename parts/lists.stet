// Every word's list of ads, packed into a few runs of bytes.

import parallel
import ./dense { DenseList }
import ./keys { KeyTable, Spellings }
import ./postings { Postings, Ranking, Signed }
import ./signatures { Bit, column_count, column_size, write_columns }
import ./sparse { SparseList, padding }
import ./word_log { Logged }

// A word gets a bitmap if at least one ad in this many has it. That takes no more room than a
// sparse list would, and it lets a search test 64 ads at once.
const dense_ratio = 16

pub type AdList = sparse(SparseList) | dense(DenseList)

// The commonest word has rank 0. place has the tier that the word's list is stored in, and under
// that, where in the tier it starts.
pub type Word { pub readonly rank: u32, count: u32, place: Int }

const offset_bits = 48

// Each tier is allocated as the build reaches it, when the ones before have freed some memory.
pub type WordLists {
  ad_count: u32,
  spellings: Spellings,
  words: KeyTable<Word>,
  tiers: List<List<u8>>,
}

// order has the position in the log of each ad, by its number.
pub fn WordLists.new(take logged: Logged, take order: List<u32>) -> WordLists {
  Logged { words, keys, spellings } = take logged
  ad_count = u32(order.size)
  uses = words.count_uses(keys.size)
  ranking = Ranking(uses, max(uses.sum(count => Int(count)) / group_count, smallest_group))
  var postings = Postings(words, order, ranking)

  // Only the groups in this range have lists with signatures.
  (counts, bounds) = (ranking.counts[..], ranking.group_bounds[..])
  end_signed = bounds[..bounds.size - 1].partition_point(first => counts[first] >= fewest_signed)
  first_signed = bounds[1..=end_signed].partition_point(end => is_dense(counts[end - 1], ad_count))

  var tiers = List<List<u8>>(), places = List<Int>(), so_far = List.filled(ad_count, u64(0))
  for tier in 0..ranking.tier_count() {
    signed = postings.sign(ranking, tier, first_signed, end_signed, edit so_far)
    if ranking.groups_of(tier).1 >= end_signed { so_far = [] }
    tiers.push(stored_tier(postings, signed, ranking, tier, ad_count, edit places))
    postings.free(tier)
  }

  ranked_keys = parallel.map(ranking.words, word => keys[word])
  by_key = KeyTable.of(
    ranked_keys,
    keys.size * 3 / 2,
    Word { rank: 0, count: 0, place: 0 },
    rank => {
      Word { rank: u32(rank), count: counts[rank], place: places[rank] }
    },
  )

  WordLists { ad_count, spellings, words: by_key, tiers }
}

// Writes a tier's lists, and appends where each one is to places.
fn stored_tier(
  postings: Postings,
  signed: Signed,
  ranking: Ranking,
  tier: Size,
  ad_count: u32,
  edit places: List<Int>,
) -> List<u8> {
  // Each group's lists are followed by padding, so that it can be written apart from the others.
  (first, end) = ranking.groups_of(tier)
  var bounds: List<Size> = [0], size: Size = 0
  for group in first..end {
    for count in ranking.counts[ranking.group_bounds[group]..ranking.group_bounds[group + 1]] {
      places.push((tier << offset_bits) + size)
      size += size_for(count, ad_count)
    }

    size += padding
    bounds.push(size)
  }

  var storage = List.filled(size, u8(0))
  parallel.parts(edit storage, bounds, (i, edit part) => {
    lists = postings.lists_of(ranking, first + i, signed)
    for word in 0..lists.starts.size - 1 {
      at = offset_of(places[ranking.group_bounds[first + i] + word]) - bounds[i]
      write(edit part[at..], lists.numbers_of(word), lists.signatures_of(word), ad_count)
    }
  })

  storage
}

fn offset_of(place: Int) -> Size { place & ((1 << offset_bits) - 1) }

// What's stored for a word, and all that follows it in its tier.
inline fn WordLists.storage(self, word: Word) -> [u8] {
  @tiers[word.place >> offset_bits][offset_of(word.place)..]
}

// The words are cut into about this many groups, unless those would have fewer entries than this.
const group_count = 512
const smallest_group = 1 << 14

fn size_for(count: u32, ad_count: u32) -> Size {
  if is_dense(count, ad_count) {
    DenseList.size_for(ad_count)
  } else {
    SparseList.size_for(count, ad_count) + columns_size(count)
  }
}

// A sparse list comes after its columns. A short one has none, as it's as quick to look each of its
// entries up.
const fewest_signed = 64

fn columns_size(count: u32) -> Size {
  if count >= fewest_signed { column_count * column_size(count) } else { 0 }
}

fn write(edit storage: [u8], numbers: [u32], signatures: [u64], ad_count: u32) {
  if is_dense(u32(numbers.size), ad_count) {
    DenseList.write(edit storage, numbers)
  } else {
    list_at = columns_size(u32(numbers.size))
    if list_at > 0 { write_columns(edit storage, signatures) }
    SparseList.write(edit storage[list_at..], numbers, ad_count)
  }
}

// Returns none if no ad has the word.
pub fn WordLists.get(self, word: Str) -> Word? { @words.get(try @spellings.get(word)) }

pub fn WordLists.prefetch(self, word: Str) {
  if @spellings.get(word) is some(key) { @words.prefetch_run(key) }
}

// The share of all ads that have a word.
pub fn WordLists.share_of(self, word: Word) -> F32 { F32(word.count) / F32(@ad_count) }

pub fn WordLists.list_of(self, word: Word) -> AdList {
  if is_dense(word.count, @ad_count) {
    :dense(DenseList(@storage(word)))
  } else {
    :sparse(
      SparseList(@storage(word)[columns_size(word.count)..], word.count, @ad_count, proof_only([]))
    )
  }
}

// Whether a word's list has its ads' signatures. They have the bits of every commoner word, which
// is enough since the rarest of a search's words leads it.
pub fn WordLists.is_signed(self, word: Word) -> Bool {
  word.count >= fewest_signed and not is_dense(word.count, @ad_count)
}

pub fn WordLists.column(self, word: Word, bit: Bit) -> [u8] {
  require @is_signed(word)

  @storage(word)[bit * column_size(word.count)..]
}

pub fn WordLists.byte_count(self) -> Size { @tiers.sum(tier => tier.size) }

fn is_dense(count: u32, ad_count: u32) -> Bool { Int(count) * dense_ratio >= ad_count }
