// Every word's list of ads, packed into a few runs of bytes.

part proofs/lists

import parallel
import ./bits { are_zero_from, bit_at, bits_of_part }
import ./contents { Contents, numbers_are_listed }
import ./dense { DenseList, is_bitmap }
import ./keys { Key, KeyTable, Spellings, keys_differ }
import ./postings { GroupLists, Postings, Ranking, Signed, groups_per_tier }
import ./signatures {
  Bit, bit_in_column, column_count, column_size, exact_count, has_bits_of, sets_bit, write_columns,
}
import ./sparse { SparseList, is_sparse_list, padding }
import ./word_log { Logged, Wording }

// A word gets a bitmap if at least one ad in this many has it. That takes no more room than a
// sparse list would, and it lets a search test 64 ads at once.
const dense_ratio = 16

pub type AdList = sparse(SparseList) | dense(DenseList)

pub spec fn AdList.has(self, number: u32) -> Bool {
  match self {
    :sparse(list) => list.numbers.has(number)
    :dense(list) => bit_at(list.bitmap, number)
  }
}

pub spec fn AdList.is_of(self, ad_count: Int) -> Bool {
  if self is :sparse(list) { list.ad_count == ad_count }
}

// The commonest word has rank 0. place has the tier that the word's list is stored in, and under
// that, where in the tier it starts.
pub type Word { pub readonly rank: u32, count: u32, place: Int }

// No List has more than 2^48 items.
const offset_bits = 49

// Each tier is allocated as the build reaches it, when the ones before have freed some memory.
pub type WordLists {
  pub readonly ad_count: u32,
  spellings: Spellings,
  words: KeyTable<Word>,
  tiers: List<List<u8>>,

  // Each ad's words as they were given, by its number, and the same by rank.
  pub readonly ads: ProofOnly<List<Wording>>,
  pub readonly contents: ProofOnly<Contents>,
}
  claim @ads.size == @ad_count and @contents.ads.size == @ad_count
  claim every _, word in @words.entries { word.is_stored_in(@tiers, @contents) }
  claim every text: Text { is_entry_for(text, @spellings, @words, @ads, @contents) }

// Whether the word at a rank is in just the ads that have some text among their words.
pub spec fn is_rank_of(rank: Int, text: Str, ads: [Wording], contents: Contents) -> Bool {
  every number, ad in ads { contents.has(number, rank) == ad.words.has(text) }
}

// order has the position in the log of each ad, by its number.
pub fn WordLists.new(
  take logged: Logged,
  take order: List<u32>,
  added: ProofOnly<List<Wording>>,
) -> WordLists {
  proved require logged.lists(added) and every position in order { position < added.size }

  claim result.ads == order.map(position => added[position])

  spec (given, positions) = (logged, order)
  spec ads = order.map(position => added[position])
  Logged { words, keys, spellings } = take logged
  ad_count = u32(order.size)
  uses = words.count_uses(keys.size)
  ranking = Ranking(uses, max(uses.sum(count => Int(count)) / group_count, smallest_group))
  postings = Postings(words, order, ranking)
  spec contents = postings.contents
  (tiers, places) = stored_tiers(postings, ranking, ad_count)

  ranked_keys = parallel.map(ranking.words, word => keys[word])
  blank = Word { rank: 0, count: 0, place: 0 }
  by_key = KeyTable.of(ranked_keys, keys.size * 3 / 2, blank, rank => {
    Word { rank: u32(rank), count: ranking.counts[rank], place: places[rank] }
  })

  prove every text: Text { is_entry_for(text, spellings, by_key, ads, contents) } by {
    finds_its_ads(text, given, added, positions, ranking, by_key)
  }

  WordLists {
    ad_count,
    spellings,
    words: by_key,
    tiers,
    ads: proof_only(ads),
    contents: proof_only(contents),
  }
}

// Returns the tiers, and each rank's place in them.
fn stored_tiers(
  take postings: Postings,
  ranking: Ranking,
  ad_count: u32,
) -> (List<List<u8>>, List<Int>) {
  proved require postings.group_bounds == ranking.group_bounds and postings.freed_count == 0
  proved require postings.contents.ads.size == ad_count

  claim result.1.size == ranking.counts.size
  claim are_stored(result.0, result.1, ranking.counts, postings.contents)

  (first_signed, end_signed) = signed_groups(ranking, ad_count)
  var tiers = List<List<u8>>(), places = List<Int>(), so_far = List.filled(ad_count, u64(0))
  for tier in 0..ranking.tier_count() {
    invariant places.size
      == ranking.group_bounds[min(tier * groups_per_tier, ranking.group_count())]

    signed = postings.sign(ranking, tier, first_signed, end_signed, edit so_far)
    if ranking.groups_of(tier).1 >= end_signed { so_far = [] }
    tiers.push(stored_tier(postings, signed, ranking, tier, ad_count, edit places))
    postings.free(tier)
  }

  (tiers, places)
}

// Returns the first of the groups that have lists with signatures, and the one after the last.
fn signed_groups(ranking: Ranking, ad_count: u32) -> (Size, Size) {
  claim result.0 <= result.1 <= ranking.group_count()
  claim every group in 0..ranking.group_count() {
    if needs_signatures(ranking, group, ad_count) { result.0 <= group < result.1 }
  }

  (counts, bounds) = (ranking.counts[..], ranking.group_bounds[..])
  end_signed = bounds[..bounds.size - 1].partition_point(first => counts[first] >= fewest_signed)
  first_signed = bounds[1..=end_signed].partition_point(end => is_dense(counts[end - 1], ad_count))
  (first_signed, end_signed)
}

// Writes a tier's lists, and appends where each one is to places.
fn stored_tier(
  postings: Postings,
  signed: Signed,
  ranking: Ranking,
  tier: Size,
  ad_count: u32,
  edit places: List<Int>,
) -> List<u8> {
  spec first_group = tier * groups_per_tier
  spec end_group = min(first_group + groups_per_tier, ranking.group_count())
  proved require postings.group_bounds == ranking.group_bounds
    and postings.contents.ads.size == ad_count
  proved require postings.freed_count <= tier < ranking.tier_count()
    and places.size == ranking.group_bounds[first_group]
  proved require every group in first_group..end_group {
    if needs_signatures(ranking, group, ad_count) { postings.has_signatures(signed, group) }
  }

  claim places.size == ranking.group_bounds[end_group] and (old places).is_prefix_of(places)
  claim every rank in old places.size..places.size {
    places[rank] >> offset_bits == tier
      and is_stored(result, offset_of(places[rank]), postings.contents, rank, ranking.counts[rank])
  }

  // Each group's lists are followed by padding, so that it can be written apart from the others.
  (first, end) = ranking.groups_of(tier)
  var bounds: List<Size> = [0]
  for group in first..end {
    invariant bounds.size == group - first + 1 and every j in 0..bounds.size {
      every i in 0..j { bounds[i] <= bounds[j] }
    }

    invariant places.size == ranking.group_bounds[group] and (old places).is_prefix_of(places)
    invariant every done in first..group {
      are_placed(places, (tier << offset_bits) + bounds[done - first], ranking, done, ad_count)
    }

    var size = bounds[group - first]
    spec earlier = places
    for word, count in ranking.counts_of(group) {
      invariant size
        == bounds[group - first] + size_before(ranking.counts_of(group), word, ad_count)
      invariant places.size == ranking.group_bounds[group] + word and earlier.is_prefix_of(places)
      invariant every k in 0..word {
        places[ranking.group_bounds[group] + k]
          == (tier << offset_bits)
            + bounds[group - first]
            + size_before(ranking.counts_of(group), k, ad_count)
      }

      places.push((tier << offset_bits) + size)
      size += size_for(count, ad_count)
    }

    bounds.push(size + padding)
  }

  var storage = List.filled(bounds[end - first], u8(0))
  parallel.parts(edit storage, bounds, (i, edit part) => {
    invariant storage.size == bounds[end - first]
      and 0 <= i <= end - first
      and are_zero_from(storage, bounds[i])
    invariant every k in 0..i {
      is_group(storage[bounds[k]..bounds[k + 1]], postings.contents, ranking, first + k)
    }

    write_group(edit part, postings, signed, ranking, first + i, ad_count)
  })

  proof tier_is_stored(storage, bounds, places, tier, postings.contents, ranking, first)
  storage
}

fn write_group(
  edit storage: [u8],
  postings: Postings,
  signed: Signed,
  ranking: Ranking,
  group: Size,
  ad_count: u32,
) {
  require group < ranking.group_count()
  proved require postings.group_bounds == ranking.group_bounds
    and postings.contents.ads.size == ad_count
  proved require postings.freed_count <= group / groups_per_tier and are_zero_from(storage, 0)
  proved require if needs_signatures(ranking, group, ad_count) {
    postings.has_signatures(signed, group)
  }

  claim is_group(storage, postings.contents, ranking, group)

  lists = postings.lists_of(ranking, group, signed)
  counts = ranking.counts_of(group)
  spec (contents, first) = (postings.contents, ranking.group_bounds[group])
  var at: Size = 0
  for word, count in counts {
    invariant at == size_before(counts, word, ad_count) and are_zero_from(storage, at)
    invariant every k in 0..word {
      size_before(counts, k + 1, ad_count) <= at
        and is_stored(storage, size_before(counts, k, ad_count), contents, first + k, counts[k])
    }

    (numbers, signatures) = (lists.numbers_of(word), lists.signatures_of(word))
    write(
      edit storage[at..],
      numbers,
      signatures,
      ad_count,
      proof_only(contents),
      proof_only(first + word),
    )

    at += size_for(count, ad_count)
  }
}

fn offset_of(place: Int) -> Size { place & ((1 << offset_bits) - 1) }

// What's stored for a word, and all that follows it in its tier.
inline fn WordLists.storage(self, word: Word) -> [u8] {
  @tiers[word.place >> offset_bits][offset_of(word.place)..]
}

// The words are cut into about this many groups, unless those would have fewer entries than this.
const group_count = 512
const smallest_group = 1 << 14

fn size_for(count: u32, ad_count: u32) -> Size {
  claim result == size_of(count, ad_count)

  if is_dense(count, ad_count) {
    DenseList.size_for(ad_count)
  } else {
    SparseList.size_for(count, ad_count) + columns_size(count)
  }
}

// A sparse list comes after its columns. A short one has none, as it's as quick to look each of its
// entries up.
const fewest_signed = 64

fn columns_size(count: u32) -> Size {
  if count >= fewest_signed { column_count * column_size(count) } else { 0 }
}

fn has_columns(count: u32, ad_count: u32) -> Bool {
  count >= fewest_signed and not is_dense(count, ad_count)
}

fn write(
  edit storage: [u8],
  numbers: [u32],
  signatures: [u64],
  ad_count: u32,
  contents: ProofOnly<Contents>,
  rank: ProofOnly<Int>,
) {
  proved require contents.ads.size == ad_count
    and numbers == contents.numbers(rank)
    and numbers.size <= ad_count
  proved require are_zero_from(storage, 0)
  proved require if has_columns(u32(numbers.size), ad_count) {
    signatures.size == numbers.size
      and every entry, number in numbers { contents.is_signature(signatures[entry], number, rank) }
  }

  spec size = size_of(u32(numbers.size), ad_count)
  claim size <= storage.size
    and is_list(storage[..size], contents, rank)
    and are_zero_from(storage, size)

  if is_dense(u32(numbers.size), ad_count) {
    DenseList.write(edit storage[..DenseList.size_for(ad_count)], numbers)
  } else {
    list_at = columns_size(u32(numbers.size))
    if list_at > 0 { write_columns(edit storage, signatures) }
    spec with_columns = storage
    SparseList.write(edit storage[list_at..], numbers, ad_count)
    proof if list_at > 0 {
      columns_are_written(with_columns, signatures, contents, rank)
    }
  }
}

// Returns none if no ad has the word.
pub fn WordLists.get(self, text: Str) -> Word? {
  claim match result {
    some(word) => @has(word) and is_rank_of(word.rank, text, @ads, @contents)
    none => every ad in @ads { not ad.words.has(text) }
  }

  @words.get(try @spellings.get(text))
}

// Returns every word that some ad has.
pub fn WordLists.vocabulary(self) -> List<Text> {
  claim every ad in @ads {
    every word in ad.words { result.has(word) }
  }

  @spellings.words_for(@words.keys())
}

// Whether a word is one that get returns.
pub spec fn WordLists.has(self, word: Word) -> Bool { word.is_stored_in(@tiers, @contents) }

pub fn WordLists.prefetch(self, word: Str) {
  if @spellings.get(word) is some(key) { @words.prefetch_run(key) }
}

// The share of all ads that have a word.
pub fn WordLists.share_of(self, word: Word) -> F32 { F32(word.count) / F32(@ad_count) }

pub fn WordLists.list_of(self, word: Word) -> AdList {
  proved require @has(word)

  claim result.is_of(@ads.size)
  claim every number in 0..@ads.size { result.has(u32(number)) == @contents.has(number, word.rank) }
  claim if result is :sparse(list) { list.numbers == @contents.numbers(word.rank) }

  storage = @storage(word)
  proof numbers_are_listed(@contents, word.rank)
  spec size = size_of(word.count, @ad_count)
  prove size <= storage.size and is_list(storage[..size], @contents, word.rank)
  if is_dense(word.count, @ad_count) {
    :dense(DenseList(storage))
  } else {
    list_at = columns_size(word.count)
    :sparse(
      SparseList(
        storage[list_at..],
        word.count,
        @ad_count,
        proof_only(@contents.numbers(word.rank)),
      )
    )
  }
}

// Whether a word's list has its ads' signatures. They have the bits of every commoner word, which
// is enough since the rarest of a search's words leads it.
pub fn WordLists.is_signed(self, word: Word) -> Bool { has_columns(word.count, @ad_count) }

// Whether some bits, from a start on, are one column of the signatures in a word's list.
pub spec fn is_column(bits: [u8], start: Int, bit: Int, contents: Contents, lead: Int) -> Bool {
  every entry, number in contents.numbers(lead) {
    // A signature never rules out an ad that has the word.
    (every rank in 0..lead {
      if contents.has(number, rank) and sets_bit(rank, bit) { bit_at(bits, start + entry) }
    })
      // An exact bit is set for no other ad.
      and if bit < exact_count and bit_at(bits, start + entry) { contents.has(number, bit) }
  }
}

pub fn WordLists.column(self, word: Word, bit: Bit) -> [u8] {
  require @is_signed(word)
  proved require @has(word)

  claim is_column(result, 0, bit, @contents, word.rank)

  storage = @storage(word)
  proof column_reads_back(storage, bit, @contents, word.rank)
  storage[bit * column_size(word.count)..]
}

pub fn WordLists.byte_count(self) -> Size { @tiers.sum(tier => tier.size) }

fn is_dense(count: u32, ad_count: u32) -> Bool { Int(count) * dense_ratio >= ad_count }
