// Keeps each ad's words, as numbers, until the index is built.
//
// Looking a word up usually misses the cache, so that isn't done as each ad is added. Its keys go
// into a draft, and several drafts are then looked up together, on all cores. drafts.stet does
// the lookups, and ad_words.stet keeps the numbers.

part proofs/word_log

import ./ad_words { AdWords, batch_ads_of }
import ./drafts { Draft, Vocabulary, ads_per_batch, are_filled, are_keys_of }
import ./keys { Key, Spellings, are_keys }

const drafts_per_round = 32

// One ad's words, as they were given.
pub data Wording { words: List<Text> }

// Whether an ad has all of some words, and none of some others.
pub spec fn Wording.matches(self, words: [Str], without: [Str]) -> Bool {
  (every word in words { @words.has(word) }) and every word in without { not @words.has(word) }
}

// The drafts before filling are full.
pub type WordLog {
  spellings: Spellings,
  vocabulary: Vocabulary,
  settled: AdWords,
  drafts: List<Draft>,
  filling: Size,

  // Each ad's words as they were given, and their keys.
  pub readonly ads: ProofOnly<List<Wording>> = proof_only([]),
  keyed: ProofOnly<List<List<Key>>> = proof_only([]),
}
  claim are_keyed(@ads, @keyed, @spellings) and are_numbered(@settled.all, @keyed, @vocabulary.keys)
  claim @settled.is_at_round_end() and @filling < @drafts.size <= drafts_per_round
  claim are_drafted(@drafts[..@filling + 1], @keyed, @settled.all.size)
  claim @drafts[@filling].ends.size < ads_per_batch
  claim every at in @filling + 1..@drafts.size { @drafts[at].ends.size == 0 }

pub fn WordLog.new() -> WordLog {
  claim result.ads.size == 0

  WordLog {
    spellings: Spellings(),
    vocabulary: Vocabulary(),
    settled: AdWords(),
    drafts: [Draft()],
    filling: 0,
  }
}

// Adds the next ad's words.
pub fn WordLog.add(edit self, words: [Str]) {
  claim @ads == old @ads + [Wording { words }]

  edit draft = @drafts[@filling]
  draft.add(words, edit @spellings)
  spec keys = draft.keys_of(draft.ends.size - 1)
  @ads = proof_only(@ads + [Wording { words }])
  @keyed = proof_only(@keyed + [keys])
  is_full = draft.ends.size == ads_per_batch
  prove are_drafted(@drafts[..@filling + 1], @keyed, @settled.all.size)
  if not is_full { return }
  @filling += 1
  if @filling == drafts_per_round {
    settle(edit @drafts, edit @vocabulary, edit @settled, @keyed)
    @filling = 0
  } else if @filling == @drafts.size {
    @drafts.push(Draft())
  }
}

// Turns the drafts into batches, and empties them.
fn settle(
  edit drafts: [Draft],
  edit vocabulary: Vocabulary,
  edit settled: AdWords,
  keyed: ProofOnly<List<List<Key>>>,
) {
  proved require settled.is_at_round_end() and are_drafted(drafts, keyed, settled.all.size)
  proved require are_numbered(settled.all, keyed, vocabulary.keys)

  claim settled.all.size == keyed.size and are_numbered(settled.all, keyed, vocabulary.keys)
  claim settled.batches.size == old settled.batches.size + drafts.size
  claim every draft in drafts { draft.ends.size == 0 }

  drafts.parallel_each((i, edit draft) => {
    invariant every k in 0..i { drafts[k].is_looked_up(vocabulary.keys, 0) }

    draft.look_up(vocabulary)
  })

  for edit draft in drafts { draft.add_unknown(edit vocabulary) }

  number_size = max(u32(vocabulary.keys.size).bit_width().ceil_div(8), 1)
  spec first = settled.all.size
  spec added = range_list(0, keyed.size - first).map(ad => numbers_in(drafts, ad))
  proof drafts_are_numbered(drafts, keyed, first, vocabulary.keys, added)
  settled.add(drafts, number_size, proof_only(added))
  for edit draft in drafts { draft.clear() }
}

// keys has the key for each word's number.
pub data Logged { words: AdWords, keys: List<Key>, spellings: Spellings }

// Whether the ad at each position has the keys of its words, and no other word's.
pub spec fn Logged.lists(self, ads: [Wording]) -> Bool {
  are_keys(@keys)
    and @words.all.size == ads.size
    and every position, ad in ads { are_numbers_of(ad, @words.all[position], @keys, @spellings) }
}

pub spec fn are_numbers_of(ad: Wording, numbers: [u32], keys: [Key], spellings: Spellings) -> Bool {
  numbers.size == ad.words.size and every i, word in ad.words {
    numbers[i] < keys.size and spellings.get(word) == keys[numbers[i]]
  }
}

pub fn WordLog.finish(take self) -> Logged {
  claim result.lists(@ads)

  WordLog { spellings, vocabulary, settled, drafts, filling, keyed, .. } = take self
  var last = drafts, words = settled, known = vocabulary
  settle(edit last[..filling + 1], edit known, edit words, keyed)
  Logged { words, keys: known.into_keys(), spellings }
}
