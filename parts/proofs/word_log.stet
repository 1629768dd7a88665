// What an ad's words are at each stage: as text, as keys and as numbers.

part of word_log

spec fn are_keyed(ads: [Wording], keyed: [List<Key>], spellings: Spellings) -> Bool {
  keyed.size == ads.size
    and every position, ad in ads { are_keys_of(ad.words, keyed[position], spellings) }
}

spec fn stand_for(numbers: [u32], keys: [Key], known: [Key]) -> Bool {
  numbers.size == keys.size
    and every i, number in numbers { number < known.size and known[number] == keys[i] }
}

// Whether the first ads have the numbers of their keys.
spec fn are_numbered(numbered: [List<u32>], keyed: [List<Key>], known: [Key]) -> Bool {
  numbered.size <= keyed.size
    and every position, numbers in numbered { stand_for(numbers, keyed[position], known) }
}

// Whether drafts have the keys of the ads from some position on.
spec fn are_drafted(drafts: [Draft], keyed: [List<Key>], first: Int) -> Bool {
  are_filled(drafts, keyed.size - first) and every at, draft in drafts {
    every ad in 0..draft.ends.size {
      keyed.get(first + at * ads_per_batch + ad) == draft.keys_of(ad)
    }
  }
}

spec fn numbers_in(drafts: [Draft], ad: Int) -> [u32] {
  if ad < 0 or ad / ads_per_batch >= drafts.size { return [] }
  drafts[ad / ads_per_batch].numbers_of(ad % ads_per_batch)
}

proof fn drafts_are_numbered(
  drafts: [Draft],
  keyed: [List<Key>],
  first: Int,
  known: [Key],
  added: [List<u32>],
) {
  require 0 <= first <= keyed.size, are_drafted(drafts, keyed, first)
  require every draft in drafts { draft.is_numbered(known) }
  require added.size == keyed.size - first,
    every ad, numbers in added { numbers == numbers_in(drafts, ad) }

  claim every ad, numbers in added { stand_for(numbers, keyed[first + ad], known) }
  claim every at, draft in drafts { draft.all_numbers() == batch_ads_of(added, at) }
}
