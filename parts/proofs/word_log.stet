// What an ad's words are at each stage: as text, as keys, as numbers and as packed bytes.

part of word_log

spec fn are_keyed(ads: [Wording], keyed: [List<Key>], spellings: Spellings) -> Bool {
  keyed.size == ads.size
    and every position, ad in ads { are_keys_of(ad.words, keyed[position], spellings) }
}

spec fn stand_for(numbers: [u32], keys: [Key], known: [Key]) -> Bool {
  numbers.size == keys.size
    and every i, number in numbers { number < known.size and known[number] == keys[i] }
}

// Whether the first ads have the numbers of their keys.
spec fn are_numbered(numbered: [List<u32>], keyed: [List<Key>], known: [Key]) -> Bool {
  numbered.size <= keyed.size
    and every position, numbers in numbered { stand_for(numbers, keyed[position], known) }
}

spec fn all_fit(numbers: [u32], size: NumberSize) -> Bool {
  every number in numbers { number < 1 << (8 * size) }
}

spec fn fits(draft: Draft, size: NumberSize) -> Bool {
  draft.used_count() <= draft.numbers.size and all_fit(draft.numbers[..draft.used_count()], size)
}

// Whether drafts have the keys of the ads from some position on.
spec fn are_drafted(drafts: [Draft], keyed: [List<Key>], first: Int) -> Bool {
  are_filled(drafts, keyed.size - first) and every at, draft in drafts {
    every ad in 0..draft.ends.size {
      keyed.get(first + at * ads_per_batch + ad) == draft.keys_of(ad)
    }
  }
}

spec fn numbers_in(drafts: [Draft], ad: Int) -> [u32] {
  if ad < 0 or ad / ads_per_batch >= drafts.size { return [] }
  drafts[ad / ads_per_batch].numbers_of(ad % ads_per_batch)
}

spec fn are_ready(drafts: [Draft], added: [List<u32>], size: NumberSize) -> Bool {
  are_filled(drafts, added.size) and every at, draft in drafts {
    fits(draft, size) and draft.all_numbers() == batch_ads_of(added, at)
  }
}

proof fn drafts_are_numbered(
  drafts: [Draft],
  keyed: [List<Key>],
  first: Int,
  known: [Key],
  added: [List<u32>],
) {
  require 0 <= first <= keyed.size, are_drafted(drafts, keyed, first)
  require every draft in drafts { draft.is_numbered(known) }
  require added.size == keyed.size - first,
    every ad, numbers in added { numbers == numbers_in(drafts, ad) }

  claim every ad, numbers in added { stand_for(numbers, keyed[first + ad], known) }
  claim every at, draft in drafts { draft.all_numbers() == batch_ads_of(added, at) }
}

// Packed numbers

// This is -1 past the end.
spec fn number_at(bytes: [u8], size: NumberSize, at: Int) -> Int {
  opaque
  if at < 0 or (at + 1) * size > bytes.size { return -1 }
  first = at * size
  bytes[first]
    + (if size >= 2 { 0x100 * bytes[first + 1] } else { 0 })
    + (if size >= 3 { 0x1_0000 * bytes[first + 2] } else { 0 })
    + (if size >= 4 { 0x100_0000 * bytes[first + 3] } else { 0 })
}

spec fn start_alike(a: [u8], b: [u8], size: NumberSize, count: Int) -> Bool {
  every at in 0..count { number_at(a, size, at) == number_at(b, size, at) }
}

// Whether the packed numbers from start to end are some numbers without their repeats.
spec fn spell_once(bytes: [u8], size: NumberSize, start: Int, end: Int, numbers: [u32]) -> Bool {
  0 <= start <= end
    and (every at in start..end {
      any number in numbers { number_at(bytes, size, at) == number }
    })
    and (every number in numbers {
      any at in start..end { number_at(bytes, size, at) == number }
    })
    and every j in start..end {
      every i in start..j { number_at(bytes, size, i) != number_at(bytes, size, j) }
    }
}

spec fn is_packed(bytes: [u8], size: NumberSize, starts: [u32], ads: [List<u32>]) -> Bool {
  opaque
  starts.size == ads.size + 1
    and every ad, numbers in ads { spell_once(bytes, size, starts[ad], starts[ad + 1], numbers) }
}

spec fn batch_starts_of(starts: [u32], at: Int) -> [u32] {
  part_of(starts, at * starts_per_batch, min((at + 1) * starts_per_batch, starts.size))
}

spec fn batch_ads_of(ads: [List<u32>], at: Int) -> [List<u32>] {
  part_of(ads, at * ads_per_batch, min((at + 1) * ads_per_batch, ads.size))
}

spec fn Batch.holds(self, slab: [u8], end: Int, at: Int, starts: [u32], ads: [List<u32>]) -> Bool {
  @offset <= end <= slab.size
    and is_packed(
      slab[@offset..end],
      @number_size,
      batch_starts_of(starts, at),
      batch_ads_of(ads, at),
    )
}

// Whether the first count numbers from the batch's offset are those of one ad.
spec fn Batch.spells(self, slabs: [List<u8>], count: Int, numbers: [u32]) -> Bool {
  @slab < slabs.size
    and spell_once(
      part_of(slabs[@slab], @offset, slabs[@slab].size),
      @number_size,
      0,
      count,
      numbers,
    )
}

spec fn AdWords.is_at_round_end(self) -> Bool { @all.size == @batches.size * ads_per_batch }

proof fn one_more_number(
  before: [u8],
  after: [u8],
  size: NumberSize,
  start: Int,
  end: Int,
  numbers: [u32],
  number: u32,
) {
  require spell_once(before, size, start, end, numbers), start_alike(after, before, size, end)
  require number_at(after, size, end) == number

  claim spell_once(after, size, start, end + Int(not numbers.has(number)), numbers + [number])
}

// An ad's numbers can be counted from its own first one, and read without the batch's end.
proof fn spelling_moves(
  slab: [u8],
  offset: Int,
  limit: Int,
  size: NumberSize,
  start: Int,
  end: Int,
  numbers: [u32],
) {
  require 0 <= offset <= limit <= slab.size,
    spell_once(slab[offset..limit], size, start, end, numbers)

  spec moved = part_of(slab, offset + start * size, slab.size)
  claim spell_once(moved, size, 0, end - start, numbers)
}

proof fn one_more_ad(
  words: [u32],
  owners: [u16],
  first: Int,
  ads: [List<u32>],
  bytes: [u8],
  size: NumberSize,
) {
  require 0 <= first <= words.size == owners.size, ads.size >= 1
  require are_gathered(words[..first], owners[..first], ads[..ads.size - 1])
  require spell_once(bytes, size, 0, words.size - first, ads[ads.size - 1])
  require every k in first..words.size {
    owners[k] == ads.size - 1 and words[k] == number_at(bytes, size, k - first)
  }

  claim are_gathered(words, owners, ads)
}
