// Where each batch and each ad is in the slabs.

part of ad_words

spec fn batch_starts_of(starts: [u32], at: Int) -> [u32] {
  part_of(starts, at * starts_per_batch, min((at + 1) * starts_per_batch, starts.size))
}

pub spec fn batch_ads_of(ads: [List<u32>], at: Int) -> [List<u32>] {
  part_of(ads, at * ads_per_batch, min((at + 1) * ads_per_batch, ads.size))
}

pub spec fn are_ready(drafts: [Draft], added: [List<u32>], size: NumberSize) -> Bool {
  are_filled(drafts, added.size) and every at, draft in drafts {
    fits(draft, size) and draft.all_numbers() == batch_ads_of(added, at)
  }
}

spec fn Batch.holds(self, slab: [u8], end: Int, at: Int, starts: [u32], ads: [List<u32>]) -> Bool {
  @offset <= end <= slab.size
    and is_packed(
      slab[@offset..end],
      @number_size,
      batch_starts_of(starts, at),
      batch_ads_of(ads, at),
    )
}

// Whether the first count numbers from the batch's offset are those of one ad.
spec fn Batch.spells(self, slabs: [List<u8>], count: Int, numbers: [u32]) -> Bool {
  @slab < slabs.size
    and spell_once(
      part_of(slabs[@slab], @offset, slabs[@slab].size),
      @number_size,
      0,
      count,
      numbers,
    )
}

pub spec fn AdWords.is_at_round_end(self) -> Bool { @all.size == @batches.size * ads_per_batch }

// An ad's numbers can be counted from its own first one, and read without the batch's end.
proof fn spelling_moves(
  slab: [u8],
  offset: Int,
  limit: Int,
  size: NumberSize,
  start: Int,
  end: Int,
  numbers: [u32],
) {
  require 0 <= offset <= limit <= slab.size,
    spell_once(slab[offset..limit], size, start, end, numbers)

  spec moved = part_of(slab, offset + start * size, slab.size)
  claim spell_once(moved, size, 0, end - start, numbers)
}

proof fn one_more_ad(
  words: [u32],
  owners: [u16],
  first: Int,
  ads: [List<u32>],
  bytes: [u8],
  size: NumberSize,
) {
  require 0 <= first <= words.size == owners.size, ads.size >= 1
  require are_gathered(words[..first], owners[..first], ads[..ads.size - 1])
  require spell_once(bytes, size, 0, words.size - first, ads[ads.size - 1])
  require every k in first..words.size {
    owners[k] == ads.size - 1 and words[k] == number_at(bytes, size, k - first)
  }

  claim are_gathered(words, owners, ads)
}
