// Where each ad's keys and numbers are in a draft.

part of drafts

pub spec fn are_keys_of(words: [Text], keys: [Key], spellings: Spellings) -> Bool {
  keys.size == words.size and every i, word in words { spellings.get(word) == keys[i] }
}

pub spec fn Draft.start_of(self, ad: Int) -> Int { @ends.get(ad - 1) else 0 }

pub spec fn Draft.used_count(self) -> Int { @start_of(@ends.size) }

pub spec fn part_of<T: Exact>(items: [T], start: Int, end: Int) -> [T] {
  if 0 <= start <= end <= items.size { items[start..end] } else { [] }
}

pub spec fn Draft.keys_of(self, ad: Int) -> [Key] {
  part_of(@keys, @start_of(ad), @start_of(ad + 1))
}

pub spec fn Draft.numbers_of(self, ad: Int) -> [u32] {
  part_of(@numbers, @start_of(ad), @start_of(ad + 1))
}

pub spec fn Draft.all_numbers(self) -> List<List<u32>> {
  range_list(0, @ends.size).map(ad => @numbers_of(ad))
}

pub spec fn Draft.has_ads_of(self, other: Draft) -> Bool {
  @ends == other.ends and @keys == other.keys
}

// Whether each word has its number, or else is among the unknown ones from some index on.
pub spec fn Draft.is_looked_up(self, known: [Key], first: Int) -> Bool {
  @used_count() <= min(@numbers.size, @keys.size)
    and (every at in @unknown { at < @used_count() })
    and every at in 0..@used_count() {
      known.get(@numbers[at]) == @keys[at]
        or any j in max(first, 0)..@unknown.size { @unknown[j] == at }
    }
}

pub spec fn Draft.is_numbered(self, known: [Key]) -> Bool {
  @used_count() <= min(@numbers.size, @keys.size)
    and every at in 0..@used_count() { known.get(@numbers[at]) == @keys[at] }
}

// Whether drafts have count ads in all, and only the last may have room for more.
pub spec fn are_filled(drafts: [Draft], count: Int) -> Bool {
  drafts.size >= 1 and count <= drafts.size * ads_per_batch and every at, draft in drafts {
    draft.ends.size == min(count - at * ads_per_batch, ads_per_batch)
  }
}
