// What it means for a word's list to be stored, and why it stays that way.

part of lists

spec fn size_of(count: u32, ad_count: u32) -> Int {
  claim result >= 0

  if is_dense(count, ad_count) { return DenseList.size_for(ad_count) }
  if count == 0 { 0 } else { SparseList.size_for(count, ad_count) + columns_size(count) }
}

spec fn size_before(counts: [u32], end: Int, ad_count: u32) -> Int {
  claim result >= 0

  if end <= 0 or end > counts.size { return 0 }
  size_before(counts, end - 1, ad_count) + size_of(counts[end - 1], ad_count)
}

spec fn are_columns(bytes: [u8], contents: Contents, rank: Int) -> Bool {
  every bit in 0..column_count {
    is_column(
      bytes,
      bit_in_column(contents.numbers(rank).size.ceil_div(8), bit, 0),
      bit,
      contents,
      rank,
    )
  }
}

// Whether some bytes are just what's stored for the word at a rank.
spec fn is_list(bytes: [u8], contents: Contents, rank: Int) -> Bool {
  opaque
  numbers = contents.numbers(rank)
  count = u32.of(numbers.size) else return false
  ad_count = u32.of(contents.ads.size) else return false
  if is_dense(count, ad_count) { return is_bitmap(bytes, numbers, ad_count) }
  list_at = columns_size(count)
  list_at <= bytes.size
    and (list_at == 0 or are_columns(bytes[..list_at], contents, rank))
    and is_sparse_list(bytes[list_at..], numbers, ad_count)
}

spec fn is_stored(storage: [u8], at: Int, contents: Contents, rank: Int, count: u32) -> Bool {
  ad_count = u32.of(contents.ads.size) else return false
  end = at + size_of(count, ad_count)
  count == contents.numbers(rank).size
    and 0 <= at
    and end <= storage.size
    and is_list(storage[at..end], contents, rank)
}

spec fn is_in_tiers(
  tiers: [List<u8>],
  place: Int,
  contents: Contents,
  rank: Int,
  count: u32,
) -> Bool {
  0 <= place >> offset_bits < tiers.size
    and is_stored(tiers[place >> offset_bits], place % (1 << offset_bits), contents, rank, count)
}

spec fn Word.is_stored_in(self, tiers: [List<u8>], contents: Contents) -> Bool {
  is_in_tiers(tiers, @place, contents, @rank, @count)
}

spec fn are_stored(tiers: [List<u8>], places: [Int], counts: [u32], contents: Contents) -> Bool {
  places.size <= counts.size
    and every rank, place in places { is_in_tiers(tiers, place, contents, rank, counts[rank]) }
}

spec fn group_counts(ranking: Ranking, group: Int) -> [u32] {
  if 0 <= group < ranking.group_bounds.size - 1 { ranking.counts_of(group) } else { [] }
}

spec fn needs_signatures(ranking: Ranking, group: Int, ad_count: u32) -> Bool {
  0 <= group < ranking.group_bounds.size - 1
    and any rank in ranking.group_bounds[group]..ranking.group_bounds[group + 1] {
      has_columns(ranking.counts[rank], ad_count)
    }
}

// Whether a group's places follow one another from some place on.
spec fn are_placed(places: [Int], first: Int, ranking: Ranking, group: Int, ad_count: u32) -> Bool {
  counts = group_counts(ranking, group)
  every word in 0..counts.size {
    places.get(ranking.group_bounds[group] + word) == first + size_before(counts, word, ad_count)
  }
}

spec fn is_group(storage: [u8], contents: Contents, ranking: Ranking, group: Int) -> Bool {
  opaque
  ad_count = u32.of(contents.ads.size) else return false
  counts = group_counts(ranking, group)
  every word, count in counts {
    is_stored(
      storage,
      size_before(counts, word, ad_count),
      contents,
      ranking.group_bounds[group] + word,
      count,
    )
  }
}

// Whether the table has a word's rank, or else no ad has the word.
spec fn is_entry_for(
  text: Str,
  spellings: Spellings,
  words: KeyTable<Word>,
  ads: [Wording],
  contents: Contents,
) -> Bool {
  opaque
  if spellings.get(text) is some(key) and words.entries.get(key) is some(word) {
    is_rank_of(word.rank, text, ads, contents)
  } else {
    every ad in ads { not ad.words.has(text) }
  }
}

proof fn finds_its_ads(
  text: Str,
  logged: Logged,
  added: [Wording],
  order: [u32],
  ranking: Ranking,
  words: KeyTable<Word>,
) {
  spec keys = logged.keys

  require text.size <= Size.max_items()
  require logged.lists(added),
    every position in order { position < added.size },
    ranking.words.size == keys.size
  require every rank, word in ranking.words {
    words.entries.get(keys[word]) is some(found) and found.rank == rank
  }

  require every key, word in words.entries {
    word.rank < keys.size and keys[ranking.words[word.rank]] == key
  }

  spec contents = Contents { ads: logged.words.at(order), words: ranking.words }
  claim is_entry_for(
    text,
    logged.spellings,
    words,
    order.map(position => added[position]),
    contents,
  )

  prove every position, ad in added {
    every i, other in ad.words {
      (other == text) == (logged.spellings.get(text) == keys[logged.words.all[position][i]])
    }
  } by {
    keys_differ(logged.spellings, other, text)
  }

  if logged.spellings.get(text) is some(key) and words.entries.get(key) is some(word) {
    prove every position, ad in added {
      logged.words.all[position].has(ranking.words[word.rank]) == ad.words.has(text)
    }

    prove every number, position in order {
      contents.has(number, word.rank) == added[position].words.has(text)
    }
  } else {
    prove every word in 0..keys.size { logged.spellings.get(text) != keys[word] }
  }
}

proof fn tier_is_stored(
  storage: [u8],
  bounds: [Int],
  places: [Int],
  tier: Size,
  contents: Contents,
  ranking: Ranking,
  first: Int,
) {
  spec end = first + bounds.size - 1

  require 0 <= first <= end < ranking.group_bounds.size, places.size == ranking.group_bounds[end]
  require contents.ads.size <= u32.max_value(), storage.size < 1 << offset_bits
  require every k in 0..bounds.size - 1 {
    0 <= bounds[k] <= bounds[k + 1] <= storage.size
      and is_group(storage[bounds[k]..bounds[k + 1]], contents, ranking, first + k)
      and are_placed(
        places,
        (tier << offset_bits) + bounds[k],
        ranking,
        first + k,
        u32(contents.ads.size),
      )
  }

  claim every rank in ranking.group_bounds[first]..ranking.group_bounds[end] {
    is_stored(storage, places[rank] - (tier << offset_bits), contents, rank, ranking.counts[rank])
  }

  prove every k in 0..bounds.size {
    every rank in ranking.group_bounds[first]..ranking.group_bounds[first + k] {
      is_stored(storage, places[rank] - (tier << offset_bits), contents, rank, ranking.counts[rank])
    }
  }
}

proof fn columns_are_written(storage: [u8], signatures: [u64], contents: Contents, rank: Int) {
  spec size = signatures.size.ceil_div(8)

  require signatures.size == contents.numbers(rank).size, column_count * size <= storage.size
  require every entry, number in contents.numbers(rank) {
    contents.is_signature(signatures[entry], number, rank)
  }

  require every bit in 0..column_count {
    every entry, signature in signatures {
      bit_at(storage, bit_in_column(size, bit, entry)) == has_bit(signature, bit)
    }
  }

  claim are_columns(storage[..column_count * size], contents, rank)
}

proof fn column_reads_back(storage: [u8], bit: Bit, contents: Contents, rank: Int) {
  spec count = contents.numbers(rank).size
  spec size = count.ceil_div(8)

  require column_count * size <= storage.size,
    are_columns(storage[..column_count * size], contents, rank)

  claim is_column(storage[bit * size..], 0, bit, contents, rank)
}
