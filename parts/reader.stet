// Reads each ad's words back from the words' lists, so that an index needn't keep them twice.

import ./columns { Column }
import ./lists { AdList, WordLists }
import ./span { Span }

// lists has the ads for each of words.
pub type WordReader { words: [Text], lists: List<AdList>, source: read WordLists }

pub fn WordReader.new(source: WordLists, vocabulary: [Text]) -> WordReader {
  from source, vocabulary

  lists = List.filled_by(vocabulary.size, i => {
    source.list_of(source.get(vocabulary[i]) else panic("the vocabulary is the lists' own"))
  })

  WordReader { words: vocabulary, lists, source }
}

// Returns the words of each ad in a span, as positions in the vocabulary. This reads a part of
// every list, so it's only quick for a long span.
pub simd fn WordReader.read(self, span: Span) -> List<List<u32>> {
  var ads = List.filled(span.size(), List<u32>()), numbers = List<u32>()
  for edit words in ads { words.reserve(16) }
  for word, list in @lists {
    if @lists.get(word + 16) is some(:sparse(later)) { later.prefetch_buckets(span) }
    if @lists.get(word + 8) is some(:sparse(next)) { next.prefetch_window(span.start) }
    numbers_in(list, span, edit numbers)
    for number in numbers { ads[number - span.start].push(u32(word)) }
  }

  ads
}

// Replaces numbers with those of a list that are in a span.
inline fn numbers_in(list: AdList, span: Span, edit numbers: List<u32>) {
  numbers.clear()
  match list {
    :dense(dense) => {
      _ = columns.pick([Column(dense.bitmap, true)], span, span.size(), edit numbers)
    }

    :sparse(sparse) => {
      entries = sparse.entries_in(span)
      for entry in entries.start..entries.end { numbers.push(entry) }
      sparse.decode(span, edit numbers)
    }
  }
}
