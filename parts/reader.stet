// Reads each ad's words back from the words' lists, so that an index needn't keep them twice.

part proofs/reader

import ./columns { Column }
import ./lists { AdList, WordLists }
import ./span { Span }
import ./word_log { Wording }

// lists has the ads for each of words.
pub type WordReader {
  pub readonly words: [Text],
  lists: List<AdList>,
  pub readonly source: read WordLists,
}
  claim @lists.size == @words.size
  claim every word, list in @lists { is_list_of(list, @words[word], @source.ads) }
  claim every ad in @source.ads {
    every word in ad.words { @words.has(word) }
  }

pub fn WordReader.new(source: WordLists, vocabulary: [Text]) -> WordReader {
  from source, vocabulary
  proved require every ad in source.ads {
    every word in ad.words { vocabulary.has(word) }
  }

  claim result.words == vocabulary and result.source.ads == source.ads

  lists = List.filled_by(vocabulary.size, i => {
    source.list_of(source.get(vocabulary[i]) else panic("the vocabulary is the lists' own"))
  })

  WordReader { words: vocabulary, lists, source }
}

// Returns the words of each ad in a span, as positions in the vocabulary. This reads a part of
// every list, so it's only quick for a long span.
pub simd fn WordReader.read(self, span: Span) -> List<List<u32>> {
  require span.end <= @source.ad_count

  claim result.size == span.size()
  claim every i, words in result { are_words_of(@source.ads[span.start + i], words, @words) }

  var ads = List.filled(span.size(), List<u32>()), numbers = List<u32>()
  for edit words in ads { words.reserve(16) }
  for word, list in @lists {
    invariant every i, words in ads { @are_read(words, span.start + i, word) }

    if @lists.get(word + 16) is some(:sparse(later)) { later.prefetch_buckets(span) }
    if @lists.get(word + 8) is some(:sparse(next)) { next.prefetch_window(span.start) }
    numbers_in(list, span, edit numbers, proof_only(@source.ad_count))
    for done, number in numbers {
      invariant every i, words in ads {
        @are_read(words, span.start + i, word)
          and every k in 0..done { numbers[k] != span.start + i or words.has(u32(word)) }
      }

      ads[number - span.start].push(u32(word))
    }
  }

  ads
}

// Replaces numbers with those of a list that are in a span.
inline fn numbers_in(list: AdList, span: Span, edit numbers: List<u32>, ad_count: ProofOnly<Size>) {
  proved require list.is_of(ad_count) and span.end <= ad_count

  claim every number: u32 {
    numbers.has(number) == (span.has(number) and list.has(number))
  }

  numbers.clear()
  match list {
    :dense(dense) => {
      _ = columns.pick([Column(dense.bitmap, true)], span, Size.largest(), edit numbers)
    }

    :sparse(sparse) => {
      entries = sparse.entries_in(span)
      for entry in entries.start..entries.end { numbers.push(entry) }
      sparse.decode(span, edit numbers)
    }
  }
}
