// What it means for an ad's words to have been read back.

part of reader

spec fn is_list_of(list: AdList, word: Str, ads: [Wording]) -> Bool {
  list.is_of(ads.size) and every number, ad in ads { list.has(u32(number)) == ad.words.has(word) }
}

// Whether some positions in a vocabulary are those of just an ad's words.
pub spec fn are_words_of(ad: Wording, positions: [u32], vocabulary: [Text]) -> Bool {
  (every position in positions {
    position < vocabulary.size and ad.words.has(vocabulary[position])
  })
    and every word in ad.words {
      any position in positions { vocabulary.get(position) == word }
    }
}

// Whether some positions are all of an ad's words, and include each of those before some end.
spec fn WordReader.are_read(self, positions: [u32], number: Int, end: Int) -> Bool {
  ad = @source.ads.get(number) else return false
  (every position in positions { position < @words.size and ad.words.has(@words[position]) })
    and every word in 0..min(end, @words.size) {
      if ad.words.has(@words[word]) {
        any position in positions { position == word }
      }
    }
}
