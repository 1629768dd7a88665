// What a filter accepts while it's being made.

part of filter

spec fn has_all(contents: Contents, number: Int, words: [Word]) -> Bool {
  every word in words { contents.has(number, word.rank) }
}

spec fn has_none(contents: Contents, number: Int, words: [Word]) -> Bool {
  every word in words { not contents.has(number, word.rank) }
}

spec fn Filter.is_led_by(self, signed: Word?, lists: WordLists) -> Bool {
  @ad_count == lists.ads.size
    and @has_no_times()
    and if signed is some(word) {
      lists.has(word) and @lead is some(lead) and lead.numbers == lists.contents.numbers(word.rank)
    }
}

proof fn picks_one_more(columns: [Column], column: Column) {
  claim every entry: Int {
    is_picked(columns + [column], entry)
      == (is_picked(columns, entry) and bit_at(column.bits, entry) == (column.flip == 0))
  }
}

proof fn repeats_are_dropped(words: [Word]) {
  require every j, word in words {
    every i in 0..j { words[i].rank >= word.rank }
  }

  spec kept = words.deduped_by(word => word.rank)
  claim every word in words {
    any other in kept { other.rank == word.rank }
  }

  claim every word in kept {
    any other in words { other == word }
  }

  claim every j, word in kept {
    every i in 0..j { kept[i].rank > word.rank }
  }

  if words.size > 0 { repeats_are_dropped(words[..words.size - 1]) }
}
