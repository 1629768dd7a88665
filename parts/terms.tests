// Lists of a few words that follow simple rules, for the tests of filters, checks and scans.
import ./filter { Filter }
import ./lists { WordLists }
import ./samples { lists_of }

pub const ad_count = 400

// The first three are dense, and the rest are sparse. local is only in one part of the map.
pub type Term = even | third | upper | seventeenth | nineteenth | local | unknown

pub fn has_word(number: Int, word: Term) -> Bool {
  match word {
    :even => number % 2 == 0
    :third => number % 3 == 0
    :upper => number >= 200
    :seventeenth => number % 17 == 0
    :nineteenth => number % 19 == 0
    :local => 310 <= number < 330
    :unknown => false
  }
}

pub fn filter_of(lists: WordLists, words: [Term], without: [Term]) -> Filter? {
  from lists

  Filter(lists, words.map(word => word.name), without.map(word => word.name))
}

pub fn numbers_where(is_wanted: fn(Int) -> Bool) -> List<u32> {
  List.filled_by(ad_count, i => u32(i)).filter(number => is_wanted(number))
}

pub fn sample_lists() -> WordLists {
  lists_of(ad_count, number => {
    Term.all.filter(word => has_word(number, word)).map(word => "{word.name}")
  })
}
