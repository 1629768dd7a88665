import ./samples { lists_of }

const ad_count = 400

// The first three are dense, and the rest are sparse. In its own part of the map, local is the more
// common, so a dense word can lead a sparse one.
type Word = even | third | upper | seventeenth | nineteenth | local | unknown

fn has_word(number: Int, word: Word) -> Bool {
  match word {
    :even => number % 2 == 0
    :third => number % 3 == 0
    :upper => number >= 200
    :seventeenth => number % 17 == 0
    :nineteenth => number % 19 == 0
    :local => 310 <= number < 330
    :unknown => false
  }
}

fn filter_of(lists: WordLists, words: [Word], without: [Word]) -> Filter? {
  from lists

  Filter(lists, words.map(word => word.name), without.map(word => word.name))
}

fn numbers_where(is_wanted: fn(Int) -> Bool) -> List<u32> {
  List.filled_by(ad_count, i => u32(i)).filter(number => is_wanted(number))
}

fn sample_lists() -> WordLists {
  lists_of(ad_count, number => {
    Word.all.filter(word => has_word(number, word)).map(word => "{word.name}")
  })
}

fn expect_scans(lists: WordLists, words: [Word], without: [Word], span: Span) {
  var scanner = Scanner()
  if filter_of(lists, words, without) is some(filter) and filter.plan(span) is some(plan) {
    // An earlier scan has left these behind.
    scanner = Scanner { numbers: [7] }
    scanner.scan(filter, plan)
    expect scanner.numbers.size <= plan.candidate_count
  }

  expect scanner.numbers == numbers_where(number => {
    span.start <= number < span.end
      and words.all(word => has_word(number, word))
      and not without.any(word => has_word(number, word))
  })
}

type Cut = u32 where it <= ad_count

test "a scan finds just the matching ads" (words: List<Word>, without: Word?, a: Cut, b: Cut) {
  excluded: List<Word> = if without is some(word) { [word] } else { [] }
  span = Span { start: min(a, b), end: max(a, b) }
  expect_scans(sample_lists(), words.first_items(3), excluded, span)
}

test "every pair of words, required and excluded" {
  lists = sample_lists()
  span = each(Span { start: 0, end: ad_count }, Span { start: 312, end: 328 })
  for first in Word.all {
    for second in Word.all {
      expect_scans(lists, [first, second], [], span)
      expect_scans(lists, [first], [second], span)
      expect_scans(lists, [], [first, second], span)
    }
  }
}

test "a span is dropped unread if any one word has no entries there" {
  lists = sample_lists()
  filter = try filter_of(lists, [:even, each(Word.upper, Word.local)], [])
  expect filter.plan(Span { start: 0, end: 200 }) is none
  expect filter.plan(Span { start: 0, end: 311 }) is not none
}
