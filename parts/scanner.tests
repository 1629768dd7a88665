import ./lists { WordLists }
import ./terms { Term, ad_count, filter_of, has_word, numbers_where, sample_lists }

const no_ads = AdTable([], [])

// Scans a span as two tasks, the later half first.
fn expect_scans(lists: WordLists, words: [Term], without: [Term], span: Span) {
  middle = span.start + u32(span.size() / 2)
  halves = [Span { start: middle, end: span.end }, Span { start: span.start, end: middle }]
  tasks = halves.filter(half => half.size() > 0).map(half => Task { span: half, can_split: false })
  var scanner = Scanner()
  if filter_of(lists, words, without) is some(filter) {
    // An earlier scan has left these behind.
    scanner = Scanner { numbers: [7], pieces: [Piece { entries: span, end: 1 }] }
    progress = scanner.scan(filter, tasks, Limits { crowd: 0, total: ad_count }, no_ads)
    expect progress.done == tasks.size and scanner.numbers.size <= progress.candidate_count
  }

  expect scanner.numbers.sorted() == numbers_where(number => {
    span.start <= number < span.end
      and words.all(word => has_word(number, word))
      and not without.any(word => has_word(number, word))
  })
}

type Cut = u32 where it <= ad_count

test "a scan finds just the matching ads" (words: List<Term>, without: Term?, a: Cut, b: Cut) {
  excluded: List<Term> = if without is some(word) { [word] } else { [] }
  span = Span { start: min(a, b), end: max(a, b) }
  expect_scans(sample_lists(), words.first_items(3), excluded, span)
}

test "every pair of words, required and excluded" {
  lists = sample_lists()
  span = each(Span { start: 0, end: ad_count }, Span { start: 312, end: 328 })
  for first in Term.all {
    for second in Term.all {
      expect_scans(lists, [first, second], [], span)
      expect_scans(lists, [first], [second], span)
      expect_scans(lists, [], [first, second], span)
    }
  }
}

fn scan_of(words: [Term], ends: [u32], limits: Limits) -> (Progress, List<u32>) {
  lists = sample_lists()
  filter = filter_of(lists, words, []) else panic("the words are known")
  tasks = List.filled_by(ends.size - 1, i => {
    Task { span: Span { start: ends[i], end: ends[i + 1] }, can_split: true }
  })

  var scanner = Scanner()
  (scanner.scan(filter, tasks, limits, no_ads), scanner.numbers)
}

test "a scan stops at a crowded span, and keeps what came before it" {
  (progress, numbers) = scan_of([:even], [0, 4, 300, 400], Limits { crowd: 9, total: ad_count })
  expect progress.done == 1 and progress.crowding == 0.5 and numbers == [0, 2]
}

test "a scan takes no further span once it has enough" {
  (progress, numbers) = scan_of([:even], [0, 4, 8, 400], Limits { crowd: ad_count, total: 3 })
  expect progress.done == 2 and progress.crowding is none and numbers == [0, 2, 4, 6]
}

test "a span is dropped, and not split, if any one word has no entries there" {
  limits = Limits { crowd: 0, total: ad_count }
  words = each([Term.seventeenth, Term.local], [Term.even, Term.local], [Term.even, Term.upper])
  (progress, numbers) = scan_of(words, [0, 200], limits)
  expect progress.done == 1 and numbers.is_empty()
  expect scan_of(words, [0, 400], limits).0.crowding is not none
}
