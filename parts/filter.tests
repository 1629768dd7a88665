import ./dense { DenseList }
import ./sparse { padding }
import ./terms { Term, ad_count, filter_of, has_word, numbers_where, sample_lists }

const no_ads = AdTable([], [])

// Scans a span as two tasks, the later half first.
fn expect_scans(lists: WordLists, words: [Term], without: [Term], span: Span) {
  middle = span.start + u32(span.size() / 2)
  halves = [Span { start: middle, end: span.end }, Span { start: span.start, end: middle }]
  tasks = halves.filter(half => half.size() > 0).map(half => Task { span: half, can_split: false })
  var scanner = Scanner()
  if filter_of(lists, words, without) is some(filter) {
    // An earlier scan has left these behind.
    scanner = Scanner { numbers: [7], pieces: [Piece { entries: span, end: 1 }] }
    progress = scanner.scan(filter, tasks, Limits { crowd: 0, total: ad_count }, no_ads)
    expect progress.done == tasks.size and scanner.numbers.size <= progress.candidate_count
  }

  expect scanner.numbers.sorted() == numbers_where(number => {
    span.start <= number < span.end
      and words.all(word => has_word(number, word))
      and not without.any(word => has_word(number, word))
  })
}

type Cut = u32 where it <= ad_count

test "a scan finds just the matching ads" (words: List<Term>, without: Term?, a: Cut, b: Cut) {
  excluded: List<Term> = if without is some(word) { [word] } else { [] }
  span = Span { start: min(a, b), end: max(a, b) }
  expect_scans(sample_lists(), words.first_items(3), excluded, span)
}

test "every pair of words, required and excluded" {
  lists = sample_lists()
  span = each(Span { start: 0, end: ad_count }, Span { start: 312, end: 328 })
  for first in Term.all {
    for second in Term.all {
      expect_scans(lists, [first, second], [], span)
      expect_scans(lists, [first], [second], span)
      expect_scans(lists, [], [first, second], span)
    }
  }
}

fn size_of(check: Check) -> Size {
  match check.list {
    :dense(list) => numbers_where(number => list.has(u32(number))).size
    :sparse(list) => list.count
  }
}

// The sizes of the lists that a candidate is looked up in, in the order that they're asked.
fn Filter.check_sizes(self, is_required: Bool) -> List<Size> {
  @checks.filter(check => check.is_required == is_required).map(check => size_of(check))
}

// What decides how long a search takes.
fn Filter.plan(self) -> (Size?, Size, List<Size>, List<Size>, F32) {
  lead_size: Size? = @lead?.count
  (lead_size, @columns.size, @check_sizes(true), @check_sizes(false), @density)
}

test "order and repeats cost nothing, and the word that rules out the most ads is asked first" (
  words: List<Term>,
  without: List<Term>,
) {
  lists = sample_lists()
  known = words.filter(word => word != :unknown)
  filter = filter_of(lists, known, without) else panic("the words are known")
  tidy = filter_of(
    lists,
    Term.all.filter(word => known.has(word)),
    Term.all.filter(word => without.has(word)),
  )
  expect tidy?.plan() == filter.plan()
  expect filter.check_sizes(true).is_sorted() and filter.check_sizes(false).reversed().is_sorted()
}

fn scan_of(words: [Term], ends: [u32], limits: Limits) -> (Progress, List<u32>) {
  lists = sample_lists()
  filter = filter_of(lists, words, []) else panic("the words are known")
  tasks = List.filled_by(ends.size - 1, i => {
    Task { span: Span { start: ends[i], end: ends[i + 1] }, can_split: true }
  })

  var scanner = Scanner()
  (scanner.scan(filter, tasks, limits, no_ads), scanner.numbers)
}

test "a scan stops at a crowded span, and keeps what came before it" {
  (progress, numbers) = scan_of([:even], [0, 4, 300, 400], Limits { crowd: 9, total: ad_count })
  expect progress.done == 1 and progress.crowding == 0.5 and numbers == [0, 2]
}

test "a scan takes no further span once it has enough" {
  (progress, numbers) = scan_of([:even], [0, 4, 8, 400], Limits { crowd: ad_count, total: 3 })
  expect progress.done == 2 and progress.crowding is none and numbers == [0, 2, 4, 6]
}

test "a span is dropped, and not split, if any one word has no entries there" {
  limits = Limits { crowd: 0, total: ad_count }
  words = each([Term.seventeenth, Term.local], [Term.even, Term.local], [Term.even, Term.upper])
  (progress, numbers) = scan_of(words, [0, 200], limits)
  expect progress.done == 1 and numbers.is_empty()
  expect scan_of(words, [0, 400], limits).0.crowding is not none
}

const most_ads = u32.max_value()

// Every step-th of the highest few thousand numbers, after one of the lowest.
fn highest_numbers(step: Int) -> List<u32> {
  [u32(step)] + List.filled_by(3000 / step, i => most_ads - 1 - u32(i * step)).reversed()
}

fn stored(numbers: [u32]) -> List<u8> {
  var storage = List.filled(SparseList.size_for(u32(numbers.size), most_ads) + padding, u8(0))
  SparseList.write(edit storage, numbers, most_ads)
  storage
}

fn list_in(storage: [u8], numbers: [u32]) -> SparseList {
  from storage

  SparseList(storage, u32(numbers.size), most_ads, proof_only(numbers))
}

fn bitmap_of(numbers: [u32], size: u32) -> List<u8> {
  var storage = List.filled(DenseList.size_for(size) + padding, u8(0))
  DenseList.write(edit storage, numbers)
  storage
}

// The numbers that a scan of the last 3,000 ads finds, counted back from the last.
fn found_at_the_end(take lead: SparseList?, take chosen: List<Column>, check: Check) -> List<Int> {
  filter = Filter { lead, columns: chosen, checks: [check], density: 1.0, ad_count: most_ads }

  spans = [
    Span { start: most_ads - 1001, end: most_ads },
    Span { start: most_ads - 3000, end: most_ads - 1001 },
  ]
  var scanner = Scanner()
  tasks = spans.map(span => Task { span, can_split: false })
  expect scanner.scan(filter, tasks, Limits { crowd: 0, total: 3000 }, no_ads).done == 2
  scanner.numbers.map(number => Int(most_ads) - 1 - number).sorted()
}

fn steps_back(is_wanted: fn(Int) -> Bool) -> List<Int> {
  List.filled_by(3000, i => i).filter(i => is_wanted(i))
}

// A whole index of that size needs over 100 GB, but its lists don't.
test "a scan reaches the last of 2^32 - 1 ads, with each kind of lead, column and check" {
  set_time_limit(120s)
  (twos, threes, fives) = (highest_numbers(2), highest_numbers(3), highest_numbers(5))
  (two_bytes, three_bytes, five_bits) = (stored(twos), stored(threes), bitmap_of(fives, most_ads))
  lead = list_in(two_bytes, twos)
  has_three = Check { list: :sparse(list_in(three_bytes, threes)), is_required: true }
  lacks_five = Check { list: :dense(DenseList(five_bits)), is_required: false }
  expect found_at_the_end(lead, [], has_three) == steps_back(i => i % 6 == 0)
  expect found_at_the_end(lead, [], lacks_five) == steps_back(i => i % 2 == 0 and i % 5 != 0)
  expect found_at_the_end(none, [Column(five_bits, true)], has_three)
    == steps_back(i => i % 15 == 0)

  last_entries = bitmap_of([lead.count - 4, lead.count - 2, lead.count - 1], lead.count)
  expect found_at_the_end(lead, [Column(last_entries, true)], has_three) == [0, 6]
}
