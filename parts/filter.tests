import ./ad_table { AdTable }
import ./dense { DenseList }
import ./scanner { Limits, Scanner, Task }
import ./span { Span }
import ./sparse { padding }
import ./terms { Term, filter_of, numbers_where, sample_lists }

fn size_of(check: Check) -> Size {
  match check.list {
    :dense(list) => numbers_where(number => list.has(u32(number))).size
    :sparse(list) => list.count
  }
}

// The sizes of the lists that a candidate is looked up in, in the order that they're asked.
fn Filter.check_sizes(self, is_required: Bool) -> List<Size> {
  @checks.filter(check => check.is_required == is_required).map(check => size_of(check))
}

// What decides how long a search takes.
fn Filter.plan(self) -> (Size?, Size, List<Size>, List<Size>, F32) {
  lead_size: Size? = @lead?.count
  (lead_size, @columns.size, @check_sizes(true), @check_sizes(false), @density)
}

test "order and repeats cost nothing, and the word that rules out the most ads is asked first" (
  words: List<Term>,
  without: List<Term>,
) {
  lists = sample_lists()
  known = words.filter(word => word != :unknown)
  filter = filter_of(lists, known, without) else panic("the words are known")
  tidy = filter_of(
    lists,
    Term.all.filter(word => known.has(word)),
    Term.all.filter(word => without.has(word)),
  )
  expect tidy?.plan() == filter.plan()
  expect filter.check_sizes(true).is_sorted() and filter.check_sizes(false).reversed().is_sorted()
}

const most_ads = u32.max_value()

// Every step-th of the highest few thousand numbers, after one of the lowest.
fn highest_numbers(step: Int) -> List<u32> {
  [u32(step)] + List.filled_by(3000 / step, i => most_ads - 1 - u32(i * step)).reversed()
}

fn stored(numbers: [u32]) -> List<u8> {
  var storage = List.filled(SparseList.size_for(u32(numbers.size), most_ads) + padding, u8(0))
  SparseList.write(edit storage, numbers, most_ads)
  storage
}

fn list_in(storage: [u8], numbers: [u32]) -> SparseList {
  from storage

  SparseList(storage, u32(numbers.size), most_ads, proof_only(numbers))
}

fn bitmap_of(numbers: [u32], size: u32) -> List<u8> {
  var storage = List.filled(DenseList.size_for(size) + padding, u8(0))
  DenseList.write(edit storage, numbers)
  storage
}

// The numbers that a scan of the last 3,000 ads finds, counted back from the last.
fn found_at_the_end(take lead: SparseList?, take chosen: List<Column>, check: Check) -> List<Int> {
  filter = Filter { lead, columns: chosen, checks: [check], density: 1.0, ad_count: most_ads }

  spans = [
    Span { start: most_ads - 1001, end: most_ads },
    Span { start: most_ads - 3000, end: most_ads - 1001 },
  ]
  var scanner = Scanner()
  tasks = spans.map(span => Task { span, can_split: false })
  expect scanner.scan(filter, tasks, Limits { crowd: 0, total: 3000 }, AdTable([], [])).done == 2
  scanner.numbers.map(number => Int(most_ads) - 1 - number).sorted()
}

fn steps_back(is_wanted: fn(Int) -> Bool) -> List<Int> {
  List.filled_by(3000, i => i).filter(i => is_wanted(i))
}

// A whole index of that size needs over 100 GB, but its lists don't. This is here because it
// makes each filter by hand.
test "a scan reaches the last of 2^32 - 1 ads, with each kind of lead, column and check" {
  set_time_limit(120s)
  (twos, threes, fives) = (highest_numbers(2), highest_numbers(3), highest_numbers(5))
  (two_bytes, three_bytes, five_bits) = (stored(twos), stored(threes), bitmap_of(fives, most_ads))
  lead = list_in(two_bytes, twos)
  has_three = Check { list: :sparse(list_in(three_bytes, threes)), is_required: true }
  lacks_five = Check { list: :dense(DenseList(five_bits)), is_required: false }
  expect found_at_the_end(lead, [], has_three) == steps_back(i => i % 6 == 0)
  expect found_at_the_end(lead, [], lacks_five) == steps_back(i => i % 2 == 0 and i % 5 != 0)
  expect found_at_the_end(none, [Column(five_bits, true)], has_three)
    == steps_back(i => i % 15 == 0)

  last_entries = bitmap_of([lead.count - 4, lead.count - 2, lead.count - 1], lead.count)
  expect found_at_the_end(lead, [Column(last_entries, true)], has_three) == [0, 6]
}
