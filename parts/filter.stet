// Finds the ads in a span that have all of some words, and none of some others.

import ./dense { DenseList, group_size }
import ./lists { AdList, WordLists }
import ./span { Span }
import ./sparse { SparseList }

pub type Filter { required: Words, excluded: Words }

// The sparse lists are in order of length, so that the likeliest to rule an ad out is asked first.
type Words { sparse: List<SparseList> = [], dense: List<DenseList> = [] }

fn Words.add(edit self, take list: AdList) {
  match list {
    :sparse(sparse) => @sparse.push(sparse)
    :dense(dense) => @dense.push(dense)
  }
}

// Returns none if a required word is in no ad at all.
pub fn Filter.new(lists: WordLists, words: [Str], without: [Str]) -> Filter? {
  from lists

  var required = Words {}, excluded = Words {}
  for word in words { required.add(try lists.get(word)) }
  for word in without {
    if lists.get(word) is some(list) { excluded.add(list) }
  }

  required.sparse.sort_by(list => list.count)
  Filter { required, excluded }
}

// How to scan a span. The word with the fewest entries there supplies the candidates. If that's a
// sparse word, lead says which.
pub type Plan { span: Span, lead: Size?, pub candidate_count: Size }

// Returns none if a required word has no entries in the span, which then has no matches.
pub fn Filter.plan(self, span: Span) -> Plan? {
  var plan = Plan { span, lead: none, candidate_count: span.size() }
  for i, list in @required.sparse {
    count = list.count_in(span)
    if count == 0 { return none }
    if count < plan.candidate_count { plan = Plan { span, lead: i, candidate_count: count } }
  }

  for list in @required.dense {
    count = list.count_in(span)
    if count == 0 { return none }
    if count < plan.candidate_count { plan = Plan { span, lead: none, candidate_count: count } }
  }

  plan
}

// The memory that one search's scans share. After a scan, numbers has the matching ads.
pub type Scanner { pub readonly numbers: List<u32> }

pub fn Scanner.new() -> Scanner { Scanner { numbers: [] } }

pub simd fn Scanner.scan(edit self, filter: Filter, plan: Plan) {
  @numbers.clear()
  if plan.lead is some(lead) {
    entries = filter.required.sparse[lead].entries_around(plan.span)
    for entry in entries.start..entries.end { @numbers.push(u32(entry)) }
    filter.required.sparse[lead].decode(plan.span, edit @numbers)
    keep(edit @numbers, number => plan.span.start <= number < plan.span.end)
    for list in filter.required.dense { keep(edit @numbers, number => list.has(number)) }
    for list in filter.excluded.dense { keep(edit @numbers, number => not list.has(number)) }
  } else {
    filter.combine_bitmaps(plan.span, edit @numbers)
  }

  for i, list in filter.required.sparse {
    if plan.lead != i { @sift(list, is_required: true) }
  }

  for list in filter.excluded.sparse { @sift(list, is_required: false) }
}

// Keeps the numbers that are in a required word's list, or that aren't in an excluded one's.
inline fn Scanner.sift(edit self, list: SparseList, is_required: Bool) {
  keep(edit @numbers, number => list.has(list.bucket(number), number) == is_required)
}

// This is `retain` without a branch, which the processor would often guess wrong.
inline fn keep(edit numbers: List<u32>, is_wanted: fn(u32) -> Bool) {
  var kept = 0
  for i in 0..numbers.size {
    number = numbers[i]
    numbers[kept] = number
    kept += Int(is_wanted(number))
  }

  numbers.truncate(kept)
}

// Appends the span's numbers that the dense words allow, testing a group of 64 at a time.
fn Filter.combine_bitmaps(self, span: Span, edit numbers: List<u32>) {
  for group in Int(span.start) / group_size..Int(span.end).ceil_div(group_size) {
    first = group * group_size
    var allowed = u64.max_value()
    if first < span.start { allowed <<%= span.start - first }
    if first + group_size > span.end { allowed &= (u64(1) << (span.end - first)) - 1 }
    for list in @required.dense { allowed &= list.group(group) }
    for list in @excluded.dense { allowed &= ~list.group(group) }
    while allowed != 0 {
      numbers.push(u32(first + allowed.trailing_zeros()))
      allowed &= allowed - 1
    }
  }
}
