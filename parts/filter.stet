// Finds the ads in a span that have all of some words, and none of some others.

import ./dense { DenseList, group_size }
import ./lists { AdList, WordLists }
import ./span { Span }
import ./sparse { SparseList }

pub type Filter { required: Words, excluded: Words }

// The sparse lists are in order of length, so that the likeliest to rule an ad out is asked first.
type Words { sparse: List<SparseList> = [], dense: List<DenseList> = [] }

fn Words.add(edit self, take list: AdList) {
  match list {
    :sparse(sparse) => @sparse.push(sparse)
    :dense(dense) => @dense.push(dense)
  }
}

// Returns none if a required word is in no ad at all.
pub fn Filter.new(lists: WordLists, words: [Str], without: [Str]) -> Filter? {
  from lists

  var required = Words {}, excluded = Words {}
  for word in words { required.add(try lists.get(word)) }
  for word in without {
    if lists.get(word) is some(list) { excluded.add(list) }
  }

  required.sparse.sort_by(list => list.count)
  Filter { required, excluded }
}

// How to scan a span. The word with the fewest entries there supplies the candidates. If that's a
// sparse word, lead says which.
pub type Plan { span: Span, lead: Size?, pub candidate_count: Size }

// Returns none if a required word has no entries in the span, which then has no matches.
pub fn Filter.plan(self, span: Span) -> Plan? {
  var plan = Plan { span, lead: none, candidate_count: span.size() }
  for i, list in @required.sparse {
    count = list.count_in(span)
    if count == 0 { return none }
    if count < plan.candidate_count { plan = Plan { span, lead: i, candidate_count: count } }
  }

  for list in @required.dense {
    count = list.count_in(span)
    if count == 0 { return none }
    if count < plan.candidate_count { plan = Plan { span, lead: none, candidate_count: count } }
  }

  plan
}

// Replaces the contents of numbers with the span's matching ads.
pub fn Filter.scan(self, plan: Plan, edit numbers: List<u32>) {
  numbers.clear()
  if plan.lead is some(lead) {
    @required.sparse[lead].decode(plan.span, edit numbers)
    for list in @required.dense { numbers.retain(number => list.has(number)) }
    for list in @excluded.dense { numbers.retain(number => not list.has(number)) }
  } else {
    @combine_bitmaps(plan.span, edit numbers)
  }

  for i, list in @required.sparse {
    if plan.lead != i { numbers.retain(number => list.has(number)) }
  }

  for list in @excluded.sparse { numbers.retain(number => not list.has(number)) }
}

// Appends the span's numbers that the dense words allow, testing a group of 64 at a time.
fn Filter.combine_bitmaps(self, span: Span, edit numbers: List<u32>) {
  for group in Int(span.start) / group_size..Int(span.end).ceil_div(group_size) {
    first = group * group_size
    var allowed = u64.max_value()
    if first < span.start { allowed <<%= span.start - first }
    if first + group_size > span.end { allowed &= (u64(1) << (span.end - first)) - 1 }
    for list in @required.dense { allowed &= list.group(group) }
    for list in @excluded.dense { allowed &= ~list.group(group) }
    while allowed != 0 {
      numbers.push(u32(first + allowed.trailing_zeros()))
      allowed &= allowed - 1
    }
  }
}
