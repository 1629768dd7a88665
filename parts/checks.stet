// Narrows a scan's candidates by looking them up in words' lists.

import ./ad_table { AdTable }
import ./bits { bit_at }
import ./dense { DenseList }
import ./lists { AdList }
import ./span { Span }
import ./sparse { SparseList }

// A list that each candidate is looked up in.
pub data Check { list: AdList, is_required: Bool }

pub spec fn passes(checks: [Check], number: u32) -> Bool {
  every check in checks { check.list.has(number) == check.is_required }
}

// Whether a required word's list has no entries in a span. Bitmaps aren't asked.
pub fn lacks_a_word(checks: [Check], span: Span, ad_count: ProofOnly<Size>) -> Bool {
  proved require every check in checks { check.list.is_of(ad_count) }

  claim if result and span.end <= ad_count {
    every number in span.start..span.end { not passes(checks, u32(number)) }
  }

  checks.any(check => {
    check.is_required and check.list is :sparse(list) and list.entries_in(span).size() == 0
  })
}

// Keeps the numbers that are in each required word's list, and in no excluded one's.
pub inline fn sift(checks: [Check], edit numbers: List<u32>, ads: AdTable, ad_count: u32) {
  proved require (every check in checks { check.list.is_of(ad_count) })
    and every number in numbers { number < ad_count }
  proved require numbers.all_distinct(number => number)

  claim numbers.all_distinct(number => number)
  claim every number: u32 {
    numbers.has(number) == ((old numbers).has(number) and passes(checks, number))
  }

  var budget = Budget(checks, ad_count), fetched = 0
  for i, check in checks {
    if budget.calls_for_merging(check) { return apply_merged(checks[i..], edit numbers, ad_count) }
    budget.spend(numbers.size)
    if i == fetched { fetched += prefetch_next(checks[i..], numbers, ads) }
    check.apply(edit numbers, proof_only(ad_count))
  }
}

inline fn Check.apply(self, edit numbers: List<u32>, ad_count: ProofOnly<Size>) {
  proved require @list.is_of(ad_count) and every number in numbers { number < ad_count }

  claim numbers == (old numbers).filter(number => @list.has(number) == @is_required)

  is_required = @is_required
  match @list {
    :dense(list) => keep(edit numbers, number => list.has(number) == is_required)
    :sparse(stored) => {
      list = copy stored
      keep(edit numbers, number => list.has(number) == is_required)
    }
  }
}

// This is `retain` without a branch, which the processor would often guess wrong.
pub inline fn keep(edit numbers: List<u32>, is_wanted: fn(u32) -> Bool) {
  claim numbers == (old numbers).filter(is_wanted)

  var kept = 0
  edit all = numbers[..]
  for i in 0..all.size {
    invariant 0 <= kept <= i and all[..kept] == (old numbers)[..i].filter(is_wanted)
    invariant every later in i..all.size { all[later] == (old numbers)[later] }

    number = all[i]
    all[kept] = number
    kept += Int(is_wanted(number))
  }

  numbers.truncate(kept)
}

// Prefetching, which changes no answer

// With this few candidates, waiting for memory takes longer than reading more than is needed.
const few_candidates = 8

// Starts the reads of the first check, or for a few candidates, those of every check and of the ads
// themselves. Returns how many checks that was.
inline fn prefetch_next(checks: [Check], numbers: [u32], ads: AdTable) -> Size {
  are_few = numbers.size <= few_candidates
  next = if are_few { checks } else { checks[..1] }
  for check in next {
    match check.list {
      :dense(list) => for number in numbers { list.prefetch(number) }
      :sparse(list) => for number in numbers { list.prefetch_bucket(number) }
    }
  }

  if are_few {
    for number in numbers { ads.prefetch(number) }
  }

  // A bucket says where its window is, so these come last, when the buckets may have arrived.
  for check in next {
    if check.list is :sparse(list) {
      for number in numbers { list.prefetch_window(number) }
    }
  }

  next.size
}

// Merging excluded words' lists

// Lookups usually rule the candidates out soon. If they don't, a query with thousands of excluded
// words would make thousands for each, so they stop once a merge would have been quicker.
type Budget { lookups_left: Int }

// That's about how many lookups take as long as a merge, which clears a bitmap and reads every
// entry.
inline fn Budget.new(checks: [Check], ad_count: u32) -> Budget {
  entry_count = checks.sum(check => Int(check.mergeable()?.count else 0))
  Budget { lookups_left: Int(ad_count) / 64 + entry_count }
}

inline fn Budget.spend(edit self, lookup_count: Size) { @lookups_left -= lookup_count }

inline fn Budget.calls_for_merging(self, next: Check) -> Bool {
  @lookups_left < 0 and next.mergeable() is not none
}

// The list of an excluded word, unless it's a bitmap already.
inline fn Check.mergeable(self) -> SparseList? {
  from self

  if not @is_required and @list is :sparse(list) { list } else { none }
}

// Applies some checks, with those that can be merged as one bitmap.
fn apply_merged(checks: [Check], edit numbers: List<u32>, ad_count: u32) {
  proved require (every check in checks { check.list.is_of(ad_count) })
    and every number in numbers { number < ad_count }
  proved require numbers.all_distinct(number => number)

  claim numbers.all_distinct(number => number)
  claim every number: u32 {
    numbers.has(number) == ((old numbers).has(number) and passes(checks, number))
  }

  var excluded = List.filled(DenseList.size_for(ad_count), u8(0))
  for i, check in checks {
    invariant numbers.all_distinct(number => number)
      and every number in numbers { number < ad_count }
    invariant every number: u32 {
      (numbers.has(number) and not bit_at(excluded, number))
        == ((old numbers).has(number) and passes(checks[..i], number))
    }

    match check.mergeable() {
      some(list) => DenseList.add(edit excluded, list.decoded())
      none => check.apply(edit numbers, proof_only(ad_count))
    }
  }

  merged = DenseList(excluded)
  keep(edit numbers, number => not merged.has(number))
}
