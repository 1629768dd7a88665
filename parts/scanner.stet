// Finds the ads in some spans that a filter accepts.
//
// Nearly every read misses the cache. So several spans are scanned together, in stages, and each
// stage starts the reads of the next.

part proofs/scanner

import ./ad_table { AdTable }
import ./catalog { Time }
import ./checks { keep, lacks_a_word, passes, sift }
import ./columns { Column, is_picked, picks }
import ./filter { Filter }
import ./span { Span }
import ./sparse { SparseList }

// A span to scan. One that can be split is given up if it's crowded.
pub data Task { span: Span, can_split: Bool }

// A span is crowded if it has more than crowd candidates, and a scan takes no further span once it
// has more than total.
pub data Limits { crowd: Size, total: Size }

// The first done spans were scanned. If the next was crowded, crowding is about the share of its
// ads that are candidates.
pub data Progress { done: Size, candidate_count: Size, crowding: F32? }

// The memory that one search's scans share. After a scan, numbers has the matching ads.
pub type Scanner { pub readonly numbers: List<u32>, pieces: List<Piece> }

// The entries around one span, and where its candidates end in numbers.
data Piece { entries: Span, end: Size }

pub fn Scanner.new() -> Scanner {
  var scanner = Scanner { numbers: [], pieces: [] }
  scanner.numbers.reserve(256)
  scanner.pieces.reserve(32)
  scanner
}

// Whether a number is in the span of one of the first few tasks.
pub spec fn is_in_tasks(tasks: [Task], count: Int, number: Int) -> Bool {
  any i in 0..min(count, tasks.size) { tasks[i].span.has(number) }
}

// Whether tasks have spans of an index's ads, and no ad is in two of them.
pub spec fn have_own_spans(tasks: [Task], ad_count: Int) -> Bool {
  every j, task in tasks {
    task.span.end <= ad_count
      and every number in task.span.start..task.span.end { not is_in_tasks(tasks, j, number) }
  }
}

// Starts the first reads of a span's scan.
pub inline fn prefetch_span(filter: Filter, span: Span) {
  match filter.lead {
    some(lead) => lead.prefetch_buckets(span)
    none => columns.prefetch(filter.columns, span)
  }
}

// The same for a scan of all the ads, which needn't wait to learn where its entries are.
pub fn prefetch_all(filter: Filter) {
  lead = filter.lead else return
  columns.prefetch(filter.columns, Span { start: 0, end: lead.count })
  lead.prefetch_if_short()
  if filter.checks.first() is some(check)
      and check.list is :sparse(list)
      and filter.columns.is_empty() {
    list.prefetch_if_short()
  }
}

// Each span has at least one ad. The ads that match are fetched from the table as well.
pub simd fn Scanner.scan(
  edit self,
  filter: Filter,
  tasks: [Task],
  limits: Limits,
  ads: AdTable,
) -> Progress {
  proved require have_own_spans(tasks, filter.ad_count)

  claim result.done <= tasks.size and @numbers.all_distinct(number => number)
  claim tasks.size == 0 or result.done > 0 or result.crowding is not none
  claim every number: u32 {
    @numbers.has(number) == (is_in_tasks(tasks, result.done, number) and filter.accepts(number))
  }

  @locate(filter, tasks)
  progress = @pick(filter, tasks, limits)
  if filter.lead is some(lead) {
    @decode(lead, filter, tasks, progress.done)
  } else {
    proof entries_are_numbers(filter, @numbers, @pieces, tasks, progress.done)
  }

  sift(filter.checks, edit @numbers, ads, filter.ad_count)
  for number in @numbers { ads.prefetch(number) }
  if not filter.times.is_empty() { keep_in_place(edit @numbers, filter.times, filter.began) }

  progress
}

inline fn Scanner.locate(edit self, filter: Filter, tasks: [Task]) {
  proved require have_own_spans(tasks, filter.ad_count)

  claim are_located(filter, @pieces, tasks)

  @pieces.clear()
  for task in tasks {
    var entries = task.span
    if filter.lead is some(lead) {
      entries = lead.entries_around(task.span)
      if filter.columns.is_empty() {
        lead.prefetch_entries(entries)
      } else {
        columns.prefetch(filter.columns, entries)
      }
    }

    @pieces.push(Piece { entries, end: 0 })
  }
}

// Fills numbers with the entries that are candidates.
inline fn Scanner.pick(edit self, filter: Filter, tasks: [Task], limits: Limits) -> Progress {
  proved require have_own_spans(tasks, filter.ad_count) and are_located(filter, @pieces, tasks)

  claim tasks.size == 0 or result.done > 0 or result.crowding is not none
  claim are_picked(filter, @numbers, @pieces, tasks, result.done)
    and @numbers.size == start_of(@pieces, result.done)

  @numbers.clear()
  for i, task in tasks {
    invariant are_picked(filter, @numbers, @pieces, tasks, i)
      and @numbers.size == start_of(@pieces, i)

    start = @numbers.size
    var entries = @pieces[i].entries
    if filter.lead is some(lead) and filter.columns.is_empty() {
      entries = lead.entries_in(task.span)
    }

    if start > limits.total {
      return Progress { done: i, candidate_count: start, crowding: none }
    }

    most = if task.can_split { start + limits.crowd } else { start + entries.size() }
    if pick_entries(filter, entries, most, edit @numbers) is some(share) {
      if not lacks_a_word(filter.checks, task.span, proof_only(filter.ad_count)) {
        crowding = share * F32(entries.size()) / F32(task.span.size())
        return Progress { done: i, candidate_count: start, crowding }
      }
    } else {
      proof picks_are_entries(filter, @numbers[start..], entries, task.span)
    }

    @pieces[i].end = @numbers.size

    if not filter.columns.is_empty() and filter.lead is some(lead) {
      for entry in @numbers[start..] { lead.prefetch_entry(entry) }
    }
  }

  Progress { done: tasks.size, candidate_count: @numbers.size, crowding: none }
}

// Appends the entries that the columns pick. If that would make more than most, it may add none,
// and return about the share of the entries that are picked.
inline fn pick_entries(filter: Filter, entries: Span, most: Size, edit picked: List<u32>) -> F32? {
  claim picked
    == old picked
      + if result is none { picks(filter.columns, entries.start, entries.end) } else { [] }

  start = picked.size
  if not filter.columns.is_empty() {
    reached = columns.pick(filter.columns, entries, most, edit picked)
    if reached == entries.end { return none }
    share = F32(picked.size - start) / F32(reached - entries.start)
    picked.truncate(start)
    return share
  }

  if start + entries.size() > most { return 1.0 }
  picked.grow_by(entries.size(), 0)
  for k, edit entry in picked[start..] { entry = entries.start + u32(k) }

  proof all_are_picked(filter.columns, entries.start, entries.end)
  none
}

// Turns the first few tasks' entries into ads' numbers. Columns pick from the entries around a
// span, so with those it drops the numbers that are outside.
inline fn Scanner.decode(edit self, lead: SparseList, filter: Filter, tasks: [Task], done: Size) {
  proved require identical(filter.lead, some(lead)) and have_own_spans(tasks, filter.ad_count)
  proved require are_picked(filter, @numbers, @pieces, tasks, done)

  claim are_candidates(filter, @numbers, tasks, done)

  are_all_inside = filter.columns.is_empty()
  var start: Size = 0, kept: Size = 0
  for i, task in tasks[..done] {
    invariant start == start_of(@pieces, i)
      and kept <= start <= @numbers.size
      and (kept == start or not are_all_inside)
    invariant @numbers.size == old @numbers.size
      and every at in start..@numbers.size { @numbers[at] == (old @numbers)[at] }
    invariant are_candidates(filter, @numbers[..kept], tasks, i)

    end = @pieces[i].end
    spec (found, entries) = (@numbers[..kept], @numbers[start..end])
    lead.decode(task.span, edit @numbers[start..end])
    spec decoded = @numbers[start..end]
    proof decoded_are_numbers(filter, lead, entries, decoded, task.span)
    kept = if are_all_inside {
      end
    } else {
      keep_inside(edit @numbers, start, end, kept, task.span)
    }

    prove @numbers[..kept] == found + inside(decoded, task.span)
    start = end
  }

  @numbers.truncate(kept)
}

// Moves the numbers from start to end that are in a span down to first, and returns where they end.
inline fn keep_inside(
  edit numbers: [u32],
  start: Size,
  end: Size,
  first: Size,
  span: Span,
) -> Size {
  proved require first <= start <= end <= numbers.size

  claim result <= end
    and numbers[..result] == (old numbers)[..first] + inside((old numbers)[start..end], span)
  claim every at in end..numbers.size { numbers[at] == (old numbers)[at] }

  var kept = first
  for at in start..end {
    invariant every later in at..numbers.size { numbers[later] == (old numbers)[later] }

    number = numbers[at]
    numbers[kept] = number
    kept += Int(number -% span.start < span.size())
  }

  kept
}

// Keeps the numbers of the ads that were in place when a search began.
fn keep_in_place(edit numbers: List<u32>, times: [Time], began: Time) {
  proved require numbers.all_distinct(number => number)
    and every number in numbers { number < times.size }

  claim numbers.all_distinct(number => number)
  claim every number: u32 {
    numbers.has(number) == ((old numbers).has(number) and (times.get(number) else 0) <= began)
  }

  keep(edit numbers, number => times[number] <= began)
}
