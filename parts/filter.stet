// Finds the ads in some spans that have all of some words, and none of some others.
//
// Nearly every read misses the cache. So several spans are scanned together, in stages, and each
// stage starts the reads of the next.

part proofs/filter

import ./ad_table { AdTable }
import ./bits { bit_at }
import ./catalog { Time }
import ./checks { Check, keep, lacks_a_word, passes, sift }
import ./columns { Column, is_picked, picks }
import ./contents { Contents }
import ./lists { AdList, Word, WordLists, is_rank_of }
import ./signatures { bits_per_word, is_exact, sets_bit, shared_bit }
import ./span { Span }
import ./sparse { SparseList }

// The candidates are the entries of lead that the columns pick. With no lead, every ad is an entry.
// density is the share of all ads that would match if the words were unrelated. Unless times is
// empty, it has the time at which each ad was placed, and those after began are left out.
pub type Filter {
  lead: SparseList?,
  columns: List<Column>,
  pub readonly checks: List<Check>,
  times: [Time] = [],
  began: Time = 0,
  pub readonly density: F32,
  pub readonly ad_count: u32,
}
  claim if @lead is some(lead) { lead.ad_count == @ad_count }
  claim every check in @checks { check.list.is_of(@ad_count) }
  claim @times.size == 0 or @times.size == @ad_count

// Whether a scan finds the ad with some number.
pub spec fn Filter.accepts(self, number: u32) -> Bool {
  opaque
  @is_candidate(number) and passes(@checks, number) and (@times.get(number) else 0) <= @began
}

spec fn Filter.is_candidate(self, number: u32) -> Bool {
  lead = @lead else return is_picked(@columns, number)
  any entry, listed in lead.numbers { listed == number and is_picked(@columns, entry) }
}

// Returns none if a required word is in no ad at all.
pub fn Filter.new(lists: WordLists, words: [Str], without: [Str]) -> Filter? {
  from lists

  claim match result {
    some(filter) => {
      filter.ad_count == lists.ads.size
        and filter.has_no_times()
        and every number, ad in lists.ads {
          filter.accepts(u32(number)) == ad.matches(words, without)
        }
    }

    none => every ad in lists.ads { not ad.matches(words, without) }
  }

  for word in words { lists.prefetch(word) }
  for word in without { lists.prefetch(word) }
  required = try required_words(lists, words)

  // The rarest word leads, and the likeliest to rule a candidate out is asked first.
  var filter = Filter {
    lead: none,
    columns: [],
    checks: [],
    density: 1.0,
    ad_count: lists.ad_count,
  }

  var signed: Word? = none
  for i, word in required {
    invariant filter.is_led_by(signed, lists) and (signed is none or required.first() == signed)
    invariant i > 0
      or signed is none
        and filter.lead is none
        and filter.columns.size == 0
        and filter.checks.size == 0
    invariant every number in 0..lists.ads.size {
      filter.accepts(u32(number)) == has_all(lists.contents, number, required[..i])
    }

    prove every number in 0..lists.ads.size {
      has_all(lists.contents, number, required[..i + 1])
        == (has_all(lists.contents, number, required[..i])
          and lists.contents.has(number, word.rank))
    }

    filter.density *= lists.share_of(word)
    if i == 0 and lists.list_of(word) is :sparse(lead) {
      filter.lead = lead
      if lists.is_signed(word) { signed = word }
      prove every number in 0..lists.ads.size {
        filter.accepts(u32(number)) == lead.numbers.has(u32(number))
      }
    } else {
      filter.add(lists, signed, word, is_required: true)
    }
  }

  if signed is some(lead) { filter.add_shared_columns(lists, lead, required[1..]) }
  excluded = excluded_words(lists, without)
  for i, word in excluded {
    invariant every number, ad in lists.ads {
      filter.accepts(u32(number))
        == (ad.matches(words, []) and has_none(lists.contents, number, excluded[..i]))
    }

    prove every number in 0..lists.ads.size {
      has_none(lists.contents, number, excluded[..i + 1])
        == (has_none(lists.contents, number, excluded[..i])
          and not lists.contents.has(number, word.rank))
    }

    filter.density *= 1.0 - lists.share_of(word)
    filter.add(lists, signed, word, is_required: false)
  }

  filter
}

// Looks required words up, and returns them rarest first. Returns none if one is in no ad.
inline fn required_words(lists: WordLists, texts: [Str]) -> List<Word>? {
  claim match result {
    some(words) => {
      (every j, word in words {
        lists.has(word) and every i in 0..j { words[i].rank > word.rank }
      })
        and every number, ad in lists.ads {
          has_all(lists.contents, number, words) == ad.matches(texts, [])
        }
    }

    none => every ad in lists.ads { not ad.matches(texts, []) }
  }

  var words = List<Word>()
  for i, text in texts {
    invariant words.size == i and every k in 0..i {
      lists.has(words[k]) and is_rank_of(words[k].rank, texts[k], lists.ads, lists.contents)
    }

    words.push(try lists.get(text))
  }

  rarest_first(words)
}

// Looks excluded words up, and returns those that are in some ad, commonest first.
inline fn excluded_words(lists: WordLists, texts: [Str]) -> List<Word> {
  claim every word in result { lists.has(word) }
  claim every number, ad in lists.ads {
    has_none(lists.contents, number, result) == ad.matches([], texts)
  }

  var words = List<Word>()
  for i, text in texts {
    invariant every word in words { lists.has(word) }
    invariant every number, ad in lists.ads {
      has_none(lists.contents, number, words) == ad.matches([], texts[..i])
    }

    if lists.get(text) is some(word) { words.push(word) }
  }

  var excluded = rarest_first(words)
  excluded.reverse()
  excluded
}

// Sorts words and drops their repeats, so that how a query is written doesn't change its cost.
inline fn rarest_first(take given: List<Word>) -> List<Word> {
  claim every j, word in result {
    every i in 0..j { result[i].rank > word.rank }
  }

  claim every word in given {
    any kept in result { kept.rank == word.rank }
  }

  claim every kept in result {
    any word in given { kept == word }
  }

  var words = given
  words.sort_with((a, b) => a.rank > b.rank)
  proof repeats_are_dropped(words)
  words.dedup_by(word => word.rank)
  words
}

// Tests a word by a column if one says exactly which entries have it, and otherwise by its list.
// signed is the lead's word, if its list has signatures.
inline fn Filter.add(
  edit self,
  take lists: read WordLists,
  signed: Word?,
  word: Word,
  is_required: Bool,
) {
  proved require @is_led_by(signed, lists) and lists.has(word)

  claim @is_led_by(signed, lists)
  claim every number in 0..lists.ads.size {
    @accepts(u32(number))
      == ((old self).accepts(u32(number)) and lists.contents.has(number, word.rank) == is_required)
  }

  if signed is some(lead) and is_exact(word.rank) and word.rank < lead.rank {
    column = Column(lists.column(lead, word.rank), is_required)

    @columns.push(column)
    return
  }

  @add_list(lists.list_of(word), is_required)
}

// Narrows the filter to the ads that are in a list, or to those that aren't.
pub inline fn Filter.add_list(edit self, take list: AdList, is_required: Bool) {
  proved require list.is_of(@ad_count)

  claim @ad_count == old @ad_count and identical(@lead, old @lead) and @times == old @times
  claim every number in 0..@ad_count {
    @accepts(number) == ((old self).accepts(number) and list.has(number) == is_required)
  }

  if @lead is none and list is :dense(dense) {
    @columns.push(Column(dense.bitmap, is_required))
  } else {
    @checks.push(Check { list, is_required })
  }
}

// Narrows the filter to the ads that were in place when a search began.
pub inline fn Filter.add_times(edit self, take times: [Time], began: Time) {
  proved require @has_no_times() and times.size == @ad_count

  claim @ad_count == old @ad_count
  claim every number in 0..@ad_count {
    @accepts(number) == ((old self).accepts(number) and times[number] <= began)
  }

  (@times, @began) = (times, began)
}

pub spec fn Filter.has_no_times(self) -> Bool { @times.size == 0 }

// Past this many columns, another costs more to read than the candidates that it rules out.
const max_columns = 8

// Adds columns that rule out most of the entries that lack a word.
inline fn Filter.add_shared_columns(
  edit self,
  take lists: read WordLists,
  lead: Word,
  others: [Word],
) {
  proved require @is_led_by(lead, lists) and every word in others { word.rank < lead.rank }
  proved require every number in 0..lists.ads.size {
    if @accepts(u32(number)) { has_all(lists.contents, number, others) }
  }

  claim @is_led_by(lead, lists)
  claim every number in 0..lists.ads.size {
    @accepts(u32(number)) == (old self).accepts(u32(number))
  }

  if others.is_empty() or is_exact(others[0].rank) { return }
  var used: u64 = 0
  for which in 0..bits_per_word {
    for word in others {
      invariant @is_led_by(lead, lists)
      invariant every number in 0..lists.ads.size {
        @accepts(u32(number)) == (old self).accepts(u32(number))
      }

      if is_exact(word.rank) or @columns.size >= max_columns { break }
      bit = shared_bit(word.rank, which)
      if (used >> bit) & 1 == 0 {
        column = Column(lists.column(lead, bit), true)
        proof picks_one_more(@columns, column)
        prove every entry, number in lists.contents.numbers(lead.rank) {
          if @accepts(number) { bit_at(column.bits, entry) }
        }

        @columns.push(column)
      }

      used |= u64(1) << bit
    }
  }
}

// Starts the first reads of a span's scan.
pub inline fn Filter.prefetch(self, span: Span) {
  match @lead {
    some(lead) => lead.prefetch_buckets(span)
    none => columns.prefetch(@columns, span)
  }
}

// The same for a scan of all the ads, which needn't wait to learn where its entries are.
pub fn Filter.prefetch_all(self) {
  lead = @lead else return
  columns.prefetch(@columns, Span { start: 0, end: lead.count })
  lead.prefetch_if_short()
  if @checks.first() is some(check) and check.list is :sparse(list) and @columns.is_empty() {
    list.prefetch_if_short()
  }
}

// A span to scan. One that can be split is given up if it's crowded.
pub data Task { span: Span, can_split: Bool }

// A span is crowded if it has more than crowd candidates, and a scan takes no further span once it
// has more than total.
pub data Limits { crowd: Size, total: Size }

// The first done spans were scanned. If the next was crowded, crowding is about the share of its
// ads that are candidates.
pub data Progress { done: Size, candidate_count: Size, crowding: F32? }

// The memory that one search's scans share. After a scan, numbers has the matching ads.
pub type Scanner { pub readonly numbers: List<u32>, pieces: List<Piece> }

// The entries around one span, and where its candidates end in numbers.
data Piece { entries: Span, end: Size }

pub fn Scanner.new() -> Scanner {
  var scanner = Scanner { numbers: [], pieces: [] }
  scanner.numbers.reserve(256)
  scanner.pieces.reserve(32)
  scanner
}

// Whether a number is in the span of one of the first few tasks.
pub spec fn is_in_tasks(tasks: [Task], count: Int, number: Int) -> Bool {
  any i in 0..min(count, tasks.size) { tasks[i].span.has(number) }
}

// Whether tasks have spans of an index's ads, and no ad is in two of them.
pub spec fn have_own_spans(tasks: [Task], ad_count: Int) -> Bool {
  every j, task in tasks {
    task.span.end <= ad_count
      and every number in task.span.start..task.span.end { not is_in_tasks(tasks, j, number) }
  }
}

// Each span has at least one ad. The ads that match are fetched from the table as well.
pub simd fn Scanner.scan(
  edit self,
  filter: Filter,
  tasks: [Task],
  limits: Limits,
  ads: AdTable,
) -> Progress {
  proved require have_own_spans(tasks, filter.ad_count)

  claim result.done <= tasks.size and @numbers.all_distinct(number => number)
  claim tasks.size == 0 or result.done > 0 or result.crowding is not none
  claim every number: u32 {
    @numbers.has(number) == (is_in_tasks(tasks, result.done, number) and filter.accepts(number))
  }

  @locate(filter, tasks)
  progress = @pick(filter, tasks, limits)
  if filter.lead is some(lead) {
    @decode(lead, filter, tasks, progress.done)
  } else {
    proof entries_are_numbers(filter, @numbers, @pieces, tasks, progress.done)
  }

  sift(filter.checks, edit @numbers, ads, filter.ad_count)
  for number in @numbers { ads.prefetch(number) }
  if not filter.times.is_empty() { keep_in_place(edit @numbers, filter.times, filter.began) }

  progress
}

inline fn Scanner.locate(edit self, filter: Filter, tasks: [Task]) {
  proved require have_own_spans(tasks, filter.ad_count)

  claim filter.are_located(@pieces, tasks)

  @pieces.clear()
  for task in tasks {
    var entries = task.span
    if filter.lead is some(lead) {
      entries = lead.entries_around(task.span)
      if filter.columns.is_empty() {
        lead.prefetch_entries(entries)
      } else {
        columns.prefetch(filter.columns, entries)
      }
    }

    @pieces.push(Piece { entries, end: 0 })
  }
}

// Fills numbers with the entries that are candidates.
inline fn Scanner.pick(edit self, filter: Filter, tasks: [Task], limits: Limits) -> Progress {
  proved require have_own_spans(tasks, filter.ad_count) and filter.are_located(@pieces, tasks)

  claim tasks.size == 0 or result.done > 0 or result.crowding is not none
  claim filter.are_picked(@numbers, @pieces, tasks, result.done)
    and @numbers.size == start_of(@pieces, result.done)

  @numbers.clear()
  for i, task in tasks {
    invariant filter.are_picked(@numbers, @pieces, tasks, i)
      and @numbers.size == start_of(@pieces, i)

    start = @numbers.size
    var entries = @pieces[i].entries
    if filter.lead is some(lead) and filter.columns.is_empty() {
      entries = lead.entries_in(task.span)
    }

    if start > limits.total {
      return Progress { done: i, candidate_count: start, crowding: none }
    }

    most = if task.can_split { start + limits.crowd } else { start + entries.size() }
    if filter.pick(entries, most, edit @numbers) is some(share) {
      if not lacks_a_word(filter.checks, task.span, proof_only(filter.ad_count)) {
        crowding = share * F32(entries.size()) / F32(task.span.size())
        return Progress { done: i, candidate_count: start, crowding }
      }
    } else {
      proof picks_are_entries(filter, @numbers[start..], entries, task.span)
    }

    @pieces[i].end = @numbers.size

    if not filter.columns.is_empty() and filter.lead is some(lead) {
      for entry in @numbers[start..] { lead.prefetch_entry(entry) }
    }
  }

  Progress { done: tasks.size, candidate_count: @numbers.size, crowding: none }
}

// Appends the entries that the columns pick. If that would make more than most, it may add none,
// and return about the share of the entries that are picked.
inline fn Filter.pick(self, entries: Span, most: Size, edit picked: List<u32>) -> F32? {
  claim picked
    == old picked + if result is none { picks(@columns, entries.start, entries.end) } else { [] }

  start = picked.size
  if not @columns.is_empty() {
    reached = columns.pick(@columns, entries, most, edit picked)
    if reached == entries.end { return none }
    share = F32(picked.size - start) / F32(reached - entries.start)
    picked.truncate(start)
    return share
  }

  if start + entries.size() > most { return 1.0 }
  picked.grow_by(entries.size(), 0)
  for k, edit entry in picked[start..] { entry = entries.start + u32(k) }

  proof all_are_picked(@columns, entries.start, entries.end)
  none
}

// Turns the first few tasks' entries into ads' numbers. Columns pick from the entries around a
// span, so with those it drops the numbers that are outside.
inline fn Scanner.decode(edit self, lead: SparseList, filter: Filter, tasks: [Task], done: Size) {
  proved require identical(filter.lead, some(lead)) and have_own_spans(tasks, filter.ad_count)
  proved require filter.are_picked(@numbers, @pieces, tasks, done)

  claim filter.are_candidates(@numbers, tasks, done)

  are_all_inside = filter.columns.is_empty()
  var start: Size = 0, kept: Size = 0
  for i, task in tasks[..done] {
    invariant start == start_of(@pieces, i)
      and kept <= start <= @numbers.size
      and (kept == start or not are_all_inside)
    invariant @numbers.size == old @numbers.size
      and every at in start..@numbers.size { @numbers[at] == (old @numbers)[at] }
    invariant filter.are_candidates(@numbers[..kept], tasks, i)

    end = @pieces[i].end
    spec (found, entries) = (@numbers[..kept], @numbers[start..end])
    lead.decode(task.span, edit @numbers[start..end])
    spec decoded = @numbers[start..end]
    proof decoded_are_numbers(filter, lead, entries, decoded, task.span)
    kept = if are_all_inside {
      end
    } else {
      keep_inside(edit @numbers, start, end, kept, task.span)
    }

    prove @numbers[..kept] == found + inside(decoded, task.span)
    start = end
  }

  @numbers.truncate(kept)
}

// Moves the numbers from start to end that are in a span down to first, and returns where they end.
inline fn keep_inside(
  edit numbers: [u32],
  start: Size,
  end: Size,
  first: Size,
  span: Span,
) -> Size {
  proved require first <= start <= end <= numbers.size

  claim result <= end
    and numbers[..result] == (old numbers)[..first] + inside((old numbers)[start..end], span)
  claim every at in end..numbers.size { numbers[at] == (old numbers)[at] }

  var kept = first
  for at in start..end {
    invariant every later in at..numbers.size { numbers[later] == (old numbers)[later] }

    number = numbers[at]
    numbers[kept] = number
    kept += Int(number -% span.start < span.size())
  }

  kept
}

// Keeps the numbers of the ads that were in place when a search began.
fn keep_in_place(edit numbers: List<u32>, times: [Time], began: Time) {
  proved require numbers.all_distinct(number => number)
    and every number in numbers { number < times.size }

  claim numbers.all_distinct(number => number)
  claim every number: u32 {
    numbers.has(number) == ((old numbers).has(number) and (times.get(number) else 0) <= began)
  }

  keep(edit numbers, number => times[number] <= began)
}
