// What a filter accepts while it's being made, and what each stage of a scan has found.

part of filter

spec fn has_all(contents: Contents, number: Int, words: [Word]) -> Bool {
  every word in words { contents.has(number, word.rank) }
}

spec fn has_none(contents: Contents, number: Int, words: [Word]) -> Bool {
  every word in words { not contents.has(number, word.rank) }
}

spec fn Filter.is_led_by(self, signed: Word?, lists: WordLists) -> Bool {
  @ad_count == lists.ads.size
    and @has_no_times()
    and if signed is some(word) {
      lists.has(word) and @lead is some(lead) and lead.numbers == lists.contents.numbers(word.rank)
    }
}

proof fn picks_one_more(columns: [Column], column: Column) {
  claim every entry: Int {
    is_picked(columns + [column], entry)
      == (is_picked(columns, entry) and bit_at(column.bits, entry) == (column.flip == 0))
  }
}

proof fn repeats_are_dropped(words: [Word]) {
  require every j, word in words {
    every i in 0..j { words[i].rank >= word.rank }
  }

  spec kept = words.deduped_by(word => word.rank)
  claim every word in words {
    any other in kept { other.rank == word.rank }
  }

  claim every word in kept {
    any other in words { other == word }
  }

  claim every j, word in kept {
    every i in 0..j { kept[i].rank > word.rank }
  }

  if words.size > 0 { repeats_are_dropped(words[..words.size - 1]) }
}

// Scanning

spec fn Filter.is_around(self, entries: Span, span: Span) -> Bool {
  if @lead is some(lead) { lead.are_around(entries, span) } else { entries == span }
}

spec fn Filter.are_located(self, pieces: [Piece], tasks: [Task]) -> Bool {
  pieces.size == tasks.size
    and every i, piece in pieces { @is_around(piece.entries, tasks[i].span) }
}

// Whether some entries are picked ones from around a span, and include those of all its matches.
spec fn Filter.are_entries(self, entries: [u32], span: Span) -> Bool {
  lead = @lead else return @are_candidates_in(entries, span)
  lead.can_decode(entries, span)
    and (every entry in entries {
      is_picked(@columns, entry) and (@columns.size > 0 or span.has(lead.numbers[entry]))
    })
    and every entry, number in lead.numbers {
      if span.has(number) and is_picked(@columns, entry) and passes(@checks, number) {
        any picked in entries { picked == entry }
      }
    }
}

// Whether some numbers are different candidates in a span, and include all its matches.
spec fn Filter.are_candidates_in(self, numbers: [u32], span: Span) -> Bool {
  numbers.all_distinct(number => number)
    and (every number in numbers { span.has(number) and @is_candidate(number) })
    and every number: u32 {
      if span.has(number) and @accepts(number) { numbers.has(number) }
    }
}

// The same, for the spans of the first few tasks.
spec fn Filter.are_candidates(self, numbers: [u32], tasks: [Task], count: Int) -> Bool {
  numbers.all_distinct(number => number)
    and (every number in numbers { is_in_tasks(tasks, count, number) and @is_candidate(number) })
    and every number: u32 {
      if is_in_tasks(tasks, count, number) and @accepts(number) { numbers.has(number) }
    }
}

spec fn start_of(pieces: [Piece], at: Int) -> Int { pieces.get(at - 1)?.end else 0 }

// Whether the first few pieces have the entries for their tasks.
spec fn Filter.are_picked(
  self,
  entries: [u32],
  pieces: [Piece],
  tasks: [Task],
  count: Int,
) -> Bool {
  0 <= count <= min(pieces.size, tasks.size) and every i in 0..count {
    start_of(pieces, i) <= pieces[i].end <= entries.size
      and @are_entries(entries[start_of(pieces, i)..pieces[i].end], tasks[i].span)
  }
}

spec fn inside(numbers: [u32], span: Span) -> List<u32> {
  numbers.filter(number => span.has(number))
}

proof fn all_are_picked(columns: [Column], start: Int, end: Int) {
  require columns.size == 0
  decreases end - start

  claim picks(columns, start, end) == range_list(start, end)

  if start < end { all_are_picked(columns, start, end - 1) }
}

proof fn picks_are_entries(filter: Filter, picked: [u32], entries: Span, span: Span) {
  require span.end <= filter.ad_count, filter.is_around(entries, span)
  require picked == picks(filter.columns, entries.start, entries.end)
  require if filter.lead is some(lead) and filter.columns.size == 0 {
    every entry in entries.start..entries.end { span.has(lead.numbers[entry]) }
  }

  claim filter.are_entries(picked, span)
}

proof fn decoded_are_numbers(
  filter: Filter,
  lead: SparseList,
  entries: [u32],
  decoded: [u32],
  span: Span,
) {
  require identical(filter.lead, some(lead)),
    filter.are_entries(entries, span),
    decoded.size == entries.size
  require every i, entry in entries { decoded[i] == lead.numbers[entry] }

  claim filter.are_candidates_in(inside(decoded, span), span)
  claim if filter.columns.size == 0 { inside(decoded, span) == decoded }

  prove decoded.all_distinct(number => number)
  prove every number: u32 {
    if span.has(number) and filter.accepts(number) { decoded.has(number) }
  }
}

// With no lead, an entry is its ad's number.
proof fn entries_are_numbers(
  filter: Filter,
  entries: [u32],
  pieces: [Piece],
  tasks: [Task],
  count: Int,
) {
  require filter.lead is none,
    have_own_spans(tasks, filter.ad_count),
    filter.are_picked(entries, pieces, tasks, count)

  spec end = start_of(pieces, count)
  claim end <= entries.size and filter.are_candidates(entries[..end], tasks, count)

  if count > 0 {
    entries_are_numbers(filter, entries, pieces, tasks, count - 1)
  }
}
