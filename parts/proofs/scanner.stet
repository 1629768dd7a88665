// What each stage of a scan has found.

part of scanner

spec fn is_around(filter: Filter, entries: Span, span: Span) -> Bool {
  if filter.lead is some(lead) { lead.are_around(entries, span) } else { entries == span }
}

spec fn are_located(filter: Filter, pieces: [Piece], tasks: [Task]) -> Bool {
  pieces.size == tasks.size
    and every i, piece in pieces { is_around(filter, piece.entries, tasks[i].span) }
}

// Whether some entries are picked ones from around a span, and include those of all its matches.
spec fn are_entries(filter: Filter, entries: [u32], span: Span) -> Bool {
  lead = filter.lead else return are_candidates_in(filter, entries, span)
  lead.can_decode(entries, span)
    and (every entry in entries {
      is_picked(filter.columns, entry)
        and (filter.columns.size > 0 or span.has(lead.numbers[entry]))
    })
    and every entry, number in lead.numbers {
      if span.has(number) and is_picked(filter.columns, entry) and passes(filter.checks, number) {
        any picked in entries { picked == entry }
      }
    }
}

// Whether some numbers are different candidates in a span, and include all its matches.
spec fn are_candidates_in(filter: Filter, numbers: [u32], span: Span) -> Bool {
  numbers.all_distinct(number => number)
    and (every number in numbers { span.has(number) and filter.is_candidate(number) })
    and every number: u32 {
      if span.has(number) and filter.accepts(number) { numbers.has(number) }
    }
}

// The same, for the spans of the first few tasks.
spec fn are_candidates(filter: Filter, numbers: [u32], tasks: [Task], count: Int) -> Bool {
  numbers.all_distinct(number => number)
    and (every number in numbers {
      is_in_tasks(tasks, count, number) and filter.is_candidate(number)
    })
    and every number: u32 {
      if is_in_tasks(tasks, count, number) and filter.accepts(number) { numbers.has(number) }
    }
}

spec fn start_of(pieces: [Piece], at: Int) -> Int { pieces.get(at - 1)?.end else 0 }

// Whether the first few pieces have the entries for their tasks.
spec fn are_picked(
  filter: Filter,
  entries: [u32],
  pieces: [Piece],
  tasks: [Task],
  count: Int,
) -> Bool {
  0 <= count <= min(pieces.size, tasks.size) and every i in 0..count {
    start_of(pieces, i) <= pieces[i].end <= entries.size
      and are_entries(filter, entries[start_of(pieces, i)..pieces[i].end], tasks[i].span)
  }
}

spec fn inside(numbers: [u32], span: Span) -> List<u32> {
  numbers.filter(number => span.has(number))
}

proof fn all_are_picked(columns: [Column], start: Int, end: Int) {
  require columns.size == 0
  decreases end - start

  claim picks(columns, start, end) == range_list(start, end)

  if start < end { all_are_picked(columns, start, end - 1) }
}

proof fn picks_are_entries(filter: Filter, picked: [u32], entries: Span, span: Span) {
  require span.end <= filter.ad_count, is_around(filter, entries, span)
  require picked == picks(filter.columns, entries.start, entries.end)
  require if filter.lead is some(lead) and filter.columns.size == 0 {
    every entry in entries.start..entries.end { span.has(lead.numbers[entry]) }
  }

  claim are_entries(filter, picked, span)
}

proof fn decoded_are_numbers(
  filter: Filter,
  lead: SparseList,
  entries: [u32],
  decoded: [u32],
  span: Span,
) {
  require identical(filter.lead, some(lead)),
    are_entries(filter, entries, span),
    decoded.size == entries.size
  require every i, entry in entries { decoded[i] == lead.numbers[entry] }

  claim are_candidates_in(filter, inside(decoded, span), span)
  claim if filter.columns.size == 0 { inside(decoded, span) == decoded }

  prove decoded.all_distinct(number => number)
  prove every number: u32 {
    if span.has(number) and filter.accepts(number) { decoded.has(number) }
  }
}

// With no lead, an entry is its ad's number.
proof fn entries_are_numbers(
  filter: Filter,
  entries: [u32],
  pieces: [Piece],
  tasks: [Task],
  count: Int,
) {
  require filter.lead is none,
    have_own_spans(tasks, filter.ad_count),
    are_picked(filter, entries, pieces, tasks, count)

  spec end = start_of(pieces, count)
  claim end <= entries.size and are_candidates(filter, entries[..end], tasks, count)

  if count > 0 {
    entries_are_numbers(filter, entries, pieces, tasks, count - 1)
  }
}
