// The padding is all 1s, since in an index it's the start of some other list.
fn stored(numbers: [u32], ad_count: u32) -> List<u8> {
  size = SparseList.size_for(u32(numbers.size), ad_count)
  var storage = List.filled(size + padding, u8(0))
  SparseList.write(edit storage, numbers, ad_count)
  expect storage[size..].all(byte => byte == 0)
  storage[size..].fill(0xff)
  storage
}

fn expect_reads_back(numbers: [u32], ad_count: u32, span: Span) {
  storage = stored(numbers, ad_count)
  list = SparseList(storage, u32(numbers.size), ad_count, proof_only(numbers))
  expect list.decoded() == numbers
  expected = numbers.filter(number => span.start <= number < span.end)
  if span.size() >= 1 {
    entries = list.entries_around(span)
    var decoded = List.filled_by(entries.size(), i => entries.start + u32(i))
    list.decode(span, edit decoded)
    expect decoded == numbers[entries.start..entries.end]
    expect decoded.filter(number => span.start <= number < span.end) == expected
    expect decoded.size <= expected.size + 2 * window_size
  }

  expect numbers[list.entries_in(span).start..list.entries_in(span).end] == expected
  expect expected.all(number => list.has(number))
  for number in span.start..min(span.end, Int(span.start) + 100) {
    expect list.has(u32(number)) == numbers.has(u32(number))
  }
}

test "the coding, worked by hand" {
  // There's one bucket, from entry 0 to entry 2, and each tail is one bit.
  expect stored([2, 0x1_0003], 100_000)[..13] == [0, 0, 0, 0, 2, 0, 0, 0, 1, 0, 1, 0x80, 0b10]
}

// Long runs make buckets that are longer than a window, and long gaps make empty pages.
test "runs and gaps read back" (runs: List<(u16, u8)>, spare: u16, cuts: (u32, u32)) {
  var numbers = List<u32>(), next: u32 = 0
  for (gap, length) in runs.first_items(8) {
    next += gap
    for _ in 0..=length {
      numbers.push(next)
      next += 1
    }
  }

  if numbers.is_empty() { return }
  ad_count = next + spare
  (a, b) = (cuts.0 % (ad_count + 1), cuts.1 % (ad_count + 1))
  expect_reads_back(numbers, ad_count, Span { start: min(a, b), end: max(a, b) })
  expect_reads_back(numbers, ad_count, Span { start: 0, end: ad_count })
}

test "every list of up to six ads reads back, in every span" {
  for ad_count in 1..=6 {
    for members in 1..1 << ad_count {
      numbers = List.filled_by(ad_count, i => u32(i)).filter(i => (members >> Int(i)) & 1 == 1)
      for end in 0..=ad_count {
        for start in 0..=end {
          expect_reads_back(numbers, u32(ad_count), Span { start: u32(start), end: u32(end) })
        }
      }
    }
  }
}

test "the highest numbers read back" {
  most = u32.max_value()
  count = each(1, 2, 300)
  numbers = List.filled_by(count, i => most - u32(count - i))
  expect_reads_back(numbers, most, Span { start: each(0, most - 2, most), end: most })
}

test "a word that one ad in a thousand has takes under 21 bits an entry" {
  expect 8 * SparseList.size_for(10_000, 10_000_000) < 21 * 10_000
}

test "a list with several buckets to a page reads back" {
  numbers = List.filled_by(4000, i => u32(i * 37 + if i < 3000 { 0 } else { 200_000 }))
  start: u32 = each(0, 65_535, 65_536, 150_000)
  expect_reads_back(numbers, 400_000, Span { start, end: each(start + 1, 327_680, 400_000) })
}
