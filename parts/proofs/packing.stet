// What packed bytes stand for.

part of packing

spec fn all_fit(numbers: [u32], size: NumberSize) -> Bool {
  every number in numbers { number < 1 << (8 * size) }
}

pub spec fn fits(draft: Draft, size: NumberSize) -> Bool {
  draft.used_count() <= draft.numbers.size and all_fit(draft.numbers[..draft.used_count()], size)
}

// This is -1 past the end.
pub spec fn number_at(bytes: [u8], size: NumberSize, at: Int) -> Int {
  opaque
  if at < 0 or (at + 1) * size > bytes.size { return -1 }
  first = at * size
  bytes[first]
    + (if size >= 2 { 0x100 * bytes[first + 1] } else { 0 })
    + (if size >= 3 { 0x1_0000 * bytes[first + 2] } else { 0 })
    + (if size >= 4 { 0x100_0000 * bytes[first + 3] } else { 0 })
}

spec fn start_alike(a: [u8], b: [u8], size: NumberSize, count: Int) -> Bool {
  every at in 0..count { number_at(a, size, at) == number_at(b, size, at) }
}

// Whether the packed numbers from start to end are some numbers without their repeats.
pub spec fn spell_once(
  bytes: [u8],
  size: NumberSize,
  start: Int,
  end: Int,
  numbers: [u32],
) -> Bool {
  0 <= start <= end
    and (every at in start..end {
      any number in numbers { number_at(bytes, size, at) == number }
    })
    and (every number in numbers {
      any at in start..end { number_at(bytes, size, at) == number }
    })
    and every j in start..end {
      every i in start..j { number_at(bytes, size, i) != number_at(bytes, size, j) }
    }
}

pub spec fn is_packed(bytes: [u8], size: NumberSize, starts: [u32], ads: [List<u32>]) -> Bool {
  opaque
  starts.size == ads.size + 1
    and every ad, numbers in ads { spell_once(bytes, size, starts[ad], starts[ad + 1], numbers) }
}

proof fn one_more_number(
  before: [u8],
  after: [u8],
  size: NumberSize,
  start: Int,
  end: Int,
  numbers: [u32],
  number: u32,
) {
  require spell_once(before, size, start, end, numbers), start_alike(after, before, size, end)
  require number_at(after, size, end) == number

  claim spell_once(after, size, start, end + Int(not numbers.has(number)), numbers + [number])
}
