// Writes drafts' numbers in as few bytes each as the vocabulary needs, without an ad's repeats.

part proofs/packing

import masks
import parallel
import sorted/numbers { sort_u32s }
import ./drafts { Draft, window_size }

pub type NumberSize = Int where 1 <= it <= 4

// Packs each draft between two of the bounds, and returns each one's starts.
pub fn pack_all(
  drafts: [Draft],
  number_size: NumberSize,
  bounds: [Size],
  edit slab: [u8],
) -> List<List<u32>> {
  proved require bounds.size == drafts.size + 1
  proved require every k in 0..bounds.size {
    every j in 0..k { bounds[j] <= bounds[k] }
  }

  proved require every draft in drafts { fits(draft, number_size) }

  claim result.size == drafts.size
  claim every at in 0..min(bounds[0], slab.size) { slab[at] == (old slab)[at] }
  claim every k, draft in drafts {
    bounds[k + 1] <= slab.size
      and is_packed(slab[bounds[k]..bounds[k + 1]], number_size, result[k], draft.all_numbers())
  }

  parallel.map_parts(edit slab, bounds, (i, edit part) => {
    pack(drafts[i], number_size, edit part)
  })
}

// Writes the ads' numbers without their repeats, and returns the starts.
simd fn pack(draft: Draft, number_size: NumberSize, edit bytes: [u8]) -> List<u32> {
  proved require fits(draft, number_size)

  claim is_packed(bytes, number_size, result, draft.all_numbers())

  var starts = List<u32>()
  var start: u32 = 0, count: Size = 0
  starts.reserve_exact(draft.ends.size + 1)
  starts.push(0)
  for ad, end in draft.ends {
    invariant start == draft.start_of(ad) and starts.size == ad + 1 and starts[ad] == count
    invariant every k in 0..ad {
      spell_once(bytes, number_size, starts[k], starts[k + 1], draft.numbers_of(k))
    }

    count = if end - start <= window_size {
      pack_few(draft.numbers[start..][..window_size], end - start, number_size, count, edit bytes)
    } else {
      pack_many(draft.numbers[start..end], number_size, count, edit bytes)
    }

    starts.push(u32(count))
    start = end
  }

  starts
}

// Writes the first few numbers of a window after the first ones in bytes, and returns how many
// bytes then has.
inline fn pack_few(
  window: [u32],
  few: Size,
  size: NumberSize,
  first: Size,
  edit bytes: [u8],
) -> Size {
  require few <= window.size == window_size
  proved require all_fit(window[..few], size)

  claim spell_once(bytes, size, first, result, window[..few])
    and start_alike(bytes, old bytes, size, first)

  var count = first
  for i, number in window[..few] {
    invariant spell_once(bytes, size, first, count, window[..i])
      and start_alike(bytes, old bytes, size, first)

    put_number(edit bytes, size, count, number)
    alike = masks.bitmask_x32(k => window[k] == number)
    count += Int(alike.trailing_zeros() == i)
  }

  count
}

fn pack_many(numbers: [u32], size: NumberSize, first: Size, edit bytes: [u8]) -> Size {
  proved require all_fit(numbers, size)

  claim spell_once(bytes, size, first, result, numbers)
    and start_alike(bytes, old bytes, size, first)

  var sorted = copy numbers, count = first
  sort_u32s(edit sorted)
  proof permutation_has_same_items(sorted, numbers)
  prove every j in 0..sorted.size {
    every i in 0..j { sorted[i] <= sorted[j] }
  }

  for i, number in sorted {
    spec before = bytes
    put_number(edit bytes, size, count, number)
    proof one_more_number(before, bytes, size, first, count, sorted[..i], number)
    count += Int(i == 0 or sorted[i - 1] != number)
  }

  count
}

// The bytes that a number doesn't need are written too, and are those of the next.
inline fn put_number(edit bytes: [u8], size: NumberSize, at: Size, number: u32) {
  claim start_alike(bytes, old bytes, size, at)
  claim if number < 1 << (8 * size) { number_at(bytes, size, at) == number }

  bytes.store_le32(at * size, number)
}
