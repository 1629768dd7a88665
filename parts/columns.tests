import random

// Every byte is drawn, including those that stand for the padding.
test "the entries are picked that every column has, from any start to any end" (seed: u32) {
  var rng = random.new(seed)
  size = rng.between(1, 3 * row_size)
  drawn = List.filled_by(rng.below(4), _ => rng.bytes(size / 8 + row_bytes))
  flips = drawn.map(_ => rng.chance(0.3))
  chosen = List.filled_by(drawn.size, i => {
    Column { bits: drawn[i], flip: if flips[i] { u64.max_value() } else { 0 } }
  })

  (a, b) = (u32(rng.below(size + 1)), u32(rng.below(size + 1)))
  entries = Span { start: min(a, b), end: max(a, b) }
  most = [0, 20, size][rng.below(3)]
  var picked = List<u32>()
  reached = pick(chosen, entries, most, edit picked)
  expect reached == entries.end or picked.size > most
  expect picked == List.filled_by(reached, i => u32(i)).filter(entry => {
    entry >= entries.start and chosen.all(column => {
      ((column.bits[entry / 8] >> (entry % 8)) & 1 == 1) == (column.flip == 0)
    })
  })
}
