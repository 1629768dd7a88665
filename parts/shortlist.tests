// Distances that are huge and nearly equal have the same key.
test "the best hits are those that a plain sort puts first" (drawn: List<(u8, i8)>, count: u8) {
  base = each(0, Int.max_value() - 7)
  hits = drawn.map(((distance, id)) => {
    Hit { id, at: Point { x: 0, y: 0 }, squared_distance: base + distance % 8 }
  })

  wanted = count % 8
  expect best_of(hits, wanted)
    == hits.sorted_by(hit => (hit.squared_distance, hit.id)).first_items(wanted)
}
