import random

// A search asks every segment, so its time depends on how many there are.
test "each segment stays several times as large as the next, whatever the ads' lengths" {
  set_time_limit(120s)
  var rng = random.new(1), store = Store(Intake(), Tuning { recent_limit: 4, ratio: 4 })
  (longest, removing) = (each(1, 400), each(0.0, 0.8))
  words = List.filled_by(longest, i => "word{i}")
  for id in 0..2000 {
    store.post(id, Point { x: 1, y: 1 }, words[rng.below(longest)..].map(word => word[..]))
    if rng.chance(removing) { _ = store.remove(rng.below(id + 1)) }
    expect store.recent.size() < 4
    for i in 1..store.segments.size {
      expect store.segments[i - 1].weights.left() >= 3 * store.segments[i].weights.left()
    }
  }
}
