// Limits on an index's memory, and on the work of its upkeep.
import random
import sim
import ./helpers { point }
import ./nearads { Builder, Index }

// A copy allocates all that an index holds, so this also counts any part that's added later.
fn bytes_in(index: Index) -> Int {
  var copies = List<Index>()
  copies.reserve(1)
  sim.bytes_allocated(() => copies.push(copy index))
}

// Each ad has twelve words, which follow Zipf's law.
fn index_of_size(ad_count: Size, word_count: Size) -> Index {
  var rng = random.new(1), builder = Builder()
  for id in 0..ad_count {
    ranks = List.filled_by(12, _ => F64(word_count).pow(rng.float()).to_int_clamped(0, word_count))
    words = ranks.map(rank => "word{rank}")
    builder.add(id, point(rng.below(1 << 22), rng.below(1 << 22)), words.map(word => word[..]))
  }

  builder.build()
}

// The limits are within 3% of the measured sizes. Raise one only for a change that's worth its
// room.
test "an index of 20,000 ads and its lists stay within their limits in bytes" {
  set_time_limit(120s)
  (word_count, list_limit, whole_limit) =
    each((1, 2600, 180_000), (2000, 1_200_000, 1_480_000), (50_000, 1_520_000, 3_280_000))
  index = index_of_size(20_000, word_count)
  expect index.list_bytes() <= list_limit
  expect index.list_bytes() < bytes_in(index) <= whole_limit
}

// No other ad has these words, and some are too long to pack in a key.
fn own_words(serial: Int, count: Size) -> List<Text> {
  List.filled_by(count, i => if i % 2 == 0 {
    "{serial}.{i}"
  } else {
    "{serial}.{i} in a longer word"
  })
}

fn Index.post_own(edit self, id: Int, word_count: Size) {
  words = own_words(id, word_count)
  @post(id, point(id % 100, id % 101), words.map(word => word[..]))
}

fn index_of_own(count: Size, word_count: fn(Int) -> Size) -> Index {
  var builder = Builder()
  for id in 0..count {
    words = own_words(id, word_count(id))
    builder.add(id, point(id % 100, id % 101), words.map(word => word[..]))
  }

  builder.build()
}

test "removed ads and their words don't pile up" {
  set_time_limit(120s)
  var index = index_of_own(3000, _ => 4)
  fresh = bytes_in(index)
  for id in 3000..60_000 {
    index.post_own(id, 4)
    index.remove(id - 3000)
    if id % 500 == 0 { expect bytes_in(index) < fresh * 3 / 2 }
  }

  for id in 57_000..60_000 {
    index.remove(id)
    if id % 100 == 0 {
      expect bytes_in(index) < fresh * (60_000 - id) / 3000 * 3 / 2
    }
  }

  expect bytes_in(index) < 100
}

test "old wordings don't pile up" {
  set_time_limit(120s)
  var index = index_of_own(3000, _ => 4)
  (fresh, edited_count) = (bytes_in(index), each(1, 300, 3000))
  for serial in 3000..20_000 {
    words = own_words(serial, 4)
    index.edit(serial % edited_count, point(1, 1), words.map(word => word[..]))
    if serial % 500 == 0 { expect bytes_in(index) < fresh * 3 / 2 }
  }
}

test "a few long ads don't keep their room once they're gone" {
  var index = index_of_own(3020, id => if id < 3000 { 2 } else { 5000 })
  for id in 3000..3020 { index.remove(id) }
  expect bytes_in(index) < 2 * bytes_in(index_of_own(3000, _ => 2))
}

// Memory that's allocated stands in for time, since it's the same on every machine. At ten million
// ads, the 0.1 ms that a change may take is as long as building 500.
test "upkeep costs each change no more than building a few dozen ads" {
  set_time_limit(120s)
  var index = Builder().build()
  building = sim.bytes_allocated(() => { index = index_of_own(20_000, _ => 4) })
  changing = sim.bytes_allocated(() => {
    for id in 0..20_000 {
      index.post_own(20_000 + id, 4)
      index.remove(id)
    }
  })

  expect changing < 30 * building
}
