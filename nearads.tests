import parallel
import random
import sim
import ./helpers { builder_of, edge, home, page, point, points_of, varied_bikes }
import ./model { PlainAd, plain_search }
import ./parts/squares { LeafSize }

fn index_of(ads: [PlainAd], leaf_size: LeafSize) -> Index {
  builder_of(ads).build_with(Tuning { leaf_size })
}

test "the nearest ads with all the words come first" {
  query = Query { near: home, words: ["used", "blue", "bike"] }
  expect varied_bikes().search(query, 2).hits == [
    Hit { id: 2, at: point(3, 4), squared_distance: 25 },
    Hit { id: 4, at: point(0, 6), squared_distance: 36 },
  ]

  expect page(varied_bikes(), Query { ..query, without: ["broken"] }, 99).ids == [4, 1]
}

test "odd queries" {
  (index, near) = (varied_bikes(), home)
  expect page(index, Query { near }, 99).ids == [5, 3, 2, 4, 1]
  expect page(index, Query { near, without: ["blue", "unheard"] }, 99).ids == [5, 3]
  expect page(index, Query { near, words: ["red", "red"] }, 99).ids == [3]
  expect page(index, Query { near, words: ["red"], without: ["red"] }, 99).ids == []
  expect page(index, Query { near, words: ["red", "unheard"] }, 99).ids == []
  expect page(index, Query { near, words: ["Red"] }, 99).ids == []
  expect page(Builder().build(), Query { near }, 99).ids == []
}

test "an id can't be used twice" {
  var builder = Builder()
  builder.add(7, home, ["sofa"])
  expect builder.add(7, point(1, 1), ["lamp"]) fails :duplicate_id(7)
  expect page(builder.build(), Query { near: home, words: ["lamp"] }, 99).ids == []
}

fn size_of_index(builder: Builder) -> Size {
  page(builder.build(), Query { near: home, words: ["sofa"] }, 99).ids.size
}

test "a builder can be built, added to and built again" {
  var builder = Builder()
  builder.add(1, home, ["sofa"])
  first = builder.build()
  builder.add(2, home, ["sofa"])
  expect size_of_index(builder) == 2 and size_of_index(builder) == 2
  expect page(first, Query { near: home, words: ["sofa"] }, 99).ids == [1]
}

test "distances that a float couldn't tell apart are in order" {
  var builder = Builder()
  builder.add(1, point(edge, 1), [])
  builder.add(2, point(edge, 0), [])
  builder.add(3, point(edge, edge), [])
  expect page(builder.build(), Query { near: home }, 99).ids == [2, 1, 3]
}

test "ads in one cell are paged through by id, from the lowest there is to the highest" {
  ids = [Int.max_value(), 0, -1, Int.min_value(), 1, Int.min_value() + 1]
  ads = ids.map(id => PlainAd { id, x: 9, y: 9, words: [] })
  expect_agrees(
    index_of(ads, each(1, 64)),
    ads,
    Query { near: point(9, each(9, 0)) },
    each(1, 2, 6),
  )
}

// Turns the pages to the end, and expects each to be the next part of the plain version's answer.
fn expect_agrees(index: Index, ads: [PlainAd], query: Query, limit: PageSize) {
  expected = plain_search(ads, points_of(query), query.words, query.without)
  var shown = 0, cursor: Cursor? = none
  loop {
    found = index.search(query, limit, after: cursor)
    ranks = found.hits.map(hit => (hit.squared_distance, hit.id))
    expect ranks == expected[shown..].first_items(limit)
    shown += ranks.size
    expect (found.next is none) == (shown == expected.size)
    cursor = found.next else break
  }
}

// With few words and few cells, generated ads often match, tie and share a cell.
type Word = red | blue | used
type Cell = Int where 0 <= it < 8

data SmallAd { id: Int, x: Cell, y: Cell, words: List<Word> }
data SmallQuery { x: Cell, y: Cell, second: (Cell, Cell), words: List<Word>, without: Word? }

fn names(words: [Word]) -> List<Str> { words.map(word => word.name) }

test "a small world agrees with the plain version" (drawn: List<SmallAd>, asked: SmallQuery) {
  scale = each(1, edge / 7)
  var ads = List<PlainAd>()
  for ad in drawn {
    if ads.any(earlier => earlier.id == ad.id) { continue }
    ads.push(PlainAd { id: ad.id, x: ad.x * scale, y: ad.y * scale, words: names(ad.words) })
  }

  query = Query {
    near: point(asked.x * scale, asked.y * scale),
    or_near: each(none, point(asked.second.0 * scale, asked.second.1 * scale)),
    words: names(asked.words.first_items(2)),
    without: if asked.without is some(word) { [word.name] } else { [] },
  }

  expect_agrees(index_of(ads, each(1, 3)), ads, query, each(1, 3, Int.max_value()))
}

const town_words: List<Text> = ["half", "fifth", "twentieth", "fiftieth", "west", "market"]

// A town is large enough to have both kinds of list. A tenth of its ads share the market's cell.
fn town(edit rng: random.Rng, size: Size) -> List<PlainAd> {
  var ads = List<PlainAd>()
  for i in 0..size {
    (x, y) = if rng.chance(0.1) { (70, 30) } else { (rng.below(100), rng.below(100)) }
    chances = [
      0.5,
      0.2,
      0.05,
      0.02,
      if x < 40 { 0.9 } else { 0.0 },
      if x == 70 { 0.4 } else { 0.0 },
    ]
    var words = List<Str>()
    for at, chance in chances {
      if rng.chance(chance) { words.push(town_words[at]) }
    }

    ads.push(PlainAd { id: rng.between(-999, 999) * size + i, x, y, words })
  }

  ads
}

fn town_query(edit rng: random.Rng) -> Query {
  var query = Query { near: point(rng.below(120), rng.below(120)) }
  for _ in 0..rng.below(4) { query.words.push(town_words[rng.below(town_words.size)]) }
  for _ in 0..rng.below(3) { query.without.push(town_words[rng.below(town_words.size)]) }
  query
}

// A second point is often close enough for the two to reach the same squares, or tie for an ad.
fn with_second_point(edit rng: random.Rng, query: Query) -> Query {
  from query

  (x, y, reach) = (Int(query.near.x), Int(query.near.y), [2, 50, 1000, edge][rng.below(4)])
  or_near = point(
    rng.between(max(x - reach, 0), min(x + reach, edge)),
    rng.between(max(y - reach, 0), min(y + reach, edge)),
  )

  Query { ..query, or_near }
}

test "a town agrees with the plain version" (seed: u32) {
  var rng = random.new(seed)
  ads = town(edit rng, 200 + rng.below(600))
  index = index_of(ads, [2, 8, 64][rng.below(3)])
  for _ in 0..10 {
    expect_agrees(index, ads, town_query(edit rng), 1 + rng.below(30))
  }
}

test "a town agrees with the plain version from two points" (seed: u32) {
  var rng = random.new(seed)
  ads = town(edit rng, 200 + rng.below(600))
  index = index_of(ads, [2, 8, 64][rng.below(3)])
  for _ in 0..10 {
    query = town_query(edit rng)
    expect_agrees(index, ads, with_second_point(edit rng, query), 1 + rng.below(30))
  }
}

test "a town agrees with the plain version as its ads are removed" (seed: u32) {
  var rng = random.new(seed)
  var ads = town(edit rng, 200 + rng.below(600))
  var index = index_of(ads, [2, 8, 64][rng.below(3)])
  while not ads.is_empty() {
    for _ in 0..rng.between(1, ads.size) {
      id = ads.swap_remove(rng.below(ads.size)).id
      index.remove(id)
      expect index.remove(id) fails UnknownId { id }
    }

    expect_agrees(index, ads, town_query(edit rng), 1 + rng.below(30))
  }
}

test "searches that run at once get the same pages as they do alone" {
  var rng = random.new(1)
  index = index_of(town(edit rng, 800), 8)
  queries = List.filled_by(200, _ => town_query(edit rng))
  expect parallel.map(queries, query => index.search(query, 20).hits)
    == queries.map(query => index.search(query, 20).hits)
}

// A city has enough ads for lists with signatures, and more words than have exact bits. Some words
// come in pairs, and the last ones are only in the west.
const city_words: List<Text> = List.filled_by(60, rank => "word{rank}")

fn city(edit rng: random.Rng, size: Size) -> List<PlainAd> {
  List.filled_by(size, id => {
    (x, y) = if rng.chance(0.1) { (70, 30) } else { (rng.below(1000), rng.below(1000)) }
    var words = List<Str>()
    for _ in 0..rng.below(8) {
      rank = rng.below(1 + rng.below(if x < 300 { city_words.size } else { 50 }))
      words.push(city_words[rank])
      if rank % 7 == 0 { words.push(city_words[rank + 1]) }
    }

    PlainAd { id: id * 7919 % 100_003, x, y, words }
  })
}

test "a city agrees with the plain version" {
  set_time_limit(120s)
  var rng = random.new(each(1, 2))
  ads = city(edit rng, 5000)
  index = index_of(ads, [4, 64][rng.below(2)])
  for _ in 0..100 {
    words = ads[rng.below(ads.size)].words
    query = Query {
      near: point(rng.below(1000), rng.below(1000)),
      words: rng.sample(words, min(words.size, 1 + rng.below(4))),
      without: List.filled_by(rng.below(3), _ => city_words[rng.below(30)][..]),
    }

    expect_agrees(index, ads, query, 1 + rng.below(100))
    expect_agrees(index, ads, with_second_point(edit rng, query), 1 + rng.below(100))
  }
}

// A copy allocates all that an index holds, so this also counts any part that's added later.
fn bytes_in(index: Index) -> Int {
  var copies = List<Index>()
  copies.reserve(1)
  sim.bytes_allocated(() => copies.push(copy index))
}

// Each ad has twelve words, which follow Zipf's law.
fn index_of_size(ad_count: Size, word_count: Size) -> Index {
  var rng = random.new(1), builder = Builder()
  for id in 0..ad_count {
    ranks = List.filled_by(12, _ => F64(word_count).pow(rng.float()).to_int_clamped(0, word_count))
    words = ranks.map(rank => "word{rank}")
    builder.add(id, point(rng.below(1 << 22), rng.below(1 << 22)), words.map(word => word[..]))
  }

  builder.build()
}

// The limits are within 3% of today's sizes. Raise one only for a change that's worth its room.
test "a whole index takes no more room than it did" {
  set_time_limit(120s)
  (word_count, list_limit, whole_limit) =
    each((1, 2600, 180_000), (2000, 1_200_000, 1_480_000), (50_000, 1_520_000, 3_280_000))
  index = index_of_size(20_000, word_count)
  expect index.list_bytes() <= list_limit
  expect index.list_bytes() < bytes_in(index) <= whole_limit
}

// No other ad has these words, and some are too long to pack in a key.
fn own_words(serial: Int, count: Size) -> List<Text> {
  List.filled_by(count, i => if i % 2 == 0 {
    "{serial}.{i}"
  } else {
    "{serial}.{i} in a longer word"
  })
}

fn Index.post_own(edit self, id: Int, word_count: Size) {
  words = own_words(id, word_count)
  @post(id, point(id % 100, id % 101), words.map(word => word[..]))
}

fn index_of_own(count: Size, word_count: fn(Int) -> Size) -> Index {
  var builder = Builder()
  for id in 0..count {
    words = own_words(id, word_count(id))
    builder.add(id, point(id % 100, id % 101), words.map(word => word[..]))
  }

  builder.build()
}

test "removed ads and their words don't pile up" {
  set_time_limit(120s)
  var index = index_of_own(3000, _ => 4)
  fresh = bytes_in(index)
  for id in 3000..60_000 {
    index.post_own(id, 4)
    index.remove(id - 3000)
    if id % 500 == 0 { expect bytes_in(index) < fresh * 3 / 2 }
  }

  for id in 57_000..60_000 {
    index.remove(id)
    if id % 100 == 0 {
      expect bytes_in(index) < fresh * (60_000 - id) / 3000 * 3 / 2
    }
  }

  expect bytes_in(index) < 100
}

test "old wordings don't pile up" {
  set_time_limit(120s)
  var index = index_of_own(3000, _ => 4)
  (fresh, edited_count) = (bytes_in(index), each(1, 300, 3000))
  for serial in 3000..20_000 {
    words = own_words(serial, 4)
    index.edit(serial % edited_count, point(1, 1), words.map(word => word[..]))
    if serial % 500 == 0 { expect bytes_in(index) < fresh * 3 / 2 }
  }
}

test "a few long ads don't keep their room once they're gone" {
  var index = index_of_own(3020, id => if id < 3000 { 2 } else { 5000 })
  for id in 3000..3020 { index.remove(id) }
  expect bytes_in(index) < 2 * bytes_in(index_of_own(3000, _ => 2))
}

// Memory that's allocated stands in for time, since it's the same on every machine. At ten million
// ads, the 0.1 ms that a change may take is as long as building 500.
test "upkeep costs each change no more than building a few dozen ads" {
  set_time_limit(120s)
  var index = Builder().build()
  building = sim.bytes_allocated(() => { index = index_of_own(20_000, _ => 4) })
  changing = sim.bytes_allocated(() => {
    for id in 0..20_000 {
      index.post_own(20_000 + id, 4)
      index.remove(id)
    }
  })

  expect changing < 30 * building
}
