// Compares the package with model.tests's plain version, mostly on drawn ads, queries and changes.
import parallel
import random
import ./helpers { builder_of, edge, page, point, points_of }
import ./model { PlainAd, PlainIndex, plain_search }
import ./nearads { Builder, Cursor, Index, PageSize, Point, Query, UnknownId }
import ./parts/squares { LeafSize }
import ./parts/store { Tuning }

// Whole searches

fn index_of(ads: [PlainAd], leaf_size: LeafSize) -> Index {
  builder_of(ads).build_with(Tuning { leaf_size })
}

// Turns the pages to the end, and expects each to be the next part of the plain version's answer.
fn expect_agrees(index: Index, ads: [PlainAd], query: Query, limit: PageSize) {
  expected = plain_search(ads, points_of(query), query.words, query.without)
  var shown = 0, cursor: Cursor? = none
  loop {
    found = index.search(query, limit, after: cursor)
    ranks = found.hits.map(hit => (hit.squared_distance, hit.id))
    expect ranks == expected[shown..].first_items(limit)
    shown += ranks.size
    expect (found.next is none) == (shown == expected.size)
    cursor = found.next else break
  }
}

test "ads in one cell are paged through by id, from the lowest there is to the highest" {
  ids = [Int.max_value(), 0, -1, Int.min_value(), 1, Int.min_value() + 1]
  ads = ids.map(id => PlainAd { id, x: 9, y: 9, words: [] })
  expect_agrees(
    index_of(ads, each(1, 64)),
    ads,
    Query { near: point(9, each(9, 0)) },
    each(1, 2, 6),
  )
}

// With few words and few cells, generated ads often match, tie and share a cell.
type Word = red | blue | used
type Cell = Int where 0 <= it < 8

data SmallAd { id: Int, x: Cell, y: Cell, words: List<Word> }
data SmallQuery { x: Cell, y: Cell, second: (Cell, Cell), words: List<Word>, without: Word? }

fn names(words: [Word]) -> List<Str> { words.map(word => word.name) }

test "a small world agrees with the plain version" (drawn: List<SmallAd>, asked: SmallQuery) {
  scale = each(1, edge / 7)
  var ads = List<PlainAd>()
  for ad in drawn {
    if ads.any(earlier => earlier.id == ad.id) { continue }
    ads.push(PlainAd { id: ad.id, x: ad.x * scale, y: ad.y * scale, words: names(ad.words) })
  }

  query = Query {
    near: point(asked.x * scale, asked.y * scale),
    or_near: each(none, point(asked.second.0 * scale, asked.second.1 * scale)),
    words: names(asked.words.first_items(2)),
    without: if asked.without is some(word) { [word.name] } else { [] },
  }

  expect_agrees(index_of(ads, each(1, 3)), ads, query, each(1, 3, Int.max_value()))
}

const town_words: List<Text> = ["half", "fifth", "twentieth", "fiftieth", "west", "market"]

// A town is large enough to have both kinds of list. A tenth of its ads share the market's cell.
fn town(edit rng: random.Rng, size: Size) -> List<PlainAd> {
  var ads = List<PlainAd>()
  for i in 0..size {
    (x, y) = if rng.chance(0.1) { (70, 30) } else { (rng.below(100), rng.below(100)) }
    chances = [
      0.5,
      0.2,
      0.05,
      0.02,
      if x < 40 { 0.9 } else { 0.0 },
      if x == 70 { 0.4 } else { 0.0 },
    ]
    var words = List<Str>()
    for at, chance in chances {
      if rng.chance(chance) { words.push(town_words[at]) }
    }

    ads.push(PlainAd { id: rng.between(-999, 999) * size + i, x, y, words })
  }

  ads
}

fn town_query(edit rng: random.Rng) -> Query {
  var query = Query { near: point(rng.below(120), rng.below(120)) }
  for _ in 0..rng.below(4) { query.words.push(town_words[rng.below(town_words.size)]) }
  for _ in 0..rng.below(3) { query.without.push(town_words[rng.below(town_words.size)]) }
  query
}

// A second point is often close enough for the two to reach the same squares, or tie for an ad.
fn with_second_point(edit rng: random.Rng, query: Query) -> Query {
  from query

  (x, y, reach) = (Int(query.near.x), Int(query.near.y), [2, 50, 1000, edge][rng.below(4)])
  or_near = point(
    rng.between(max(x - reach, 0), min(x + reach, edge)),
    rng.between(max(y - reach, 0), min(y + reach, edge)),
  )

  Query { ..query, or_near }
}

test "a town agrees with the plain version, from one point and from two" (seed: u32) {
  var rng = random.new(seed)
  ads = town(edit rng, 200 + rng.below(600))
  index = index_of(ads, [2, 8, 64][rng.below(3)])
  for _ in 0..10 {
    query = town_query(edit rng)
    expect_agrees(index, ads, query, 1 + rng.below(30))
    expect_agrees(index, ads, with_second_point(edit rng, query), 1 + rng.below(30))
  }
}

test "a town agrees with the plain version as its ads are removed" (seed: u32) {
  var rng = random.new(seed)
  var ads = town(edit rng, 200 + rng.below(600))
  var index = index_of(ads, [2, 8, 64][rng.below(3)])
  while not ads.is_empty() {
    for _ in 0..rng.between(1, ads.size) {
      id = ads.swap_remove(rng.below(ads.size)).id
      index.remove(id)
      expect index.remove(id) fails UnknownId { id }
    }

    expect_agrees(index, ads, town_query(edit rng), 1 + rng.below(30))
  }
}

test "searches that run at once get the same pages as they do alone" {
  var rng = random.new(1)
  index = index_of(town(edit rng, 800), 8)
  queries = List.filled_by(200, _ => town_query(edit rng))
  expect parallel.map(queries, query => index.search(query, 20).hits)
    == queries.map(query => index.search(query, 20).hits)
}

// A city has enough ads for lists with signatures, and more words than have exact bits. Some words
// come in pairs, and the last ones are only in the west.
const city_words: List<Text> = List.filled_by(60, rank => "word{rank}")

fn city(edit rng: random.Rng, size: Size) -> List<PlainAd> {
  List.filled_by(size, id => {
    (x, y) = if rng.chance(0.1) { (70, 30) } else { (rng.below(1000), rng.below(1000)) }
    var words = List<Str>()
    for _ in 0..rng.below(8) {
      rank = rng.below(1 + rng.below(if x < 300 { city_words.size } else { 50 }))
      words.push(city_words[rank])
      if rank % 7 == 0 { words.push(city_words[rank + 1]) }
    }

    PlainAd { id: id * 7919 % 100_003, x, y, words }
  })
}

test "a city agrees with the plain version" {
  set_time_limit(120s)
  var rng = random.new(each(1, 2))
  ads = city(edit rng, 5000)
  index = index_of(ads, [4, 64][rng.below(2)])
  for _ in 0..100 {
    words = ads[rng.below(ads.size)].words
    query = Query {
      near: point(rng.below(1000), rng.below(1000)),
      words: rng.sample(words, min(words.size, 1 + rng.below(4))),
      without: List.filled_by(rng.below(3), _ => city_words[rng.below(30)][..]),
    }

    expect_agrees(index, ads, query, 1 + rng.below(100))
    expect_agrees(index, ads, with_second_point(edit rng, query), 1 + rng.below(100))
  }
}

// Changes between pages

// With few ids, cells and words, drawn steps often meet the same ad, tie and match.
type Few = Int where 0 <= it < 4
type Id = Int where 0 <= it < 12

data Drawn { id: Id, x: Few, y: Few, words: List<Word> }

type Step = post(Drawn) | edit(Drawn) | reword(Drawn) | remove(Id) | turn_page(Searcher)

fn Drawn.plain(self) -> PlainAd {
  PlainAd { id: @id, x: @x, y: @y, words: @words.map(word => word.name) }
}

// The last four searchers give a second point.
type Searcher = Int where 0 <= it < 8

fn query_of(searcher: Searcher) -> Query {
  words: List<Str> = if searcher % 2 == 1 { ["red"] } else { [] }
  without: List<Str> = if searcher % 4 >= 2 { ["used"] } else { [] }
  or_near: Point? = if searcher >= 4 { point([3, 2, 0, 40][searcher - 4], 3) } else { none }
  Query { near: point(searcher % 4, 1), or_near, words, without }
}

// An index and the plain version, which eight searchers page through.
type Pair { index: Index, plain: PlainIndex, links: List<Text?> = List.filled(8, none) }

fn Pair.new(ads: [PlainAd], tuning: Tuning) -> Pair {
  var builder = Builder(), plain = PlainIndex {}
  for ad in ads {
    if plain.post(ad) { builder.add(ad.id, point(ad.x, ad.y), ad.words) }
  }

  Pair { index: builder.build_with(tuning), plain }
}

fn is_accepted<E>(change: fn() fails E) -> Bool {
  change() catch _ { return false }
  true
}

fn Pair.post(edit self, ad: PlainAd) {
  from ad

  expect is_accepted(() => @index.post(ad.id, point(ad.x, ad.y), ad.words)) == @plain.post(ad)
}

fn Pair.edit(edit self, ad: PlainAd) {
  from ad

  expect is_accepted(() => @index.edit(ad.id, point(ad.x, ad.y), ad.words)) == @plain.edit(ad)
}

fn Pair.reword(edit self, ad: PlainAd) {
  from ad

  if @plain.ads.get(ad.id) is some(was) { @edit(PlainAd { ..ad, x: was.x, y: was.y }) }
}

fn Pair.remove(edit self, id: Int) {
  expect is_accepted(() => @index.remove(id)) == @plain.remove(id)
}

// After a last page, the searcher starts again.
fn Pair.turn_page(edit self, searcher: Searcher, limit: PageSize) {
  query = query_of(searcher)
  seen = page(@index, query, limit, @links[searcher])
  expect (
    List.filled_by(seen.ids.size, i => (seen.distances[i], seen.ids[i])),
    seen.link is not none,
  ) == @plain.turn_page(searcher, points_of(query), query.words, query.without, limit)
  @links[searcher] = seen.link
}

test "pages agree with the plain version, whatever comes between them" (
  built: List<Drawn>,
  steps: List<Step>,
) {
  tuning = each(Tuning {}, Tuning { leaf_size: 1, recent_limit: 2, ratio: 2 })
  var pair = Pair(built.map(ad => ad.plain()), tuning)
  for step in steps {
    match step {
      :post(ad) => pair.post(ad.plain())
      :edit(ad) => pair.edit(ad.plain())
      :reword(ad) => pair.reword(ad.plain())
      :remove(id) => pair.remove(id)
      :turn_page(searcher) => pair.turn_page(searcher, 1 + searcher % 2)
    }
  }

  for searcher in 0..8 {
    for _ in 0..13 { pair.turn_page(searcher, 2) }
  }
}

// Red is in few enough ads to have a sparse list. A fifth of the ads share a cell.
fn town_ad(edit rng: random.Rng, id_count: Size) -> PlainAd {
  (x, y) = if rng.chance(0.2) { (3, 3) } else { (rng.below(50), rng.below(50)) }
  var words = List<Str>()
  for (word, chance) in [("red", 0.05), ("used", 0.4), ("a word too long to pack", 0.1)] {
    if rng.chance(chance) { words.push(word) }
  }

  PlainAd { id: rng.below(id_count) - 99, x, y, words }
}

test "a busy town agrees with the plain version as it grows and shrinks" {
  set_time_limit(120s)
  var rng = random.new(each(0..6))
  id_count = 300 + rng.below(2500)
  tuning = Tuning { leaf_size: 8, recent_limit: 1 + rng.below(30), ratio: 2 + rng.below(3) }
  var pair = Pair(List.filled_by(rng.below(id_count), _ => town_ad(edit rng, id_count)), tuning)
  for posting in [0.9, 0.5, 0.02, 0.9] {
    for _ in 0..id_count {
      ad = town_ad(edit rng, id_count)
      if rng.chance(posting) { pair.post(ad) } else { pair.remove(ad.id) }
      if rng.chance(0.2) { pair.edit(town_ad(edit rng, id_count)) }
      if rng.chance(0.2) { pair.reword(town_ad(edit rng, id_count)) }
      if rng.chance(0.2) { pair.turn_page(Searcher(rng.below(8)), 1 + rng.below(30)) }
    }
  }
}
