// Posts, edits and removes ads, as a user of the package would.
import random
import ./helpers {
  asking, bikes, bikes_at, builder_of, five_bikes, home, page, pages, point, points_of,
}
import ./model { PlainAd, PlainIndex }
import ./nearads { Builder, Index, PageSize, Point, Query, UnknownId }
import ./parts/store { Tuning }

test "the next search sees a post and a removal" {
  var index = five_bikes()
  expect pages(index) == [[10, 20], [30, 40], [50]]
  index.post(15, point(0, 2), ["bike", "tandem"])
  index.remove(10)
  expect pages(index) == [[15, 20], [30, 40], [50]] and page(index).distances == [4, 4]
  expect pages(index, asking("tandem")) == [[15]]
}

test "a refusal says why and changes nothing, and a removed id is free" {
  var index = five_bikes()
  expect index.post(20, home, ["bike"]) fails :duplicate_id(20)
  expect index.edit(99, home, ["bike"]) fails UnknownId { id: 99 }
  expect index.remove(99) fails UnknownId { id: 99 }
  expect pages(index) == [[10, 20], [30, 40], [50]] and page(index).link == "0_0_4_20"
  index.remove(10)
  expect index.remove(10) fails UnknownId { id: 10 }
  index.post(10, point(9, 0), ["sofa"])
  expect index.post(10, point(9, 0), ["sofa"]) fails :duplicate_id(10)
  expect pages(index) == [[20, 30], [40, 50]]
  expect pages(index, asking("sofa")) == [[10]] and page(index, asking("sofa")).distances == [81]
  expect "{UnknownId { id: 99 }}" == "there's no ad with the id 99"
}

test "removals can leave a page empty, and then the whole index" {
  var index = five_bikes()
  link = page(index).link
  for id in [30, 40, 50] { index.remove(id) }
  expect pages(index, link: link) == [[]]
  for id in [10, 20] { index.remove(id) }
  index.post(1, home, ["bike"])
  expect pages(index) == [[1]] and page(index).distances == [0]
}

test "an index that was built empty takes ads" {
  var index = Builder().build()
  expect index.remove(1) fails UnknownId { id: 1 }
  for id in [3, 1, 2] { index.post(id, point(7, 7), ["bike"]) }
  expect pages(index) == [[1, 2], [3]]
}

test "an ad that's posted after the first page waits for a new search" {
  var index = five_bikes()
  index.post(60, point(6, 0), ["bike"])
  link = page(index).link
  index.remove(20)
  index.post(20, point(8, 0), ["bike"])
  expect pages(index, link: link) == [[30, 40], [50, 60]]
  expect pages(index) == [[10, 30], [40, 50], [60, 20]]
}

test "an edit replaces all of an ad's words" {
  broken = PlainAd { id: 40, x: 4, y: 0, words: ["bike", "broken"] }
  var index = builder_of(bikes_at([1, 2, 3, 5]) + [broken]).build()
  index.edit(40, point(4, 0), ["bike"])
  index.edit(20, point(2, 0), ["bike", "broken"])
  index.edit(30, point(3, 0), ["sofa"])
  expect pages(index, Query { ..bikes(), without: ["broken"] }) == [[10, 40], [50]]
}

test "ads that move after the first page wait for a new search" {
  var index = five_bikes()
  link = page(index).link
  index.edit(10, point(6, 0), ["bike"])
  index.edit(50, point(0, 1), ["bike"])
  index.post(60, point(7, 0), ["bike"])
  expect pages(index, link: link) == [[30, 40]]
  expect pages(index) == [[50, 20], [30, 40], [10, 60]]
}

test "coming back hides an ad, and new words don't" {
  var index = five_bikes()
  link = page(index).link
  index.remove(20)
  index.post(20, point(8, 0), ["bike"])
  index.edit(30, point(3, 0), ["bike", "cheap"])
  index.edit(40, point(9, 0), ["bike"])
  index.edit(40, point(4, 0), ["bike"])
  expect pages(index, link: link) == [[30, 50]]
  expect pages(index) == [[10, 30], [40, 50], [20]]
}

test "a search that has begun outlasts a flood of posts and removals" {
  set_time_limit(120s)
  var index = five_bikes()
  index.post(60, point(6, 0), ["bike"])
  link = page(index).link
  index.edit(20, point(7, 0), ["bike"])
  for id in 1000..=100_999 { index.post(id, home, ["sofa"]) }
  expect pages(index, link: link) == [[30, 40], [50, 60]]
  for id in 1000..=100_999 { index.remove(id) }
  expect pages(index, link: link) == [[30, 40], [50, 60]] and pages(index, asking("sofa")) == [[]]
}

// With few ids, cells and words, drawn steps often meet the same ad, tie and match.
type Few = Int where 0 <= it < 4
type Id = Int where 0 <= it < 12
type Word = red | blue | used

data Drawn { id: Id, x: Few, y: Few, words: List<Word> }

type Step = post(Drawn) | change(Drawn) | reword(Drawn) | remove(Id) | turn_page(Searcher)

fn Drawn.plain(self) -> PlainAd {
  PlainAd { id: @id, x: @x, y: @y, words: @words.map(word => word.name) }
}

// The last four searchers give a second point.
type Searcher = Int where 0 <= it < 8

fn query_of(searcher: Searcher) -> Query {
  words: List<Str> = if searcher % 2 == 1 { ["red"] } else { [] }
  without: List<Str> = if searcher % 4 >= 2 { ["used"] } else { [] }
  or_near: Point? = if searcher >= 4 { point([3, 2, 0, 40][searcher - 4], 3) } else { none }
  Query { near: point(searcher % 4, 1), or_near, words, without }
}

// An index and the plain version, which eight searchers page through.
type Pair { index: Index, plain: PlainIndex, links: List<Text?> = List.filled(8, none) }

fn Pair.new(ads: [PlainAd], tuning: Tuning) -> Pair {
  var builder = Builder(), plain = PlainIndex {}
  for ad in ads {
    if plain.post(ad) { builder.add(ad.id, point(ad.x, ad.y), ad.words) }
  }

  Pair { index: builder.build_with(tuning), plain }
}

fn is_accepted<E>(change: fn() fails E) -> Bool {
  change() catch _ { return false }
  true
}

fn Pair.post(edit self, ad: PlainAd) {
  from ad

  expect is_accepted(() => @index.post(ad.id, point(ad.x, ad.y), ad.words)) == @plain.post(ad)
}

fn Pair.change(edit self, ad: PlainAd) {
  from ad

  expect is_accepted(() => @index.edit(ad.id, point(ad.x, ad.y), ad.words)) == @plain.change(ad)
}

fn Pair.reword(edit self, ad: PlainAd) {
  from ad

  if @plain.ads.get(ad.id) is some(was) { @change(PlainAd { ..ad, x: was.x, y: was.y }) }
}

fn Pair.remove(edit self, id: Int) {
  expect is_accepted(() => @index.remove(id)) == @plain.remove(id)
}

// After a last page, the searcher starts again.
fn Pair.turn_page(edit self, searcher: Searcher, limit: PageSize) {
  query = query_of(searcher)
  seen = page(@index, query, limit, @links[searcher])
  expect (
    List.filled_by(seen.ids.size, i => (seen.distances[i], seen.ids[i])),
    seen.link is not none,
  ) == @plain.turn_page(searcher, points_of(query), query.words, query.without, limit)
  @links[searcher] = seen.link
}

test "pages agree with the plain version, whatever comes between them" (
  built: List<Drawn>,
  steps: List<Step>,
) {
  tuning = each(Tuning {}, Tuning { leaf_size: 1, recent_limit: 2, ratio: 2 })
  var pair = Pair(built.map(ad => ad.plain()), tuning)
  for step in steps {
    match step {
      :post(ad) => pair.post(ad.plain())
      :change(ad) => pair.change(ad.plain())
      :reword(ad) => pair.reword(ad.plain())
      :remove(id) => pair.remove(id)
      :turn_page(searcher) => pair.turn_page(searcher, 1 + searcher % 2)
    }
  }

  for searcher in 0..8 {
    for _ in 0..13 { pair.turn_page(searcher, 2) }
  }
}

// Red is in few enough ads to have a sparse list. A fifth of the ads share a cell.
fn town_ad(edit rng: random.Rng, id_count: Size) -> PlainAd {
  (x, y) = if rng.chance(0.2) { (3, 3) } else { (rng.below(50), rng.below(50)) }
  var words = List<Str>()
  for (word, chance) in [("red", 0.05), ("used", 0.4), ("a word too long to pack", 0.1)] {
    if rng.chance(chance) { words.push(word) }
  }

  PlainAd { id: rng.below(id_count) - 99, x, y, words }
}

test "a busy town agrees with the plain version as it grows and shrinks" {
  set_time_limit(120s)
  var rng = random.new(each(0..6))
  id_count = 300 + rng.below(2500)
  tuning = Tuning { leaf_size: 8, recent_limit: 1 + rng.below(30), ratio: 2 + rng.below(3) }
  var pair = Pair(List.filled_by(rng.below(id_count), _ => town_ad(edit rng, id_count)), tuning)
  for posting in [0.9, 0.5, 0.02, 0.9] {
    for _ in 0..id_count {
      ad = town_ad(edit rng, id_count)
      if rng.chance(posting) { pair.post(ad) } else { pair.remove(ad.id) }
      if rng.chance(0.2) { pair.change(town_ad(edit rng, id_count)) }
      if rng.chance(0.2) { pair.reword(town_ad(edit rng, id_count)) }
      if rng.chance(0.2) { pair.turn_page(Searcher(rng.below(8)), 1 + rng.below(30)) }
    }
  }
}
