// What the package's tests share: a few sample indexes, and one way to turn their pages.
import ./model { PlainAd }
import ./nearads { Builder, Cursor, Index, PageSize, Point, Query }

// The grid's last column, and its last row.
pub const edge = 0x7fff_ffff

pub const home = Point { x: 0, y: 0 }
pub const work = Point { x: 1000, y: 0 }

pub fn point(x: Int, y: Int) -> Point { Point { x: i32(x), y: i32(y) } }

pub fn builder_of(ads: [PlainAd]) -> Builder {
  var builder = Builder()
  for ad in ads { builder.add(ad.id, point(ad.x, ad.y), ad.words) }
  builder
}

// Each is on the first row, and its id is ten times its x.
pub fn bikes_at(xs: [Int]) -> List<PlainAd> {
  xs.map(x => PlainAd { id: 10 * x, x, y: 0, words: ["bike"] })
}

// Ads 10 to 50 are in a row, from home.
pub fn five_bikes() -> Index { builder_of(bikes_at([1, 2, 3, 4, 5])).build() }

// Ads 10 to 40 are near home, and 15 to 45 near work. 20 is broken.
pub fn eight_bikes() -> Index {
  var builder = Builder()
  for (id, x) in [(10, 1), (20, 3), (30, 5), (40, 7)] {
    builder.add(id, point(x, 0), if id == 20 { ["bike", "broken"] } else { ["bike"] })
  }

  for (id, y) in [(15, 2), (25, 3), (35, 6), (45, 8)] { builder.add(id, point(1000, y), ["bike"]) }
  builder.build()
}

// No two have the same words. From home, they're in the order 5, 3, 2, 4, 1.
pub fn varied_bikes() -> Index {
  var builder = Builder()
  builder.add(1, point(10, 10), ["used", "blue", "bike"])
  builder.add(2, point(3, 4), ["used", "blue", "bike", "broken"])
  builder.add(3, point(1, 1), ["used", "red", "bike"])
  builder.add(4, point(0, 6), ["bike", "blue", "used", "blue"])
  builder.add(5, home, [])
  builder.build()
}

pub fn bikes(near: Point = home, or_near: Point? = none) -> Query {
  Query { near, or_near, words: ["bike"] }
}

pub fn asking(word: Str) -> Query { Query { near: home, words: [word] } }

// A page as a visitor sees it, with its cursor as a link.
pub data Seen { ids: List<Int>, distances: List<Int>, link: Text? }

pub fn page(index: Index, query: Query = bikes(), limit: PageSize = 2, link: Str? = none) -> Seen {
  after = link.map(text => Cursor.parse(text) else panic("that isn't a link"))
  found = index.search(query, limit, after)
  Seen {
    ids: found.hits.map(hit => hit.id),
    distances: found.hits.map(hit => hit.squared_distance),
    link: found.next.map(next => next.text()),
  }
}

// The ids on each page, to the end.
pub fn pages(
  index: Index,
  query: Query = bikes(),
  limit: PageSize = 2,
  link: Str? = none,
) -> List<List<Int>> {
  var seen = page(index, query, limit, link), all: List<List<Int>> = [seen.ids]
  while seen.link is some(next) {
    seen = page(index, query, limit, next)
    all.push(seen.ids)
  }

  all
}

// A query's points, as the plain version takes them.
pub fn points_of(query: Query) -> List<(Int, Int)> {
  [query.near, query.or_near else query.near].map(at => (Int(at.x), Int(at.y)))
}
