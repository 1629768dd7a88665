// Searches near home and work at once, as a user of the package would.
import ./nearads { Builder, Cursor, CursorFromElsewhere, Index, Page, Point, Query }

const edge = 0x7fff_ffff
const home = Point { x: 0, y: 0 }
const work = Point { x: 1000, y: 0 }

fn point(x: Int, y: Int) -> Point { Point { x: i32(x), y: i32(y) } }

// Ads 10 to 40 are near home, and 15 to 45 near work. 20 is broken.
fn eight_bikes() -> Index {
  var builder = Builder()
  for (id, x) in [(10, 1), (20, 3), (30, 5), (40, 7)] {
    builder.add(id, point(x, 0), if id == 20 { ["bike", "broken"] } else { ["bike"] })
  }

  for (id, y) in [(15, 2), (25, 3), (35, 6), (45, 8)] { builder.add(id, point(1000, y), ["bike"]) }
  builder.build()
}

fn bikes(near: Point, or_near: Point? = none) -> Query { Query { near, or_near, words: ["bike"] } }

// A page of three. Cursors travel as text.
fn page(index: Index, query: Query, link: Str? = none) -> Page {
  index.search(query, 3, after: link.map(text => Cursor.parse(text) else panic("no cursor")))
}

fn link_of(shown: Page) -> Text { (shown.next else panic("that was the last page")).text() }

fn ids(shown: Page) -> List<Int> { shown.hits.map(hit => hit.id) }

fn distances(shown: Page) -> List<Int> { shown.hits.map(hit => hit.squared_distance) }

test "hits go by their distance from the nearer point, whichever is given first" {
  (index, query) = (eight_bikes(), each(bikes(home, work), bikes(work, home)))
  first = page(index, query)
  second = page(index, query, link_of(first))
  third = page(index, query, link_of(second))
  expect ids(first) == [10, 15, 20] and distances(first) == [1, 4, 9]
  expect ids(second) == [25, 30, 35] and distances(second) == [9, 25, 36]
  expect ids(third) == [40, 45] and third.next is none
}

test "words and excluded words work as they do from one point" {
  sound = page(eight_bikes(), Query { ..bikes(home, work), without: ["broken"] })
  expect ids(sound) == [10, 15, 25] and sound.next is not none
  expect page(eight_bikes(), Query { ..bikes(home, work), words: ["sofa"] })
    == Page { hits: [], next: none }
}

test "a cursor is refused unless the query has its points, in their order" {
  index = eight_bikes()
  link = link_of(page(index, bikes(home, work)))
  expect link == "0_0_9_20_0_1000_0"
  for query in [bikes(home), bikes(home, point(1000, 1)), bikes(work, home), bikes(work)] {
    expect page(index, query, link) fails CursorFromElsewhere {}
  }

  expect page(index, bikes(home, work), "0_0_25_30") fails CursorFromElsewhere {}
}

test "one point has the answers and the links that it had" {
  first = page(eight_bikes(), bikes(home))
  expect ids(first) == [10, 20, 30] and link_of(first) == "0_0_25_30"
  second = page(eight_bikes(), bikes(home), "0_0_25_30")
  expect ids(second) == [40, 15, 25] and distances(second) == [49, 1_000_004, 1_000_009]
  expect link_of(second) == "0_0_1000009_25"
}

test "the same point twice finds what it does alone, but has its own cursors" {
  index = eight_bikes()
  (once, twice) = (page(index, bikes(home)), page(index, bikes(home, home)))
  expect twice.hits == once.hits
  expect ids(page(index, bikes(home, home), link_of(twice))) == [40, 15, 25]
  expect page(index, bikes(home), link_of(twice)) fails CursorFromElsewhere {}
  expect page(index, bikes(home, home), link_of(once)) fails CursorFromElsewhere {}
}

test "an ad that's posted after the first page waits for a new search" {
  var index = eight_bikes()
  link = link_of(page(index, bikes(home, work)))
  index.remove(25)
  index.post(5, point(1000, 4), ["bike"])
  second = page(index, bikes(home, work), link)
  expect ids(second) == [30, 35, 40] and second.next is not none
  again = index.search(bikes(home, work), 5)
  expect ids(again) == [10, 15, 20, 5, 30] and again.next is not none
}

test "the points can be at opposite corners of the grid" {
  var index = eight_bikes()
  index.post(99, point(edge, edge - 1), ["bike"])
  query = bikes(home, point(edge, edge))
  first = page(index, query)
  expect ids(first) == [10, 99, 20] and distances(first) == [1, 1, 9]
  expect ids(page(index, query, link_of(first))) == [30, 40, 15]
}
