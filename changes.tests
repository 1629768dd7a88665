// Posts, edits and removes ads, as a user of the package would.
import ./nearads { Builder, Cursor, Index, Point, Query, UnknownId }

fn point(x: Int, y: Int) -> Point { Point { x: i32(x), y: i32(y) } }

// Ads 10 to 50 are in a row, and 40 is broken.
fn five_bikes() -> Index {
  var builder = Builder()
  for x in 1..=5 {
    builder.add(10 * x, point(x, 0), if x == 4 { ["bike", "broken"] } else { ["bike"] })
  }

  builder.build()
}

fn asking(word: Str) -> Query { Query { near: point(0, 0), words: [word] } }

// The ids on each page of two, to the end. Cursors travel as text.
fn pages(index: Index, query: Query = asking("bike"), link: Str? = none) -> List<List<Int>> {
  page = index.search(query, 2, after: link.map(text => Cursor.parse(text) else panic("no cursor")))
  ids = page.hits.map(hit => hit.id)
  next = page.next else return [ids]
  [ids] + pages(index, query, next.text())
}

fn rest(index: Index, link: Str) -> List<List<Int>> { pages(index, link: link) }

fn first_link(index: Index) -> Text {
  (index.search(asking("bike"), 2).next else panic("there's only one page")).text()
}

fn distances(index: Index, word: Str) -> List<Int> {
  index.search(asking(word), 2).hits.map(hit => hit.squared_distance)
}

test "the next search sees a post and a removal" {
  var index = five_bikes()
  expect pages(index) == [[10, 20], [30, 40], [50]]
  index.post(15, point(0, 2), ["bike", "tandem"])
  index.remove(10)
  expect pages(index) == [[15, 20], [30, 40], [50]] and distances(index, "bike") == [4, 4]
  expect pages(index, asking("tandem")) == [[15]]
}

test "a refusal says why and changes nothing, and a removed id is free" {
  var index = five_bikes()
  expect index.post(20, point(0, 0), ["bike"]) fails :duplicate_id(20)
  expect index.remove(99) fails UnknownId { id: 99 }
  expect pages(index) == [[10, 20], [30, 40], [50]] and first_link(index) == "0_0_4_20"
  index.remove(10)
  expect index.remove(10) fails UnknownId { id: 10 }
  index.post(10, point(9, 0), ["sofa"])
  expect index.post(10, point(9, 0), ["sofa"]) fails :duplicate_id(10)
  expect pages(index) == [[20, 30], [40, 50]]
  expect pages(index, asking("sofa")) == [[10]] and distances(index, "sofa") == [81]
  expect "{UnknownId { id: 99 }}" == "there's no ad with the id 99"
}

test "removals can leave a page empty, and then the whole index" {
  var index = five_bikes()
  link = first_link(index)
  for id in [30, 40, 50] { index.remove(id) }
  expect rest(index, link) == [[]]
  for id in [10, 20] { index.remove(id) }
  index.post(1, point(0, 0), ["bike"])
  expect pages(index) == [[1]] and distances(index, "bike") == [0]
}

test "an index that was built empty takes ads" {
  var index = Builder().build()
  expect index.remove(1) fails UnknownId { id: 1 }
  for id in [3, 1, 2] { index.post(id, point(7, 7), ["bike"]) }
  expect pages(index) == [[1, 2], [3]]
}

test "an ad that's posted after the first page waits for a new search" {
  var index = five_bikes()
  index.post(60, point(6, 0), ["bike"])
  link = first_link(index)
  index.remove(20)
  index.post(20, point(8, 0), ["bike"])
  expect rest(index, link) == [[30, 40], [50, 60]]
  expect pages(index) == [[10, 30], [40, 50], [60, 20]]
}
