// What a cursor leads to, when it's refused, and how it's written as a link.
import ./helpers {
  asking, bikes, bikes_at, builder_of, eight_bikes, five_bikes, home, page, pages, point,
  varied_bikes, work,
}
import ./model { PlainAd }

test "a cursor leads to the next page, and the last page has none" {
  expect pages(varied_bikes()) == [[3, 2], [4, 1]]
}

// Which queries a cursor works with

test "a cursor is refused once the searcher has moved" {
  link = page(varied_bikes(), Query { near: home }, 1).link
  moved = Query { near: each(point(1, 0), point(0, 1)) }
  expect page(varied_bikes(), moved, 1, link) fails CursorFromElsewhere {}
}

test "a refused cursor's failure says that the point differs" {
  expect page(five_bikes(), bikes(point(1, 0)), link: "0_0_4_20") fails CursorFromElsewhere {}
  expect "{CursorFromElsewhere {}}" == "the cursor comes from a search near a different point"
}

test "a cursor is refused unless the query has its points, in their order" {
  index = eight_bikes()
  link = page(index, bikes(home, work), 3).link
  expect link == "0_0_9_20_0_1000_0"
  for query in [bikes(home), bikes(home, point(1000, 1)), bikes(work, home), bikes(work)] {
    expect page(index, query, 3, link) fails CursorFromElsewhere {}
  }

  expect page(index, bikes(home, work), 3, "0_0_25_30") fails CursorFromElsewhere {}
}

test "the same point twice finds what it does alone, but has its own cursors" {
  index = eight_bikes()
  (once, twice) = (page(index, bikes(home), 3), page(index, bikes(home, home), 3))
  expect index.search(bikes(home, home), 3).hits == index.search(bikes(home), 3).hits
  expect page(index, bikes(home, home), 3, twice.link).ids == [40, 15, 25]
  expect page(index, bikes(home), 3, twice.link) fails CursorFromElsewhere {}
  expect page(index, bikes(home, home), 3, once.link) fails CursorFromElsewhere {}
}

// Sofas 15 and 25 are as far from home as bike 20, on which the first page of bikes ends.
fn bikes_and_sofas() -> Index {
  sofas =
    [(5, 1), (15, 2), (25, 2), (45, 4)].map(((id, y)) => PlainAd { id, x: 0, y, words: ["sofa"] })
  builder_of(bikes_at([1, 2, 3, 4, 5]) + sofas).build()
}

test "a cursor that's kept with other words hides their nearer matches" {
  index = bikes_and_sofas()
  expect page(index).ids == [10, 20] and page(index).link == "0_0_4_20"
  expect pages(index, asking("sofa"), link: "0_0_4_20") == [[25, 45]]
  expect pages(index, asking("sofa"), 5) == [[5, 15, 25, 45]]
}

test "new words bring an ad into a search that has begun, unless its cursor is past the ad" {
  var index = bikes_and_sofas()
  link = page(index).link
  for id in [15, 25] { index.edit(id, point(0, 2), ["bike"]) }
  expect pages(index, link: link) == [[25, 30], [40, 50]]
  expect page(index, limit: 5).ids == [10, 15, 20, 25, 30]
}

// A link's text

test "a cursor survives being written as text" (
  near: Point,
  or_near: Point?,
  at: Point,
  id: Int,
  began: Time,
) {
  last = Rank { squared_distance: near.squared_distance(at), id }
  cursor = Cursor { origin: Origin { near, or_near }, last, began }
  expect Cursor.parse(cursor.text()) == cursor
  expect cursor.text().percent_encode() == cursor.text()
}

test "in an unchanged index, a link has just the point, and the last distance and id" {
  first = page(eight_bikes(), bikes(home), 3)
  expect first.ids == [10, 20, 30] and first.link == "0_0_25_30"
  second = page(eight_bikes(), bikes(home), 3, "0_0_25_30")
  expect second.ids == [40, 15, 25] and second.distances == [49, 1_000_004, 1_000_009]
  expect second.link == "0_0_1000009_25"
}

test "a link from two points keeps its search's time, and ends with the second point" {
  var index = five_bikes()
  index.post(60, point(9, 0), ["bike"])
  query = bikes(home, point(10, 0))
  first = page(index, query)
  expect first.ids == [10, 60] and first.link == "0_0_1_60_1_10_0"
  index.edit(20, point(8, 0), ["bike"])
  second = page(index, query, link: first.link)
  expect second.ids == [30, 40] and second.link == "0_0_16_40_1_10_0"
  expect pages(index, query, link: second.link) == [[50]]
}

test "a link from one point has a fifth number only if its time isn't 0" {
  (link, began) = each(("1_2_25_-7", 0), ("1_2_25_-7_9", 9))
  last = Rank { squared_distance: 25, id: -7 }
  cursor = Cursor { origin: Origin { near: point(1, 2) }, last, began }
  expect Cursor.parse(link) == cursor and cursor.text() == link
}

test "a link with no time leaves out every ad that has been posted or moved" {
  var index = five_bikes()
  index.edit(10, point(6, 0), ["bike"])
  index.post(60, point(7, 0), ["bike"])
  expect pages(index, link: "0_0_4_20") == [[30, 40], [50]]
}

test "text that isn't a cursor is refused" {
  expect Cursor.parse("1_2_25_-7") is not none
  malformed =
    each("", "1_2_25", "1_2_25_7_", "1_2_x_7", "1_2_25_7_1_1", "1_2_25_9223372036854775808")
  out_of_range = each("-1_2_25_7", "1_2147483648_25_7", "1_2_-1_7", "1_2_25_7_-1")
  expect Cursor.parse(malformed) is none and Cursor.parse(out_of_range) is none
}

test "a second point in a link has to be whole, and on the grid" {
  expect Cursor.parse("1_2_25_7_0_3_4")?.origin.or_near == point(3, 4)
  expect Cursor.parse("1_2_25_7_0_" + each("3", "3_", "x_4", "3_4_5", "-3_4", "3_2147483648"))
    is none
}

// A cursor in another build

test "paging carries on in a rebuilt index" {
  query = Query { near: home }
  first = page(varied_bikes(), query, 3)
  expect first.ids == [5, 3, 2]

  // Ad 2, on which the page ended, has been sold. Ad 6 is new and belongs on the page that's past.
  var builder = Builder()
  for (id, x, y) in [(3, 1, 1), (4, 0, 6), (6, 2, 2), (7, 5, 0)] {
    builder.add(id, point(x, y), [])
  }

  expect page(builder.build(), query, 3, first.link).ids == [7, 4]
}

test "a cursor from a busier index skips no built ad, and repeats none that moves later" {
  var other = five_bikes(), index = five_bikes()
  for id in 100..109 { other.post(id, point(9, 9), ["sofa"]) }
  index.edit(50, point(5, 0), ["bike", "cheap"])
  expect pages(index, link: page(other).link) == [[30, 40], [50]]
  link = page(index, link: page(other).link).link
  index.edit(30, point(6, 0), ["bike"])
  expect pages(index, link: link) == [[50]]
}

test "a cursor from a separate build can show ads that were posted or moved here, even again" {
  var other = five_bikes(), index = five_bikes()
  for id in 100..102 { other.post(id, point(9, 9), ["sofa"]) }
  index.edit(10, point(6, 0), ["bike"])
  index.post(60, point(7, 0), ["bike"])
  index.post(70, point(8, 0), ["bike"])
  expect pages(other)[0] == [10, 20]
  expect pages(index, link: page(other).link) == [[30, 40], [50, 10], [60]]
}

test "a cursor from a separate build can leave out an ad that both have" {
  var index = builder_of(bikes_at([1, 2, 4])).build()
  index.post(30, point(3, 0), ["bike"])
  other = builder_of(bikes_at([1, 2, 3, 4])).build()
  expect pages(other)[0] == [10, 20] and page(other).link == "0_0_4_20"
  expect pages(other, link: "0_0_4_20") == [[30, 40]] and pages(index, link: "0_0_4_20") == [[40]]
}
