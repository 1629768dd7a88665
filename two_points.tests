// Searches near home and work at once, as a user of the package would.
import ./helpers { Seen, bikes, edge, eight_bikes, home, page, point, work }
import ./nearads { CursorFromElsewhere, Query }

test "hits go by their distance from the nearer point, whichever is given first" {
  (index, query) = (eight_bikes(), each(bikes(home, work), bikes(work, home)))
  first = page(index, query, 3)
  second = page(index, query, 3, first.link)
  third = page(index, query, 3, second.link)
  expect first.ids == [10, 15, 20] and first.distances == [1, 4, 9]
  expect second.ids == [25, 30, 35] and second.distances == [9, 25, 36]
  expect third.ids == [40, 45] and third.link is none
}

test "words and excluded words work as they do from one point" {
  sound = page(eight_bikes(), Query { ..bikes(home, work), without: ["broken"] }, 3)
  expect sound.ids == [10, 15, 25] and sound.link is not none
  expect page(eight_bikes(), Query { ..bikes(home, work), words: ["sofa"] }, 3)
    == Seen { ids: [], distances: [], link: none }
}

test "a cursor is refused unless the query has its points, in their order" {
  index = eight_bikes()
  link = page(index, bikes(home, work), 3).link
  expect link == "0_0_9_20_0_1000_0"
  for query in [bikes(home), bikes(home, point(1000, 1)), bikes(work, home), bikes(work)] {
    expect page(index, query, 3, link) fails CursorFromElsewhere {}
  }

  expect page(index, bikes(home, work), 3, "0_0_25_30") fails CursorFromElsewhere {}
}

test "one point has the answers and the links that it had" {
  first = page(eight_bikes(), bikes(home), 3)
  expect first.ids == [10, 20, 30] and first.link == "0_0_25_30"
  second = page(eight_bikes(), bikes(home), 3, "0_0_25_30")
  expect second.ids == [40, 15, 25] and second.distances == [49, 1_000_004, 1_000_009]
  expect second.link == "0_0_1000009_25"
}

test "the same point twice finds what it does alone, but has its own cursors" {
  index = eight_bikes()
  (once, twice) = (page(index, bikes(home), 3), page(index, bikes(home, home), 3))
  expect index.search(bikes(home, home), 3).hits == index.search(bikes(home), 3).hits
  expect page(index, bikes(home, home), 3, twice.link).ids == [40, 15, 25]
  expect page(index, bikes(home), 3, twice.link) fails CursorFromElsewhere {}
  expect page(index, bikes(home, home), 3, once.link) fails CursorFromElsewhere {}
}

test "an ad that's posted after the first page waits for a new search" {
  var index = eight_bikes()
  link = page(index, bikes(home, work), 3).link
  index.remove(25)
  index.post(5, point(1000, 4), ["bike"])
  second = page(index, bikes(home, work), 3, link)
  expect second.ids == [30, 35, 40] and second.link is not none
  again = page(index, bikes(home, work), 5)
  expect again.ids == [10, 15, 20, 5, 30] and again.link is not none
}

test "the points can be at opposite corners of the grid" {
  var index = eight_bikes()
  index.post(99, point(edge, edge - 1), ["bike"])
  query = bikes(home, point(edge, edge))
  first = page(index, query, 3)
  expect first.ids == [10, 99, 20] and first.distances == [1, 1, 9]
  expect page(index, query, 3, first.link).ids == [30, 40, 15]
}
