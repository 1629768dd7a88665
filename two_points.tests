// Searches near home and work at once, as a user of the package would.
import ./helpers { Seen, bikes, edge, eight_bikes, home, page, point, work }
import ./nearads { Query }

test "hits go by their distance from the nearer point, whichever is given first" {
  (index, query) = (eight_bikes(), each(bikes(home, work), bikes(work, home)))
  first = page(index, query, 3)
  second = page(index, query, 3, first.link)
  third = page(index, query, 3, second.link)
  expect first.ids == [10, 15, 20] and first.distances == [1, 4, 9]
  expect second.ids == [25, 30, 35] and second.distances == [9, 25, 36]
  expect third.ids == [40, 45] and third.link is none
}

test "words and excluded words work as they do from one point" {
  sound = page(eight_bikes(), Query { ..bikes(home, work), without: ["broken"] }, 3)
  expect sound.ids == [10, 15, 25] and sound.link is not none
  expect page(eight_bikes(), Query { ..bikes(home, work), words: ["sofa"] }, 3)
    == Seen { ids: [], distances: [], link: none }
}

test "an ad that's posted after the first page waits for a new search" {
  var index = eight_bikes()
  link = page(index, bikes(home, work), 3).link
  index.remove(25)
  index.post(5, point(1000, 4), ["bike"])
  second = page(index, bikes(home, work), 3, link)
  expect second.ids == [30, 35, 40] and second.link is not none
  again = page(index, bikes(home, work), 5)
  expect again.ids == [10, 15, 20, 5, 30] and again.link is not none
}

test "the points can be at opposite corners of the grid" {
  var index = eight_bikes()
  index.post(99, point(edge, edge - 1), ["bike"])
  query = bikes(home, point(edge, edge))
  first = page(index, query, 3)
  expect first.ids == [10, 99, 20] and first.distances == [1, 1, 9]
  expect page(index, query, 3, first.link).ids == [30, 40, 15]
}
