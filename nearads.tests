// Small examples of building an index and searching it.
import ./helpers { edge, five_bikes, home, page, point, varied_bikes }

test "the nearest ads with all the words come first" {
  query = Query { near: home, words: ["used", "blue", "bike"] }
  expect varied_bikes().search(query, 2).hits == [
    Hit { id: 2, at: point(3, 4), squared_distance: 25 },
    Hit { id: 4, at: point(0, 6), squared_distance: 36 },
  ]

  expect page(varied_bikes(), Query { ..query, without: ["broken"] }, 99).ids == [4, 1]
}

test "a query may have no words, or repeated, clashing or unknown ones" {
  (index, near) = (varied_bikes(), home)
  expect page(index, Query { near }, 99).ids == [5, 3, 2, 4, 1]
  expect page(index, Query { near, without: ["blue", "unheard"] }, 99).ids == [5, 3]
  expect page(index, Query { near, words: ["red", "red"] }, 99).ids == [3]
  expect page(index, Query { near, words: ["red"], without: ["red"] }, 99).ids == []
  expect page(index, Query { near, words: ["red", "unheard"] }, 99).ids == []
  expect page(index, Query { near, words: ["Red"] }, 99).ids == []
  expect page(Builder().build(), Query { near }, 99).ids == []
}

test "a page size is at least 1" {
  expect PageSize.of(0) is none and PageSize.of(-1) is none
  first = page(five_bikes(), limit: try PageSize.of(1))
  expect first.ids == [10] and first.link == "0_0_1_10"
}

test "an id can't be used twice" {
  var builder = Builder()
  builder.add(7, home, ["sofa"])
  expect builder.add(7, point(1, 1), ["lamp"]) fails :duplicate_id(7)
  expect page(builder.build(), Query { near: home, words: ["lamp"] }, 99).ids == []
}

fn size_of_index(builder: Builder) -> Size {
  page(builder.build(), Query { near: home, words: ["sofa"] }, 99).ids.size
}

test "a builder can be built, added to and built again" {
  var builder = Builder()
  builder.add(1, home, ["sofa"])
  first = builder.build()
  builder.add(2, home, ["sofa"])
  expect size_of_index(builder) == 2 and size_of_index(builder) == 2
  expect page(first, Query { near: home, words: ["sofa"] }, 99).ids == [1]
}

test "distances that a float couldn't tell apart are in order" {
  var builder = Builder()
  builder.add(1, point(edge, 1), [])
  builder.add(2, point(edge, 0), [])
  builder.add(3, point(edge, edge), [])
  expect page(builder.build(), Query { near: home }, 99).ids == [2, 1, 3]
}
