// Posts, edits and removes ads, as a user of the package would.
import ./helpers { asking, bikes, bikes_at, builder_of, five_bikes, home, page, pages, point }
import ./model { PlainAd }
import ./nearads { AddError, Builder, Query, UnknownId }

test "the next search sees a post and a removal" {
  var index = five_bikes()
  expect pages(index) == [[10, 20], [30, 40], [50]]
  index.post(15, point(0, 2), ["bike", "tandem"])
  index.remove(10)
  expect pages(index) == [[15, 20], [30, 40], [50]] and page(index).distances == [4, 4]
  expect pages(index, asking("tandem")) == [[15]]
}

test "a refusal says why and changes nothing, and a removed id is free" {
  var index = five_bikes()
  expect index.post(20, home, ["bike"]) fails :duplicate_id(20)
  expect index.edit(99, home, ["bike"]) fails UnknownId { id: 99 }
  expect index.remove(99) fails UnknownId { id: 99 }
  expect pages(index) == [[10, 20], [30, 40], [50]] and page(index).link == "0_0_4_20"
  index.remove(10)
  expect index.remove(10) fails UnknownId { id: 10 }
  index.post(10, point(9, 0), ["sofa"])
  expect index.post(10, point(9, 0), ["sofa"]) fails :duplicate_id(10)
  expect pages(index) == [[20, 30], [40, 50]]
  expect pages(index, asking("sofa")) == [[10]] and page(index, asking("sofa")).distances == [81]
  expect "{UnknownId { id: 99 }}" == "there's no ad with the id 99"
}

test "a refused post's failure names the id" {
  var index = five_bikes()
  expect index.post(30, home, ["bike"]) fails :duplicate_id(30)
  expect "{AddError.duplicate_id(30)}" == "there's already an ad with the id 30"
}

test "removals can leave a page empty, and then the whole index" {
  var index = five_bikes()
  link = page(index).link
  for id in [30, 40, 50] { index.remove(id) }
  expect pages(index, link: link) == [[]]
  for id in [10, 20] { index.remove(id) }
  index.post(1, home, ["bike"])
  expect pages(index) == [[1]] and page(index).distances == [0]
}

test "an index that was built empty takes ads" {
  var index = Builder().build()
  expect index.remove(1) fails UnknownId { id: 1 }
  for id in [3, 1, 2] { index.post(id, point(7, 7), ["bike"]) }
  expect pages(index) == [[1, 2], [3]]
}

test "an ad that's posted after the first page waits for a new search" {
  var index = five_bikes()
  index.post(60, point(6, 0), ["bike"])
  link = page(index).link
  index.remove(20)
  index.post(20, point(8, 0), ["bike"])
  expect pages(index, link: link) == [[30, 40], [50, 60]]
  expect pages(index) == [[10, 30], [40, 50], [60, 20]]
}

test "an edit replaces all of an ad's words" {
  broken = PlainAd { id: 40, x: 4, y: 0, words: ["bike", "broken"] }
  var index = builder_of(bikes_at([1, 2, 3, 5]) + [broken]).build()
  index.edit(40, point(4, 0), ["bike"])
  index.edit(20, point(2, 0), ["bike", "broken"])
  index.edit(30, point(3, 0), ["sofa"])
  expect pages(index, Query { ..bikes(), without: ["broken"] }) == [[10, 40], [50]]
}

test "ads that move after the first page wait for a new search" {
  var index = five_bikes()
  link = page(index).link
  index.edit(10, point(6, 0), ["bike"])
  index.edit(50, point(0, 1), ["bike"])
  index.post(60, point(7, 0), ["bike"])
  expect pages(index, link: link) == [[30, 40]]
  expect pages(index) == [[50, 20], [30, 40], [10, 60]]
}

test "coming back hides an ad, and new words don't" {
  var index = five_bikes()
  link = page(index).link
  index.remove(20)
  index.post(20, point(8, 0), ["bike"])
  index.edit(30, point(3, 0), ["bike", "cheap"])
  index.edit(40, point(9, 0), ["bike"])
  index.edit(40, point(4, 0), ["bike"])
  expect pages(index, link: link) == [[30, 50]]
  expect pages(index) == [[10, 30], [40, 50], [20]]
}

test "a search that has begun outlasts a flood of posts and removals" {
  set_time_limit(120s)
  var index = five_bikes()
  index.post(60, point(6, 0), ["bike"])
  link = page(index).link
  index.edit(20, point(7, 0), ["bike"])
  for id in 1000..=100_999 { index.post(id, home, ["sofa"]) }
  expect pages(index, link: link) == [[30, 40], [50, 60]]
  for id in 1000..=100_999 { index.remove(id) }
  expect pages(index, link: link) == [[30, 40], [50, 60]] and pages(index, asking("sofa")) == [[]]
}
