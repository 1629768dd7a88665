// Searches 300 million ads, which takes about 10 GB. The argument is another number of ads. The
// gate doesn't run this, so build and run it after a change to how ads are numbered or stored.
import nearads { Builder, Cursor, Index, Point, Query }
import ../bench/common/arguments { Arguments }

// The ads fill the grid's rows in order of id, and each has the words whose steps divide its id.
const row_size = 20_000
const steps = [3, 101, 1009, 10_000_019]
const names: List<Text> = steps.map(step => "{step}")

fn point_of(id: Int) -> Point { Point { x: i32(id % row_size), y: i32(id / row_size) } }

// The squared distance and id of the first few multiples of one number that another doesn't divide.
fn plain_search(
  ad_count: Size,
  near: Point,
  step: Int,
  excluded: Int,
  count: Size,
) -> List<(Int, Int)> {
  var found = List<(Int, Int)>()
  for id in 0..ad_count by step {
    if id % excluded == 0 { continue }
    (across, up) = (id % row_size - near.x, id / row_size - near.y)
    found.push((across * across + up * up, id))
  }

  found.sort()
  copy found.first_items(count)
}

fn first_pages(index: Index, query: Query, page_count: Size, limit: Size) -> List<(Int, Int)> {
  var found = List<(Int, Int)>(), cursor: Cursor? = none
  for _ in 0..page_count {
    page = index.search(query, limit, after: cursor)
    for hit in page.hits { found.push((hit.squared_distance, hit.id)) }
    cursor = page.next else break
  }

  found
}

fn main() {
  ad_count = Arguments(["ads"]).count("ads", default: 300_000_000)
  var builder = Builder(), words = List<Str>()
  for id in 0..ad_count {
    words.clear()
    for i, step in steps {
      if id % step == 0 { words.push(names[i]) }
    }

    builder.add(id, point_of(id), words)
  }

  index = builder.build()
  for near in [point_of(0), point_of(ad_count / 2), point_of(ad_count - 1)] {
    for (first, second, excluded) in [(0, 1, 2), (1, 2, 0), (2, 2, 1), (0, 3, 1)] {
      query = Query { near, words: [names[first], names[second]], without: [names[excluded]] }
      step = if first == second { steps[first] } else { steps[first] * steps[second] }
      if first_pages(index, query, 50, 20)
          != plain_search(ad_count, near, step, steps[excluded], 1000) {
        panic("{query.words} near {near} differs from the plain scan")
      }
    }
  }
}
