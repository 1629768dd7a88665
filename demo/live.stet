// Sells a bicycle and moves another while other cores search.
import cores
import nearads { Builder, Cursor, Index, Point, Query }

// Searches run side by side. A change has the index to itself, so no search sees half of one.
locked port Ads = Index { search, post, edit, remove }

fn bicycles() -> Index {
  var builder = Builder()
  for x in 1..=5 { builder.add(10 * x, Point { x: i32(x), y: 0 }, ["bicycle"]) }
  builder.build()
}

fn trade() {
  Ads.remove(20)
  Ads.edit(10, Point { x: 6, y: 0 }, ["bicycle", "cheap"])
  Ads.post(60, Point { x: 7, y: 0 }, ["bicycle"])
}

// Returns the ids on all the pages of one search.
fn browse() -> List<Int> {
  query = Query { near: Point { x: 0, y: 0 }, words: ["bicycle"] }
  var ids = List<Int>(), cursor: Cursor? = none
  loop {
    page = Ads.search(query, 2, cursor)
    for hit in page.hits { ids.push(hit.id) }
    cursor = page.next else return ids
  }
}

fn main() {
  with Ads = bicycles() {
    cores.each(3, core => if core == 0 { trade() } else { Console.print("saw {browse()}") })
    Console.print("now {browse()}")
  }
}
