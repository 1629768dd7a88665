// Sells a bicycle and moves another while other cores search.
import cores
import nearads {
  AddError, Builder, Cursor, CursorFromElsewhere, Index, Page, PageSize, Point, Query, UnknownId,
}

// Searches run side by side. A change has the index to itself, so no search sees half of one.
pub locked port Ads = Board { search, post, change, remove, swap }

pub data Board { index: Index }

pub fn Board.search(self, query: Query, limit: PageSize, after: Cursor?) -> Page
    fails CursorFromElsewhere {
  @index.search(query, limit, after)
}

pub fn Board.post(edit self, id: Int, at: Point, words: [Str]) fails AddError {
  @index.post(id, at, words)
}

pub fn Board.change(edit self, id: Int, at: Point, words: [Str]) fails UnknownId {
  @index.edit(id, at, words)
}

pub fn Board.remove(edit self, id: Int) fails UnknownId { @index.remove(id) }

pub fn Board.swap(edit self, take other: Index) -> Index { replace(edit @index, other) }

pub data Ad { id: Int, at: Point, words: List<Text> }
pub type Change = post(Ad) | replace(Ad) | remove(Int)
pub type Refusal = unknown_id | taken_id | full

fn Change.apply(self, edit index: Index) fails Refusal {
  claim if fails { index.is_unchanged_from(old index) }

  match self {
    :post(ad) => index.post(ad.id, ad.at, ad.words.map(word => word[..])) catch e {
      fail if e is :full { Refusal.full } else { Refusal.taken_id }
    }
    :replace(ad) => index.edit(ad.id, ad.at, ad.words.map(word => word[..])) catch _ {
      fail Refusal.unknown_id
    }
    :remove(id) => index.remove(id) catch _ { fail Refusal.unknown_id }
  }
}

// Makes a change without holding searches up, for twice the memory and work. The spare starts as a
// copy of the board's index, and every change has to go through here, from one task.
pub fn change_both(edit spare: Index, change: Change) fails Refusal {
  // A refusal leaves both copies as they were.
  claim if fails { spare.is_unchanged_from(old spare) and Ads.swap never called }

  change.apply(edit spare)
  spare = Ads.swap(spare)
  change.apply(edit spare) catch _ { panic("the two copies had the same ads") }
}

fn bicycles() -> Index {
  var builder = Builder()
  for x in 1..=5 { builder.add(10 * x, Point { x: i32(x), y: 0 }, ["bicycle"]) }
  builder.build()
}

fn trade() {
  Ads.remove(20)
  Ads.change(10, Point { x: 6, y: 0 }, ["bicycle", "cheap"])
  Ads.post(60, Point { x: 7, y: 0 }, ["bicycle"])
}

// Returns the ids on all the pages of one search.
fn browse() -> List<Int> {
  query = Query { near: Point { x: 0, y: 0 }, words: ["bicycle"] }
  var ids = List<Int>(), cursor: Cursor? = none
  loop {
    page = Ads.search(query, 2, cursor)
    for hit in page.hits { ids.push(hit.id) }
    cursor = page.next else return ids
  }
}

fn main() {
  with Ads = Board { index: bicycles() } {
    cores.each(3, core => if core == 0 { trade() } else { Console.print("saw {browse()}") })
    Console.print("now {browse()}")
  }
}
