// A search index for classified ads, which returns the nearest ads that have some words and lack
// others. Add the ads to a Builder, build an Index from it, and search that.

pub module

import ./parts/ad_log { Ad, AdLog }
import ./parts/ad_table { AdTable }
import ./parts/curve { curve_order }
import ./parts/filter { Filter }
import ./parts/grid
import ./parts/lists { WordLists }
import ./parts/rank { Rank, before_all }
import ./parts/search
import ./parts/shortlist
import ./parts/squares { LeafSize, SquareTree }
import ./parts/word_log { WordLog }

// A column or a row of the grid, from 0 to 2^31 - 1.
pub type Coordinate = grid.Coordinate

// A cell of the grid, as in Point { x: 3, y: 4 }.
pub type Point = grid.Point

// An ad that a search found. Its fields are id, at and squared_distance.
pub type Hit = shortlist.Hit

// Ads are numbered in 32 bits.
const max_ads = (1 << 32) - 1

pub type AddError = duplicate_id(Int) | full

AddError is Shown {
  fn text(self) -> Text {
    match self {
      :duplicate_id(id) => "there's already an ad with the id {id}"
      :full => "an index can't hold more than {max_ads.with_commas()} ads"
    }
  }
}

// Collects ads, in any order.
pub type Builder { log: AdLog, words: WordLog }
  claim @words.ads.size == @log.ads.size

pub fn Builder.new() -> Builder { Builder { log: AdLog(), words: WordLog() } }

// Adds an ad. Words are compared byte for byte, and repeating one makes no difference.
pub fn Builder.add(edit self, id: Int, at: Point, words: [Str]) fails AddError {
  claim fails == ((old @log.ads).any(ad => ad.id == id) or old @log.ads.size >= max_ads)
  claim if fails { identical(self, old self) }
  claim if succeeds { @log.ads == old @log.ads + [Ad { id, at }] }

  if @log.has(id) { fail :duplicate_id(id) }
  if @log.ads.size >= max_ads { fail :full }
  @log.add(Ad { id, at })
  @words.add(words)
}

// The builder's memory is freed as the index grows. A caller that goes on using the builder gives
// this a copy of it.
pub fn Builder.build(take self) -> Index { @build_with(leaf_size: 64) }

// Tests pass a small leaf size, so that a few ads make a deep tree.
fn Builder.build_with(take self, leaf_size: LeafSize) -> Index {
  Builder { log, words } = take self
  (ads, order) = numbered(log)
  spec added = words.ads
  Index {
    tree: SquareTree(ads, leaf_size),
    lists: WordLists(words.finish(), order, proof_only(added)),
  }
}

// Returns the ads by number, and the position at which each was added.
fn numbered(take log: AdLog) -> (AdTable, List<u32>) {
  order = curve_order(log.ads)
  (AdTable(log.ads, order), order)
}

// A fixed set of ads, ready to search.
pub type Index { tree: SquareTree, lists: WordLists }

// The size of the compressed lists, without the words themselves.
pub fn Index.list_bytes(self) -> Size { @lists.byte_count() }

// An ad matches if it has all of words and none of without. Either may be empty.
pub data Query { near: Point, words: List<Str> = [], without: List<Str> = [] }

pub type PageSize = Int where it >= 1

// next is none exactly when there are no more matches.
pub data Page { hits: List<Hit>, next: Cursor? }

// Where a page ended. It holds a distance and an id, and no ad number, so it stays good when the
// index is rebuilt.
pub type Cursor { near: Point, last: Rank }

Cursor is Equal

// Whether a hit belongs on the cursor's page or an earlier one.
pub spec fn Cursor.has_passed(self, hit: Hit) -> Bool {
  (hit.squared_distance, hit.id) <= (@last.squared_distance, @last.id)
}

// The text is safe in a URL. It isn't secret or signed: it shows the point, and a forged cursor
// only starts the same search at another distance.
Cursor is Shown {
  fn text(self) -> Text { "{@near.x}_{@near.y}_{@last.squared_distance}_{@last.id}" }
}

// Reads a cursor's text, or returns none if it isn't one.
pub fn Cursor.parse(text: Str) -> Cursor? {
  claim never panics

  [x, y, distance, id] = text.split('_').list() else return none
  near = Point { x: try Coordinate.of(try x.to_int()), y: try Coordinate.of(try y.to_int()) }
  last = Rank { squared_distance: try distance.to_int(), id: try id.to_int() }
  if last.squared_distance < 0 { return none }
  Cursor { near, last }
}

// Distances from another point would put the ads in another order, and so repeat or skip some.
pub data CursorFromElsewhere {}

CursorFromElsewhere is Shown {
  fn text(self) -> Text { "the cursor comes from a search near a different point" }
}

// Returns the nearest matching ads, nearest first. Equally near ones are in order of id. For the
// next page, pass the same query again, with this page's cursor.
pub fn Index.search(self, query: Query, limit: PageSize, after: Cursor? = none) -> Page
    fails CursorFromElsewhere {
  claim fails == (after is some(cursor) and cursor.near != query.near)
  claim if succeeds {
    result.hits.size <= limit and shortlist.is_in_order(result.hits)
  }

  claim if succeeds {
    every hit in result.hits { hit.squared_distance == query.near.squared_distance(hit.at) }
  }

  // The page lies between the two cursors, so no later page can go back to it.
  claim if succeeds and after is some(cursor) {
    every hit in result.hits { not cursor.has_passed(hit) }
  }

  claim if succeeds and result.next is some(next) {
    next.near == query.near and every hit in result.hits { next.has_passed(hit) }
  }

  claim if succeeds and after is some(cursor) and result.next is some(next) {
    every hit: Hit {
      if cursor.has_passed(hit) { next.has_passed(hit) }
    }
  }

  if after is some(cursor) and cursor.near != query.near { fail CursorFromElsewhere {} }
  filter = Filter(@lists, query.words, query.without) else return Page { hits: [], next: none }

  // One hit more than the page holds shows whether there's another page.
  count = min(limit, max_ads) + 1
  var hits = search.nearest(@tree, filter, query.near, after?.last else before_all, count)
  if hits.size <= limit { return Page { hits, next: none } }
  hits.truncate(limit)
  last = Rank { squared_distance: hits[limit - 1].squared_distance, id: hits[limit - 1].id }
  Page { hits, next: Cursor { near: query.near, last } }
}
