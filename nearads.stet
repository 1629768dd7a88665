// A search index for classified ads, which returns the nearest ads that have some words and lack
// others. Add the ads to a Builder, build an Index from it, and then search and change that.

pub module

part cursors

import ./parts/catalog { Catalog, Entry, Placement, Request, Time }
import ./parts/grid
import ./parts/origin { Origin }
import ./parts/rank { Rank, before_all }
import ./parts/segment { Intake }
import ./parts/shortlist
import ./parts/store { Store, Tuning }

// A column or a row of the grid, from 0 to 2^31 - 1.
pub type Coordinate = grid.Coordinate

// A cell of the grid, as in Point { x: 3, y: 4 }.
pub type Point = grid.Point

// An ad that a search found. Its fields are id, at and squared_distance.
pub type Hit = shortlist.Hit

// An ad as it was last given. Only claims use this.
pub data Listing { id: Int, at: Point, words: List<Text> }

spec fn listings(ads: Catalog) -> List<Listing> {
  claim result.size == ads.size() and result.all_distinct(ad => ad.id)
  claim every ad in result {
    ads.get(ad.id) is some(entry) and entry.placement.at == ad.at and entry.words == ad.words
  }

  claim every id, entry in ads {
    result.has(Listing { id, at: entry.placement.at, words: entry.words })
  }

  claim every ad: Listing {
    result.has(ad)
      == (ads.get(ad.id) is some(entry) and entry.placement.at == ad.at and entry.words == ad.words)
  }

  ads.entry_list()
    .map(ad => Listing { id: ad.key, at: ad.value.placement.at, words: ad.value.words })
}

// Ads are numbered in 32 bits.
const max_ads = (1 << 32) - 1

pub type AddError = duplicate_id(Int) | full

AddError is Shown {
  fn text(self) -> Text {
    match self {
      :duplicate_id(id) => "there's already an ad with the id {id}"
      :full => "an index can't hold more than {max_ads.with_commas()} ads"
    }
  }
}

// Collects ads, in any order.
pub type Builder { intake: Intake }
  claim every _, entry in @intake.ads { entry.placement.time == 0 }
  claim @intake.ads.size() <= max_ads

// The ads so far, in the order that they were added.
pub spec fn Builder.ads(self) -> List<Listing> { listings(@intake.ads) }

pub fn Builder.new() -> Builder {
  claim result.ads() == []

  Builder { intake: Intake() }
}

// Adds an ad. Words are compared byte for byte, and repeating one makes no difference.
pub fn Builder.add(edit self, id: Int, at: Point, words: [Str]) fails AddError {
  claim fails == ((old @ads()).any(ad => ad.id == id) or old @ads().size >= max_ads)
  claim if fails { identical(self, old self) }
  claim if succeeds { @ads() == old @ads() + [Listing { id, at, words }] }

  if @intake.has(id) { fail :duplicate_id(id) }
  if @intake.size() >= max_ads { fail :full }
  placement = Placement { at, time: 0 }
  @intake.add(id, placement, words, proof_only(Entry { placement, words }))
}

// The builder's memory is freed as the index grows. A caller that goes on using the builder gives
// this a copy of it.
pub fn Builder.build(take self) -> Index {
  claim are_the_same(result.ads(), @ads()) and result.now() == 0

  @build_with(Tuning {})
}

pub spec fn are_the_same(ads: [Listing], others: [Listing]) -> Bool {
  ads.size == others.size
    and (every ad in ads { others.has(ad) })
    and every ad in others { ads.has(ad) }
}

internal fn Builder.build_with(take self, tuning: Tuning) -> Index {
  claim are_the_same(result.ads(), @ads()) and result.now() == 0

  Index { store: Store(take @intake, tuning) }
}

// Ads that are ready to search. They can be changed one at a time.
pub type Index { store: Store }
  claim @store.size <= max_ads

pub spec fn Index.ads(self) -> List<Listing> {
  claim result.all_distinct(ad => ad.id)

  listings(@store.ads)
}

// How many posts and moves there have been.
pub spec fn Index.now(self) -> Int { @store.now }

// What that count became when an ad was last posted or moved. It's 0 for an ad that's been in place
// since the build.
pub spec fn Index.placed(self, id: Int) -> Int {
  claim 0 <= result <= @now()

  @store.ads.get(id)?.placement.time else 0
}

// The size of the compressed lists, without the words themselves.
pub fn Index.list_bytes(self) -> Size { @store.list_bytes() }

// Adds an ad, which only searches that begin from now on will show.
pub fn Index.post(edit self, id: Int, at: Point, words: [Str]) fails AddError {
  claim fails == ((old @ads()).any(ad => ad.id == id) or old @ads().size >= max_ads)
  claim if fails { @is_unchanged_from(old self) }
  claim if succeeds {
    @ads().has(Listing { id, at, words }) and @placed(id) > old @now()
  }

  claim @has_others_of(old self, id)

  if @store.has(id) { fail :duplicate_id(id) }
  if @store.size >= max_ads { fail :full }
  @store.post(id, at, words)
}

pub data UnknownId { id: Int }

UnknownId is Shown {
  fn text(self) -> Text { "there's no ad with the id {@id}" }
}

// Replaces an ad's point and all its words. If the point differs, the ad has moved, and only
// searches that begin from now on will show it.
pub fn Index.edit(edit self, id: Int, at: Point, words: [Str]) fails UnknownId {
  claim fails == not (old @ads()).any(ad => ad.id == id)
  claim if fails { @is_unchanged_from(old self) }
  claim if succeeds { @ads().has(Listing { id, at, words }) }
  claim every ad in old @ads() {
    if ad.id == id {
      if ad.at == at { @placed(id) == (old self).placed(id) } else { @placed(id) > old @now() }
    }
  }

  claim @has_others_of(old self, id)

  if not @store.edit(id, at, words) { fail UnknownId { id } }
  prove every other: Int {
    other == id or @store.ads.get(other) == (old @store.ads).get(other)
  }
}

// Removes an ad, and frees its id.
pub fn Index.remove(edit self, id: Int) fails UnknownId {
  claim fails == not (old @ads()).any(ad => ad.id == id)
  claim if fails { @is_unchanged_from(old self) }
  claim not @ads().any(ad => ad.id == id) and @has_others_of(old self, id)

  if not @store.remove(id) { fail UnknownId { id } }
}

// Whether every search gets the same answer from both. Only their lookup tables can differ.
pub spec fn Index.is_unchanged_from(self, earlier: Index) -> Bool {
  @ads() == earlier.ads()
    and @now() == earlier.now()
    and every id: Int { @placed(id) == earlier.placed(id) }
}

// Whether time hasn't gone back, and all the ads but one are as they were.
pub spec fn Index.has_others_of(self, earlier: Index, id: Int) -> Bool {
  @now() >= earlier.now()
    and (every ad: Listing { ad.id == id or @ads().has(ad) == earlier.ads().has(ad) })
    and every other: Int { other == id or @placed(other) == earlier.placed(other) }
}

// An ad matches if it has all of words and none of without. Either may be empty. Its distance is
// from near, or from or_near if that's given and is nearer.
pub data Query {
  near: Point,
  or_near: Point? = none,
  words: List<Str> = [],
  without: List<Str> = [],
}

pub spec fn Query.matches(self, ad: Listing) -> Bool {
  (every word in @words { ad.words.has(word) })
    and every word in @without { not ad.words.has(word) }
}

// What a search shows of an ad.
pub spec fn Query.hit_for(self, ad: Listing) -> Hit {
  (first, second) = (@near.squared_distance(ad.at), (@or_near else @near).squared_distance(ad.at))
  Hit { id: ad.id, at: ad.at, squared_distance: min(first, second) }
}

// This does its own arithmetic, so that it shares no slip with the code.
pub spec fn Query.is_from_nearer_point(self, hit: Hit) -> Bool {
  first = exact_distance(@near, hit.at)
  other = @or_near else return hit.squared_distance == first
  second = exact_distance(other, hit.at)
  hit.squared_distance == if first <= second { first } else { second }
}

spec fn exact_distance(a: Point, b: Point) -> Int {
  (a.x - b.x) * (a.x - b.x) + (a.y - b.y) * (a.y - b.y)
}

pub type PageSize = Int where it >= 1

// next is none exactly when there are no more matches.
pub data Page { hits: List<Hit>, next: Cursor? }

// When a page's search began. A time that's still to come is another index's. Keeping it would let
// this one's next moves show an ad twice, so that search counts as older than any change here.
pub spec fn Index.start_of(self, after: Cursor?) -> Int {
  cursor = after else return @now()
  if cursor.began <= @now() { cursor.began } else { 0 }
}

// Whether an ad matches, and has been neither posted nor moved since a page's search began.
pub spec fn Index.offers(self, ad: Listing, query: Query, after: Cursor?) -> Bool {
  query.matches(ad) and @placed(ad.id) <= @start_of(after)
}

// Distances from another point would put the ads in another order, and so repeat or skip some.
pub data CursorFromElsewhere {}

CursorFromElsewhere is Shown {
  fn text(self) -> Text { "the cursor comes from a search near a different point" }
}

// Returns the nearest matching ads, nearest first. Equally near ones are in order of id. For the
// next page, pass the same query again, with this page's cursor. Later pages leave out the ads that
// have been posted or moved since the first.
pub fn Index.search(self, query: Query, limit: PageSize, after: Cursor? = none) -> Page
    fails CursorFromElsewhere {
  claim fails == (after is some(cursor) and not cursor.is_for(query))
  claim if succeeds {
    result.hits.size <= limit and shortlist.is_in_order(result.hits)
  }

  // Each hit is an ad that's there now and that matches, with its id, its point and its exact
  // distance.
  claim if succeeds {
    every hit in result.hits {
      any ad in @ads() { @offers(ad, query, after) and hit == query.hit_for(ad) }
    }
  }

  // That distance is from one of the query's points, and neither is nearer.
  claim if succeeds {
    every hit in result.hits { query.is_from_nearer_point(hit) }
  }

  // No match is missed: each is on an earlier page, on this one, or past this page's cursor.
  claim if succeeds {
    every ad in @ads() {
      hit = query.hit_for(ad)
      if @offers(ad, query, after) {
        after is some(cursor) and cursor.has_passed(hit)
          or result.hits.has(hit)
          or result.next is some(next) and not next.has_passed(hit)
      }
    }
  }

  // A page only has a cursor if it's full, and another match is still to come.
  claim if succeeds and result.next is some(next) {
    result.hits.size == limit and any ad in @ads() {
      @offers(ad, query, after) and not next.has_passed(query.hit_for(ad))
    }
  }

  // The page lies between the two cursors, so no later page can go back to it.
  claim if succeeds and after is some(cursor) {
    every hit in result.hits { not cursor.has_passed(hit) }
  }

  claim if succeeds and result.next is some(next) {
    next.is_for(query) and every hit in result.hits { next.has_passed(hit) }
  }

  claim if succeeds and after is some(cursor) and result.next is some(next) {
    every hit: Hit {
      if cursor.has_passed(hit) { next.has_passed(hit) }
    }
  }

  // The next page belongs to the same search.
  claim if succeeds and result.next is some(next) { next.start() == @start_of(after) }

  origin = Origin { near: query.near, or_near: query.or_near }
  if after is some(cursor) and cursor.origin != origin { fail CursorFromElsewhere {} }

  // A time that's still to come is another index's. Index.start_of says why that counts as 0.
  given = after?.began else @store.now
  began = if given <= @store.now { given } else { 0 }
  var hits = @store.nearest(Request {
    origin,
    words: query.words,
    without: query.without,
    began,
    after: after?.last else before_all,
    // One hit more than the page holds shows whether there's another page.
    count: min(limit, max_ads) + 1,
  })

  prove every hit in hits {
    any ad in @ads() { @offers(ad, query, after) and hit == query.hit_for(ad) }
  }

  prove every ad in @ads() {
    hit = query.hit_for(ad)
    if @offers(ad, query, after) and not (after is some(cursor) and cursor.has_passed(hit)) {
      shortlist.is_accounted_for(hit, hits, min(limit, max_ads) + 1)
    }
  }

  proof pigeonhole(hits, hit => hit, @ads().map(ad => query.hit_for(ad)))
  if hits.size <= limit { return Page { hits, next: none } }
  spec beyond = hits[limit]
  prove any ad in @ads() { @offers(ad, query, after) and beyond == query.hit_for(ad) }
  hits.truncate(limit)
  last = Rank { squared_distance: hits[limit - 1].squared_distance, id: hits[limit - 1].id }
  Page { hits, next: Cursor { origin, last, began } }
}
