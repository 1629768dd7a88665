// Compares an index of millions of ads with a plain scan of them all. The argument is the number of
// ads, of a million or more, or else two million.
import nearads { Cursor, Index, Point, Query }
import random
import ../bench/common/arguments { Arguments }
import ../bench/common/market { Market, Search }

// The squared distance and id of every matching ad, in order.
fn plain_search(market: Market, query: Query) -> List<(Int, Int)> {
  required = query.words.map(word => position_of(market, word))
  excluded = query.without.map(word => position_of(market, word))
  var found = List<(Int, Int)>()
  for ad in market.ads {
    if required.all(word => ad.words.has(word)) and not excluded.any(word => ad.words.has(word)) {
      var distance = plain_distance(ad.at, query.near)
      if query.or_near is some(other) { distance = min(distance, plain_distance(ad.at, other)) }
      found.push((distance, ad.id))
    }
  }

  found.sorted()
}

fn plain_distance(at: Point, near: Point) -> Int {
  (across, up) = (Int(at.x) - near.x, Int(at.y) - near.y)
  across * across + up * up
}

fn position_of(market: Market, word: Str) -> u32 {
  u32(market.vocabulary.find_where(known => known == word) else panic("{word} is in no ad"))
}

// Reads every page. They start with one hit, and grow until they have tens of thousands.
fn all_pages(index: Index, query: Query) -> List<(Int, Int)> {
  var found = List<(Int, Int)>(), cursor: Cursor? = none
  loop {
    page = index.search(query, 1 + found.size / 50, after: cursor)
    for hit in page.hits { found.push((hit.squared_distance, hit.id)) }
    cursor = page.next else return found
  }
}

// A search that skipped no squares would still give the right answers, so only its time shows it.
// It's normally thousands of times quicker than the plain scan, even halfway through the results.
fn check_skipping(market: Market, index: Index, query: Query) {
  plain_start = Clock.monotonic()
  match_count = plain_search(market, query).size
  allowed = (Clock.monotonic() - plain_start) / 200
  halfway = index.search(query, match_count.ceil_div(2)).next
  for cursor in [none, halfway] {
    if index.search(query, 20, after: cursor).hits.is_empty() { panic("a page is empty") }
    quickest = time_of_page(index, query, cursor)
    if quickest > allowed {
      panic("a page took {quickest}, which is more than {allowed}")
    }
  }
}

// Of many tries, one is bound to run undisturbed.
fn time_of_page(index: Index, query: Query, cursor: Cursor? = none) -> Duration {
  var quickest = 1h
  for _ in 0..100 {
    start = Clock.monotonic()
    _ = index.search(query, 20, after: cursor)
    quickest = min(quickest, Clock.monotonic() - start)
  }

  quickest
}

// One excluded word rules out every candidate, so the others needn't be looked up, wherever it is
// in the query.
fn check_exclusions(index: Index, near: Point) {
  different = List.filled_by(500, i => "word{1000 + i}")
  for others in [different.map(word => word[..]), List.filled(500, "word1000"[..])] {
    query = Query { near, words: ["word30"] }
    as_first = time_of_page(index, Query { ..query, without: query.words + others })
    as_last = time_of_page(index, Query { ..query, without: others + query.words })
    if as_last > as_first * 10 {
      panic("a page took {as_last}, but {as_first} with its excluded words in another order")
    }
  }
}

fn main() {
  market = Market(Arguments(["ads"]).count("ads", default: 2_000_000))
  index = market.index()
  var rng = random.new(3)
  check_skipping(market, index, Search.no_words.query(market.searcher(edit rng)))
  check_exclusions(index, market.ads[0].at)
  for search in Search.all {
    for _ in 0..3 {
      query = search.query(market.searcher(edit rng))
      if all_pages(index, query) != plain_search(market, query) {
        panic("{search.name} near {query.near} differs from the plain scan")
      }
    }
  }

  for search in Search.all {
    (home, work) = (market.searcher(edit rng), market.searcher(edit rng))
    query = Query { ..search.query(home), or_near: work }
    if search == :no_words { check_skipping(market, index, query) }
    if all_pages(index, query) != plain_search(market, query) {
      panic("{search.name} near {home} and {work} differs from the plain scan")
    }
  }
}
