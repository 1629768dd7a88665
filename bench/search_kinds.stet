// Times each of the market's kinds of search by itself. The argument is the number of ads, or else
// ten million.
import nearads { Cursor, Index, Point }
import random
import ./common/arguments { Arguments }
import ./common/market { Market, Search }
import ./common/visits { page_size }

fn time_search(index: Index, search: Search, searchers: [Point], page_count: Size) {
  var times = List<Duration>(), hit_count = 0
  for near in searchers {
    query = search.query(near)
    var cursor: Cursor? = none
    for _ in 0..page_count {
      start = Clock.monotonic()
      page = index.search(query, page_size, after: cursor)
      times.push(Clock.monotonic() - start)
      hit_count += page.hits.size
      cursor = page.next else break
    }
  }

  times.sort()
  (median, slow) = (times[times.size / 2], times[times.size * 99 / 100])
  label = if page_count == 1 { "{search.name}" } else { "{search.name}, {page_count} pages" }
  Console.print("{label.pad_end(30)} median {median}, 99th percentile {slow}, {hit_count} hits")
}

fn main() {
  ad_count = Arguments(["ads"]).count("ads", default: 10_000_000)
  market = Market(ad_count)
  start = Clock.monotonic()
  index = market.index()
  Console.print("built an index of {ad_count.with_commas()} ads in {Clock.monotonic() - start}")
  Console.print("the word lists take {index.list_bytes().with_commas()} bytes")

  var rng = random.new(2)
  for search in Search.all {
    time_search(index, search, List.filled_by(1000, _ => market.searcher(edit rng)), 1)
  }

  for search in [Search.no_words, Search.three_less_common] {
    time_search(index, search, List.filled_by(10, _ => market.searcher(edit rng)), 5000)
  }
}
