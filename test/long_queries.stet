// Times searches that exclude thousands of different words, against a plain scan of every ad.
import nearads { Builder, Index, Point, Query }
import random

const ad_count = 1_000_000
const side = 1 << 20
const middle = Point { x: side / 2, y: side / 2 }
const page_size = 20

// The plain scan has no words to look up, so a search is allowed this many times as long.
const leeway = 50

// Each ad has one tag, such as its seller.
data TaggedAd { id: Int, at: Point, tag: Text }

fn ads_with(edit rng: random.Rng, tag_count: Size) -> List<TaggedAd> {
  List.filled_by(ad_count, id => {
    at = Point { x: i32(rng.below(side)), y: i32(rng.below(side)) }
    TaggedAd { id, at, tag: "tag{rng.below(tag_count)}" }
  })
}

fn index_of(ads: [TaggedAd]) -> Index {
  var builder = Builder()
  for ad in ads { builder.add(ad.id, ad.at, [ad.tag]) }
  builder.build()
}

// The squared distance and id of each ad on the first page.
fn plain_page(ads: [TaggedAd], query: Query) -> List<(Int, Int)> {
  excluded = Set.of(query.without)
  var found = List<(Int, Int)>()
  for ad in ads {
    if not excluded.has(ad.tag) {
      (across, up) = (Int(ad.at.x) - query.near.x, Int(ad.at.y) - query.near.y)
      found.push((across * across + up * up, ad.id))
    }
  }

  copy found.sorted().first_items(page_size)
}

fn check(ads: [TaggedAd], index: Index, query: Query) {
  plain_start = Clock.monotonic()
  expected = plain_page(ads, query)
  allowed = (Clock.monotonic() - plain_start) * leeway

  // A busy machine can hold up one try.
  for _ in 0..3 {
    start = Clock.monotonic()
    hits = index.search(query, page_size).hits
    took = Clock.monotonic() - start
    if hits.map(hit => (hit.squared_distance, hit.id)) != expected {
      panic("a page differs from the plain scan")
    }

    if took <= allowed { return }
  }

  panic("excluding {query.without.size} words took more than {allowed}")
}

fn main() {
  var rng = random.new(1)
  ads = ads_with(edit rng, 5000)
  tags = List.filled_by(5000, tag => "tag{tag}")
  check(ads, index_of(ads), Query { near: middle, without: tags.map(tag => tag[..]) })
}
