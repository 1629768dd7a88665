// Fails if a search that excludes thousands of different words differs from a plain scan of every
// ad, or takes far longer. test/long_queries.sh builds and runs this.
import nearads { Builder, Index, Point, Query }
import random

const ad_count = 1_000_000
const side = 1 << 20
const middle = Point { x: side / 2, y: side / 2 }
const page_size = 20

// The plain scan has no words to look up, so a search is allowed this many times as long.
const leeway = 50

// An ad's tag is either scattered over the map, or shared with its neighbors.
type Tagging = sellers | postcodes

// Each ad has one tag, and one kind of goods. The first kind gets a bitmap, and the last doesn't.
data TaggedAd { id: Int, at: Point, tag: Text, goods: Str }

const goods: List<Text> = ["sofa", "bicycle"]

fn ads_with(edit rng: random.Rng, tagging: Tagging, tags: [Text]) -> List<TaggedAd> {
  List.filled_by(ad_count, id => {
    (x, y) = (rng.below(side), rng.below(side))
    tag = match tagging {
      :sellers => rng.below(tags.size)
      :postcodes => x * tags.size / side
    }

    at = Point { x: i32(x), y: i32(y) }
    TaggedAd { id, at, tag: tags[tag], goods: goods[Int(rng.chance(0.06))] }
  })
}

fn index_of(ads: [TaggedAd]) -> Index {
  var builder = Builder()
  for ad in ads { builder.add(ad.id, ad.at, [ad.tag, ad.goods]) }
  builder.build()
}

// The squared distance and id of each ad on the first page.
fn plain_page(ads: [TaggedAd], query: Query) -> List<(Int, Int)> {
  excluded = Set.of(query.without)
  var found = List<(Int, Int)>()
  for ad in ads {
    if not excluded.has(ad.tag) and query.words.all(word => word == ad.goods) {
      (across, up) = (Int(ad.at.x) - query.near.x, Int(ad.at.y) - query.near.y)
      found.push((across * across + up * up, ad.id))
    }
  }

  copy found.sorted().first_items(page_size)
}

fn check(ads: [TaggedAd], index: Index, query: Query) {
  plain_start = Clock.monotonic()
  expected = plain_page(ads, query)
  allowed = (Clock.monotonic() - plain_start) * leeway

  // A busy machine can hold up one try.
  for _ in 0..3 {
    start = Clock.monotonic()
    hits = index.search(query, page_size).hits
    took = Clock.monotonic() - start
    if hits.map(hit => (hit.squared_distance, hit.id)) != expected {
      panic("a page differs from the plain scan")
    }

    if took <= allowed { return }
  }

  panic("excluding {query.without.size} words took more than {allowed}")
}

// Each index is searched for each kind of goods and for any, with all its tags excluded, with all
// but a few, and with half.
fn main() {
  var rng = random.new(1)
  for tagging in Tagging.all {
    for fewest_tags in [20, 500, 5000] {
      tags = List.filled_by(fewest_tags + rng.below(fewest_tags), tag => "tag{tag}")
      ads = ads_with(edit rng, tagging, tags)
      index = index_of(ads)
      for wanted in [goods[..0], goods[..1], goods[1..]] {
        for spared in [0, 1 + rng.below(3), tags.size / 2] {
          words = wanted.map(word => word[..])
          without = rng.sample(tags.map(tag => tag[..]), tags.size - spared)
          check(ads, index, Query { near: middle, words, without })
        }
      }
    }
  }
}
