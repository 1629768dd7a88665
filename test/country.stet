// Compares the country's searches with a plain scan, several at a time on the one index.
import nearads { Index, Query }
import parallel
import ../bench/common/country { Country }
import ../bench/common/text_ads { TextAd }
import ../bench/common/visits { page_size, turn_pages }

const ad_count = 300_000
const visit_count = 1500
const page_count = 10

// The squared distance and id of every matching ad, in order.
fn plain_search(ads: [TextAd], words: [List<Str>], query: Query) -> List<(Int, Int)> {
  var found = List<(Int, Int)>()
  for i, ad in ads {
    if query.words.all(word => words[i].has(word))
        and not query.without.any(word => words[i].has(word)) {
      (across, up) = (Int(ad.at.x) - query.near.x, Int(ad.at.y) - query.near.y)
      found.push((across * across + up * up, ad.id))
    }
  }

  found.sorted()
}

// Whether the first pages are the expected ones, and each has a link just if there are more.
fn agrees(index: Index, query: Query, expected: [(Int, Int)]) -> Bool {
  var shown = List<(Int, Int)>(), is_right = true
  turn_pages(index, query, page_count, (hits, link) => {
    left = expected.size - shown.size
    if hits.size != min(left, page_size) or (link is none) != (left <= page_size) {
      is_right = false
    }

    for hit in hits { shown.push((hit.squared_distance, hit.id)) }
  })

  is_right and shown == expected.first_items(page_count * page_size)
}

fn main() {
  country = Country(ad_count)
  ads = parallel.filled_by(ad_count, id => country.ad(id))
  words = ads.map(ad => ad.words.words().list())
  index = country.index()

  verdicts = parallel.filled_by(visit_count, number => {
    visit = country.visit(number)
    query = visit.query()
    agrees(index, query, plain_search(ads, words, query))
  })

  if verdicts.find(false) is some(number) { panic("search {number} differs from the plain scan") }
}
