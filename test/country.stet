// Compares the country's searches with a plain scan, several at a time on the one index.
import nearads { Builder, Cursor, Index, Query }
import parallel
import ../bench/common/country { Country, TextAd, Visit }

const ad_count = 300_000
const visit_count = 1500
const page_size = 20

// The squared distance and id of every matching ad, in order.
fn plain_search(ads: [TextAd], words: [List<Str>], query: Query) -> List<(Int, Int)> {
  var found = List<(Int, Int)>()
  for i, ad in ads {
    if query.words.all(word => words[i].has(word))
        and not query.without.any(word => words[i].has(word)) {
      (across, up) = (Int(ad.at.x) - query.near.x, Int(ad.at.y) - query.near.y)
      found.push((across * across + up * up, ad.id))
    }
  }

  found.sorted()
}

// Turns up to ten pages, and passes each cursor as text.
fn agrees(index: Index, query: Query, expected: [(Int, Int)]) -> Bool {
  var left = expected, cursor: Cursor? = none
  for _ in 0..10 {
    page = index.search(query, page_size, after: cursor)
    if page.hits.map(hit => (hit.squared_distance, hit.id)) != left.first_items(page_size) {
      return false
    }

    left = left[page.hits.size..]
    if (page.next is none) != left.is_empty() { return false }
    cursor = Cursor.parse((page.next else break).text())
  }

  true
}

fn query_of(visit: Visit) -> Query {
  Query {
    near: visit.near,
    words: visit.words.words().list(),
    without: visit.without.words().list(),
  }
}

fn main() {
  country = Country(ad_count)
  ads = parallel.filled_by(ad_count, id => country.ad(id))
  words = ads.map(ad => ad.words.words().list())
  var builder = Builder()
  for i, ad in ads { builder.add(ad.id, ad.at, words[i]) }
  index = builder.build()

  verdicts = parallel.filled_by(visit_count, number => {
    visit = country.visit(number)
    query = query_of(visit)
    agrees(index, query, plain_search(ads, words, query))
  })

  if verdicts.find(false) is some(number) { panic("search {number} differs from the plain scan") }
}
