// A plain version of the search, written from the rules in SPEC.md and NOTES.md. It looks at every
// ad, and calls nothing of the package's.

pub data PlainAd { id: Int, x: Int, y: Int, words: List<Str> }

// The squared distance from the nearest of a search's one or two points.
fn PlainAd.distance(self, points: [(Int, Int)]) -> Int {
  points.map(((x, y)) => (@x - x).pow(2) + (@y - y).pow(2)).min() else panic("there's no point")
}

// Returns the squared distance and id of every matching ad, in order.
pub fn plain_search(
  ads: [PlainAd],
  points: [(Int, Int)],
  words: [Str],
  without: [Str],
) -> List<(Int, Int)> {
  ads
    .filter(ad => words.all(word => ad.words.has(word)))
    .filter(ad => not without.any(word => ad.words.has(word)))
    .map(ad => (ad.distance(points), ad.id))
    .sorted()
}

// Where a search has got to, and the ids that have been posted or moved since it began.
data PlainSearch { last: (Int, Int), waiting: Set<Int> }

// Unlike the package, this keeps a record for each searcher. A change returns whether it was made.
pub data PlainIndex { ads: Map<Int, PlainAd> = Map(), searches: Map<Int, PlainSearch> = Map() }

pub fn PlainIndex.post(edit self, take ad: PlainAd) -> Bool {
  if @ads.has(ad.id) { return false }
  for _, edit search in @searches { search.waiting.add(ad.id) }
  @ads.put(ad.id, ad)
  true
}

pub fn PlainIndex.edit(edit self, take ad: PlainAd) -> Bool {
  was = @ads.swap_remove(ad.id) else return false
  if (was.x, was.y) != (ad.x, ad.y) { return @post(ad) }
  @ads.put(ad.id, ad)
  true
}

pub fn PlainIndex.remove(edit self, id: Int) -> Bool { @ads.swap_remove(id) is not none }

// Returns a searcher's next page, and whether it offers another. If not, their search is over.
pub fn PlainIndex.turn_page(
  edit self,
  searcher: Int,
  points: [(Int, Int)],
  words: [Str],
  without: [Str],
  limit: Int,
) -> (List<(Int, Int)>, Bool) {
  search = @searches.swap_remove(searcher) else PlainSearch { last: (-1, 0), waiting: Set() }
  left = plain_search(@ads.values(), points, words, without)
    .filter(found => found > search.last and not search.waiting.has(found.1))
  if left.size > limit {
    @searches[searcher] = PlainSearch { ..search, last: left[limit - 1] }
  }

  (copy left.first_items(limit), left.size > limit)
}
