// A plain version of the search, written from SPEC.md. It looks at every ad, and calls nothing of
// the package's.

pub data PlainAd { id: Int, x: Int, y: Int, words: List<Str> }

// Returns the squared distance and id of every matching ad, in order.
pub fn plain_search(
  ads: [PlainAd],
  x: Int,
  y: Int,
  words: [Str],
  without: [Str],
) -> List<(Int, Int)> {
  ads
    .filter(ad => words.all(word => ad.words.has(word)))
    .filter(ad => not without.any(word => ad.words.has(word)))
    .map(ad => ((ad.x - x).pow(2) + (ad.y - y).pow(2), ad.id))
    .sorted()
}
