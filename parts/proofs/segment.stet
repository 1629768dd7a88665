// How a segment's numbers stand for a catalog's ads.

part of segment

// Whether a catalog has an ad, with some words in any order.
spec fn is_listed(ad: Ad, time: Time, wording: Wording, ads: Catalog) -> Bool {
  ads.get(ad.id) is some(entry)
    and entry.placement == Placement { at: ad.at, time }
    and have_same_words(entry.words, wording.words)
}

// Whether some numbers are those of all the ads, in order of id.
spec fn are_by_id(numbers: [u32], ads: [Ad]) -> Bool {
  (every number in numbers { number < ads.size })
    and (every number in 0..ads.size {
      any listed in numbers { listed == number }
    })
    and every j in 0..numbers.size {
      every i in 0..j { ads[numbers[i]].id < ads[numbers[j]].id }
    }
}

// Whether a catalog has what it had earlier, and the ads that are left below some number.
spec fn Segment.is_poured(self, end: Int, poured: Catalog, earlier: Catalog) -> Bool {
  (every id: Int { @ads.has(id) or poured.get(id) == earlier.get(id) })
    and every number, ad in @tree.ads.all {
      if @ads.has(ad.id) {
        poured.get(ad.id) == if number < end { @ads.get(ad.id) } else { none }
      }
    }
}
