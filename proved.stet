// Rules about several calls, proved of functions that make those calls as a user would.

import ./nearads { Cursor, Hit, Index, Listing, PageSize, Query }

// Turns the pages of a search to the end, and returns all that they show.
pub fn every_page(index: Index, query: Query, limit: PageSize) -> List<Hit> {
  // Nothing that's shown is farther than what's shown later, and no ad is shown twice.
  claim succeeds and every later, hit in result {
    every earlier in 0..later {
      result[earlier].squared_distance <= hit.squared_distance and result[earlier].id != hit.id
    }
  }

  // Each hit is an ad that has all the words and none of the excluded ones.
  claim succeeds and every hit in result { is_match(hit, index.ads(), query) }

  // Every such ad is shown.
  claim succeeds and every ad in index.ads() {
    if query.matches(ad) {
      any hit in result { hit.id == ad.id }
    }
  }

  var shown = List<Hit>(), cursor: Cursor? = none
  loop {
    invariant are_in_order(shown) and every hit in shown { is_match(hit, index.ads(), query) }
    invariant match cursor {
      none => shown.size == 0
      some(last) => {
        last.is_for(query)
          and last.start() == index.now()
          and (every hit in shown { last.has_passed(hit) })
          and every ad in index.ads() {
            if query.matches(ad) and last.has_passed(query.hit_for(ad)) {
              shown.has(query.hit_for(ad))
            }
          }
      }
    }

    page = index.search(query, limit, after: cursor)
    shown.extend(page.hits)
    cursor = page.next else return shown
  }
}

spec fn is_match(hit: Hit, ads: [Listing], query: Query) -> Bool {
  any ad in ads { query.matches(ad) and hit == query.hit_for(ad) }
}

spec fn are_in_order(hits: [Hit]) -> Bool {
  every later, hit in hits {
    every earlier in 0..later {
      (hits[earlier].squared_distance, hits[earlier].id) < (hit.squared_distance, hit.id)
    }
  }
}

// A cursor survives being written as text.
pub proof fn cursor_reads_back(cursor: Cursor) { claim Cursor.parse(cursor.text()) == cursor }
