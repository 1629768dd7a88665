// Rules about several calls, proved of functions that make those calls as a user would.

import ./nearads { Cursor, Hit, Index, Listing, PageSize, Point, Query, are_the_same }

// Turns the pages of a search to the end, and returns all that they show.
pub fn every_page(index: Index, query: Query, limit: PageSize) -> List<Hit> {
  // Nothing that's shown is farther than what's shown later, and no ad is shown twice.
  claim succeeds and every later, hit in result {
    every earlier in 0..later {
      result[earlier].squared_distance <= hit.squared_distance and result[earlier].id != hit.id
    }
  }

  // Equally near ones are in order of id.
  claim succeeds and are_in_order(result)

  // Each hit is an ad that has all the words and none of the excluded ones.
  claim succeeds and every hit in result { is_match(hit, index.ads(), query) }

  // Every such ad is shown.
  claim succeeds and every ad in index.ads() {
    if query.matches(ad) {
      any hit in result { hit.id == ad.id }
    }
  }

  var shown = List<Hit>(), cursor: Cursor? = none
  loop {
    invariant are_in_order(shown) and every hit in shown { is_match(hit, index.ads(), query) }
    invariant match cursor {
      none => shown.size == 0
      some(last) => {
        last.is_for(query)
          and last.start() == index.now()
          and (every hit in shown { last.has_passed(hit) })
          and every ad in index.ads() {
            if query.matches(ad) and last.has_passed(query.hit_for(ad)) {
              shown.has(query.hit_for(ad))
            }
          }
      }
    }

    page = index.search(query, limit, after: cursor)
    shown.extend(page.hits)
    cursor = page.next else return shown
  }
}

spec fn is_match(hit: Hit, ads: [Listing], query: Query) -> Bool {
  any ad in ads { query.matches(ad) and hit == query.hit_for(ad) }
}

spec fn are_in_order(hits: [Hit]) -> Bool {
  every later, hit in hits {
    every earlier in 0..later {
      (hits[earlier].squared_distance, hits[earlier].id) < (hit.squared_distance, hit.id)
    }
  }
}

// Two indexes with the same ads show the same hits in the same order, however each came to have
// them. So one that has been changed agrees with a fresh build.
pub fn show_the_same(index: Index, fresh: Index, query: Query, limit: PageSize) -> Bool {
  proved require are_the_same(index.ads(), fresh.ads())

  claim succeeds and result

  (shown, expected) = (every_page(index, query, limit), every_page(fresh, query, limit))
  prove (every hit in shown { expected.has(hit) }) and every hit in expected { shown.has(hit) }
  proof same_members_sorted(
    shown,
    expected,
    (a, b) => (a.squared_distance, a.id) < (b.squared_distance, b.id),
  )
  shown == expected
}

// A second point hides no ad that the first finds alone, and puts none farther away.
pub fn with_and_without(
  second: Point,
  index: Index,
  query: Query,
  limit: PageSize,
) -> (List<Hit>, List<Hit>) {
  claim succeeds and every alone in result.1 {
    any hit in result.0 {
      hit.id == alone.id and hit.squared_distance <= alone.squared_distance
    }
  }

  (
    every_page(index, Query { ..query, or_near: second }, limit),
    every_page(index, Query { ..query, or_near: none }, limit),
  )
}

// Which point is given first makes no difference to the hits.
pub fn either_order_agrees(second: Point, index: Index, query: Query, limit: PageSize) -> Bool {
  claim succeeds and result

  shown = every_page(index, Query { ..query, or_near: second }, limit)
  swapped = every_page(index, Query { ..query, near: second, or_near: query.near }, limit)
  proof same_members_sorted(
    shown,
    swapped,
    (a, b) => (a.squared_distance, a.id) < (b.squared_distance, b.id),
  )
  shown == swapped
}

pub data Given { id: Int, at: Point, words: List<Str> }
pub type Change = post(Given) | edit(Given) | remove(Int)

// Whether a change leaves an ad where it is, and matching.
spec fn Change.spares(self, ad: Listing, query: Query) -> Bool {
  match self {
    :post(_) => true
    :edit(given) =>
      given.id != ad.id or given.at == ad.at and query.matches(Listing { ..ad, words: given.words })
    :remove(id) => id != ad.id
  }
}

// Turns the pages of a search to the end, and tries some changes after each.
pub fn every_page_amid(
  changes: [List<Change>],
  edit index: Index,
  query: Query,
  limit: PageSize,
) -> List<Hit> {
  // Hits only get farther away, and no id is shown twice.
  claim succeeds and are_in_order(result) and result.all_distinct(hit => hit.id)

  // Every ad that matches and stays in place throughout is shown.
  claim succeeds and every ad in old index.ads() {
    if is_spared(ad, query, changes) { result.has(query.hit_for(ad)) }
  }

  spec began = index.now()
  var shown = List<Hit>(), cursor: Cursor? = none, page_count: Size = 0
  loop {
    invariant began <= index.now() and are_in_order(shown) and shown.all_distinct(hit => hit.id)
    invariant every hit in shown { is_still_at(hit, index, query, began) }
    invariant every ad in old index.ads() {
      if is_spared(ad, query, changes) { still_offers(index, ad, query, began) }
    }

    invariant match cursor {
      none => shown.size == 0 and began == index.now()
      some(last) => {
        last.is_for(query)
          and last.start() == began
          and (every hit in shown { last.has_passed(hit) })
          and every ad in old index.ads() {
            if is_spared(ad, query, changes) and last.has_passed(query.hit_for(ad)) {
              shown.has(query.hit_for(ad))
            }
          }
      }
    }

    page = index.search(query, limit, after: cursor)
    prove every hit in page.hits { is_still_at(hit, index, query, began) }

    // An ad that was shown has either moved, and is left out, or is still before the cursor.
    prove every hit in page.hits {
      every earlier in shown { earlier.id != hit.id }
    }

    shown.extend(page.hits)
    cursor = page.next else return shown
    if page_count < changes.size {
      try_all(changes[page_count], edit index, proof_only(query), proof_only(began))
      page_count += 1
    }
  }
}

spec fn is_spared(ad: Listing, query: Query, changes: [List<Change>]) -> Bool {
  query.matches(ad) and every some_changes in changes {
    every change in some_changes { change.spares(ad, query) }
  }
}

// Whether a hit's ad is where the hit showed it, if it's been in place since a search began.
spec fn is_still_at(hit: Hit, index: Index, query: Query, began: Int) -> Bool {
  every ad in index.ads() {
    if ad.id == hit.id and index.placed(ad.id) <= began { query.hit_for(ad) == hit }
  }
}

// Whether an ad still matches, and has been in the same place since a search began.
spec fn still_offers(index: Index, was: Listing, query: Query, began: Int) -> Bool {
  index.placed(was.id) <= began
    and any ad in index.ads() { ad.id == was.id and ad.at == was.at and query.matches(ad) }
}

fn try_all(changes: [Change], edit index: Index, query: ProofOnly<Query>, began: ProofOnly<Int>) {
  proved require began <= index.now()

  claim has_kept_up(index, old index, changes, query, began)

  for change in changes { try_one(change, edit index, query, began) }
}

fn try_one(change: Change, edit index: Index, query: ProofOnly<Query>, began: ProofOnly<Int>) {
  proved require began <= index.now()

  claim has_kept_up(index, old index, [change], query, began)

  match change {
    :post(ad) => index.post(ad.id, ad.at, ad.words) catch _ {}
    :edit(ad) => index.edit(ad.id, ad.at, ad.words) catch _ {}
    :remove(id) => index.remove(id) catch _ {}
  }
}

// Whether what a search relies on is still true after some changes.
spec fn has_kept_up(
  index: Index,
  earlier: Index,
  changes: [Change],
  query: Query,
  began: Int,
) -> Bool {
  began <= index.now()
    and (every hit: Hit {
      if is_still_at(hit, earlier, query, began) { is_still_at(hit, index, query, began) }
    })
    and every ad: Listing {
      if still_offers(earlier, ad, query, began)
          and every change in changes { change.spares(ad, query) } {
        still_offers(index, ad, query, began)
      }
    }
}

// A cursor survives being written as text.
pub proof fn cursor_reads_back(cursor: Cursor) { claim Cursor.parse(cursor.text()) == cursor }
