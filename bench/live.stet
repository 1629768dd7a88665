// Times how long changes hold up the searches on two other cores, first with one index under a lock
// and then with a spare. The arguments are the numbers of ads and of changes, or else ten million
// and two million, which is enough to have every ad built again.
import cores
import nearads { Index, Query }
import ../demo/server { Ad, Ads, Board, change_both }
import ./country { Country, Listing }
import ./trade { Change, change_at, count_arguments, index_of }

locked port OnlyCopy = Index { search, post, edit, remove }
locked port Market = Hours { is_open, close }

type Hours { is_closed: Bool = false }

fn Hours.is_open(self) -> Bool { not @is_closed }

fn Hours.close(edit self) { @is_closed = true }

fn apply_under_lock(change: Change) {
  match change {
    :post(ad) => OnlyCopy.post(ad.id, ad.at, ad.words.words().list())
    :change(ad) => OnlyCopy.edit(ad.id, ad.at, ad.words.words().list())
    :remove(id) => OnlyCopy.remove(id)
  }
}

fn ad_of(listing: Listing) -> Ad {
  Ad {
    id: listing.id,
    x: listing.at.x,
    y: listing.at.y,
    words: listing.words.words().map(word => copy word),
  }
}

fn for_spare(change: Change) -> server.Change {
  match change {
    :post(ad) => :post(ad_of(ad))
    :change(ad) => :replace(ad_of(ad))
    :remove(id) => :remove(id)
  }
}

fn trade<E>(country: Country, change_count: Size, apply: fn(Change) fails E) fails E {
  start = Clock.monotonic()
  for step in 0..change_count { apply(change_at(country, step)) }
  Console.print("  a change takes {(Clock.monotonic() - start) / change_count}")
  Market.close()
}

fn search<E>(country: Country, ask: fn(Query) fails E) fails E {
  var longest = 0s, count = 0
  while Market.is_open() {
    visit = country.visit(count)
    query = Query { near: visit.near, words: visit.words.words().list() }
    start = Clock.monotonic()
    ask(query)
    longest = max(longest, Clock.monotonic() - start)
    count += 1
  }

  Console.print("  the longest of {count} searches takes {longest}")
}

fn main() {
  (ad_count, change_count) = count_arguments(10_000_000, 2_000_000)
  country = Country(ad_count)
  Console.print("under a lock:")
  with OnlyCopy = index_of(country), Market = Hours {} {
    cores.each(3, core => {
      if core > 0 {
        return search(country, query => { _ = OnlyCopy.search(query, 20, none) })
      }

      trade(country, change_count, change => apply_under_lock(change))
    })
  }

  Console.print("with a spare:")
  with Ads = Board { index: index_of(country) }, Market = Hours {} {
    cores.each(3, core => {
      if core > 0 {
        return search(country, query => { _ = Ads.search(query, 20, none) })
      }

      var spare = index_of(country)
      trade(country, change_count, change => change_both(edit spare, for_spare(change)))
    })
  }
}
