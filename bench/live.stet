// Times how long changes to one index under a lock hold up the searches on two other cores. The
// arguments are the numbers of ads and of changes, or else ten million and two million, which is
// enough to have every ad built again.
import cores
import nearads { Index, Query }
import ./common/arguments { Arguments }
import ./common/country { Country }
import ./common/trade { Change, change_at }
import ./common/visits { page_size }

locked port Ads = Index { search, post, edit, remove }
locked port Market = Hours { is_open, close }

type Hours { is_closed: Bool = false }

fn Hours.is_open(self) -> Bool { not @is_closed }

fn Hours.close(edit self) { @is_closed = true }

fn apply_under_lock(change: Change) {
  match change {
    :post(ad) => Ads.post(ad.id, ad.at, ad.words.words().list())
    :edit(ad) => Ads.edit(ad.id, ad.at, ad.words.words().list())
    :remove(id) => Ads.remove(id)
  }
}

fn trade(country: Country, change_count: Size) {
  start = Clock.monotonic()
  for step in 0..change_count { apply_under_lock(change_at(country, step)) }
  Console.print("a change takes {(Clock.monotonic() - start) / change_count}")
  Market.close()
}

fn search(country: Country) {
  var longest = 0s, count = 0
  while Market.is_open() {
    visit = country.visit(count)
    query = Query { near: visit.near, words: visit.words.words().list() }
    start = Clock.monotonic()
    _ = Ads.search(query, page_size, none)
    longest = max(longest, Clock.monotonic() - start)
    count += 1
  }

  Console.print("the longest of {count} searches takes {longest}")
}

fn main() {
  arguments = Arguments(["ads", "changes"])
  ad_count = arguments.count("ads", default: 10_000_000)
  change_count = arguments.count("changes", default: 2_000_000)
  country = Country(ad_count)
  with Ads = country.index(), Market = Hours {} {
    cores.each(3, core => if core == 0 { trade(country, change_count) } else { search(country) })
  }
}
