// Compares a much changed index with a fresh build of the same ads, for its pages, its size and its
// speed. The arguments are the numbers of ads and of changes, or else 400,000 and 300,000.
import nearads { Hit, Index }
import parallel
import ../bench/common/arguments { Arguments }
import ../bench/common/country { Country }
import ../bench/common/text_ads { TextAd, index_from }
import ../bench/common/trade { change_at }
import ../bench/common/visits { Visit, turn_pages }

const stage_count = 3
const visit_count = 3000

// edits has the ads that have been edited, and the ids of those that are left start at oldest.
fn fresh_index(country: Country, oldest: Int, end: Int, edits: Map<Int, TextAd>) -> Index {
  index_from(end - oldest, i => edits.get(oldest + i) else country.ad(oldest + i))
}

fn pages(index: Index, visit: Visit) -> List<List<Hit>> {
  var found = List<List<Hit>>()
  turn_pages(index, visit.query(), visit.page_count, (hits, _) => found.push(copy hits))
  found
}

// Of many tries, one is bound to run undisturbed.
fn time_of_visits(index: Index, visits: [Visit]) -> Duration {
  var total = 0s
  for few in visits.chunks(100) {
    var quickest = 1h
    for _ in 0..5 {
      start = Clock.monotonic()
      for visit in few { _ = pages(index, visit) }
      quickest = min(quickest, Clock.monotonic() - start)
    }

    total += quickest
  }

  total
}

fn compare(index: Index, fresh: Index, visits: [Visit]) {
  if visits.find_where(visit => pages(index, visit) != pages(fresh, visit)) is some(number) {
    panic("search {number} differs from a fresh build's")
  }

  if index.list_bytes() > fresh.list_bytes() * 3 / 2 {
    panic("the lists take {index.list_bytes()} bytes, and a fresh build's {fresh.list_bytes()}")
  }

  (time, fresh_time) = (time_of_visits(index, visits), time_of_visits(fresh, visits))
  Console.print("searching takes {time}, and {fresh_time} in a fresh build")
  if time > fresh_time * 5 { panic("that's more than five times as long") }
}

fn main() {
  arguments = Arguments(["ads", "changes"])
  ad_count = arguments.count("ads", default: 400_000)
  change_count = arguments.count("changes", default: 300_000)
  country = Country(ad_count)
  visits = parallel.filled_by(visit_count, number => country.visit(number))
  var index = country.index(), edits = Map<Int, TextAd>(), oldest = 0, end = Int(ad_count)
  for stage in 0..stage_count {
    for step in change_count * stage / stage_count..change_count * (stage + 1) / stage_count {
      change = change_at(country, step)
      change.apply(edit index)
      match change {
        :post(_) => end += 1
        :edit(ad) => edits[ad.id] = ad
        :remove(_) => oldest += 1
      }
    }

    compare(index, fresh_index(country, oldest, end, edits), visits)
  }
}
