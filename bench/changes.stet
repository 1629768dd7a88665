// Times changes to a whole country's index, and searches between them. The arguments are the
// numbers of ads and of changes, or else ten million and a million. Making up the ads isn't timed.
import nearads { Builder, Cursor, Index, Query }
import parallel
import random
import ./country { Country, Listing }

const page_size = 20
const batch_size = 20_000
const stage_count = 100
const visits_per_stage = 20_000

type Change = post(Listing) | change(Listing) | remove(Int)

// A quarter each are posts, removals of the oldest ad, moves and new words.
fn change_at(country: Country, step: Int) -> Change {
  var rng = random.stream(4, step)
  oldest = step / 4
  id = oldest + 1 + rng.below(country.ad_count)
  other = country.listing(-1 - step)
  match step % 4 {
    0 => :post(country.listing(country.ad_count + oldest))
    1 => :remove(oldest)
    2 => :change(Listing { ..other, id })
    else => :change(Listing { ..country.listing(id), words: other.words })
  }
}

fn apply(change: Change, edit index: Index) {
  match change {
    :post(ad) => index.post(ad.id, ad.at, ad.words.words().list())
    :change(ad) => index.edit(ad.id, ad.at, ad.words.words().list())
    :remove(id) => index.remove(id)
  }
}

fn index_of(country: Country) -> Index {
  var builder = Builder()
  for first in 0..country.ad_count by batch_size {
    count = min(batch_size, country.ad_count - first)
    for ad in parallel.filled_by(count, i => country.listing(first + i)) {
      builder.add(ad.id, ad.at, ad.words.words().list())
    }
  }

  builder.build()
}

// In microseconds. Each stage has other visits, so that none finds its lists in the cache.
fn time_per_page(index: Index, country: Country, stage: Int) -> F64 {
  visits = parallel.filled_by(visits_per_stage, i => country.visit(stage * visits_per_stage + i))
  var page_count = 0
  start = Clock.monotonic()
  for visit in visits {
    (words, without) = (visit.words.words().list(), visit.without.words().list())
    query = Query { near: visit.near, words, without }
    var cursor: Cursor? = none
    for _ in 0..visit.page_count {
      page_count += 1
      next = index.search(query, page_size, after: cursor).next else break
      cursor = Cursor.parse(next.text())
    }
  }

  F64((Clock.monotonic() - start).micros()) / F64(page_count)
}

fn main() {
  (ad_count, change_count) = match Env.args() {
    [] => (10_000_000, 1_000_000)
    [ads, changes]
      if ads.to_int() is some(a) and a >= 1 and changes.to_int() is some(c) and c >= 1 => (a, c)
    else => panic("the arguments are the numbers of ads and of changes")
  }

  country = Country(ad_count)
  var index = index_of(country)
  fresh = List.filled_by(5, i => time_per_page(index, country, stage_count + i)).sorted()[2]
  var changes = List<Duration>(), pages = List<F64>(), most_bytes = 0
  for stage in 0..stage_count {
    (first, end) = (change_count * stage / stage_count, change_count * (stage + 1) / stage_count)
    for change in parallel.filled_by(end - first, i => change_at(country, first + i)) {
      start = Clock.monotonic()
      apply(change, edit index)
      changes.push(Clock.monotonic() - start)
    }

    pages.push(time_per_page(index, country, stage))
    most_bytes = max(most_bytes, index.list_bytes())
  }

  Console.print("the first change takes {changes[0]}")
  changes.sort()
  var total = 0s
  for time in changes { total += time }
  mean = total / change_count
  Console.print(
    "a change: mean {mean}, median {changes[change_count / 2]}, most {changes[change_count - 1]}"
  )
  for limit in [100us, 1ms, 10ms, 100ms, 1s] {
    Console.print("  {changes.count(time => time > limit)} take over {limit}")
  }

  pages.sort()
  (usual, slowest) = (pages[stage_count / 2].to_fixed(1), pages[stage_count - 1].to_fixed(1))
  Console.print(
    "a page: {fresh.to_fixed(1)} µs fresh, {usual} at a median stage, {slowest} at most"
  )
  Console.print("the lists take up to {most_bytes / 1_000_000} MB")
}
