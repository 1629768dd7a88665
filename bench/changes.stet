// Times changes to a whole country's index, and searches between them. The arguments are the
// numbers of ads and of changes, or else ten million and a million. Making up the ads isn't timed.
import nearads { Index }
import parallel
import ./common/arguments { Arguments }
import ./common/country { Country }
import ./common/trade { change_at }
import ./common/visits { turn_pages }

const stage_count = 100
const visits_per_stage = 20_000

// In microseconds. Each stage has other visits, so that none finds its lists in the cache.
fn time_per_page(index: Index, country: Country, stage: Int) -> F64 {
  visits = parallel.filled_by(visits_per_stage, i => country.visit(stage * visits_per_stage + i))
  var page_count = 0
  start = Clock.monotonic()
  for visit in visits {
    turn_pages(index, visit.query(), visit.page_count, (_, _) => { page_count += 1 })
  }

  F64((Clock.monotonic() - start).micros()) / F64(page_count)
}

fn main() {
  arguments = Arguments(["ads", "changes"])
  ad_count = arguments.count("ads", default: 10_000_000)
  change_count = arguments.count("changes", default: 1_000_000)
  country = Country(ad_count)
  var index = country.index()
  fresh = List.filled_by(5, i => time_per_page(index, country, stage_count + i)).sorted()[2]
  var changes = List<Duration>(), pages = List<F64>(), most_bytes = 0
  for stage in 0..stage_count {
    (first, end) = (change_count * stage / stage_count, change_count * (stage + 1) / stage_count)
    for change in parallel.filled_by(end - first, i => change_at(country, first + i)) {
      start = Clock.monotonic()
      change.apply(edit index)
      changes.push(Clock.monotonic() - start)
    }

    pages.push(time_per_page(index, country, stage))
    most_bytes = max(most_bytes, index.list_bytes())
  }

  Console.print("the first change takes {changes[0]}")
  changes.sort()
  var total = 0s
  for time in changes { total += time }
  mean = total / change_count
  Console.print(
    "a change: mean {mean}, median {changes[change_count / 2]}, most {changes[change_count - 1]}"
  )
  for limit in [100us, 1ms, 10ms, 100ms, 1s] {
    Console.print("  {changes.count(time => time > limit)} take over {limit}")
  }

  pages.sort()
  (usual, slowest) = (pages[stage_count / 2].to_fixed(1), pages[stage_count - 1].to_fixed(1))
  Console.print(
    "a page: {fresh.to_fixed(1)} µs fresh, {usual} at a median stage, {slowest} at most"
  )
  Console.print("the lists take up to {most_bytes / 1_000_000} MB")
}
