// Times a whole country's searches from two points against the same kind from one, and fails if
// they take over five times as long. The argument is the number of ads, or else ten million.
import nearads { Index, Point, Query }
import parallel
import random
import ./common/arguments { Arguments }
import ./common/country { Country }
import ./common/visits { turn_pages }

const round_count = 10
const visits_per_round = 20_000

// Cells are meters.
const commute = 10_000

type SecondPoint = absent | across_town | another_home | anywhere_on_the_grid

fn SecondPoint.drawn(self, country: Country, number: Int, near: Point) -> Point? {
  var rng = random.stream(5, number)
  match self {
    :absent => none
    :across_town => Point {
      x: i32(near.x + rng.between(-commute, commute)),
      y: i32(near.y + rng.between(-commute, commute)),
    }
    :another_home => country.visit(-1 - number).near
    :anywhere_on_the_grid => Point { x: i32(rng.below(1 << 31)), y: i32(rng.below(1 << 31)) }
  }
}

data Tally { time: Duration = 0s, pages: Int = 0 }

fn Tally.browse(edit self, index: Index, country: Country, second: SecondPoint, first: Int) {
  visits = parallel.filled_by(visits_per_round, i => country.visit(first + i))
  others = parallel.filled_by(visits.size, i => second.drawn(country, first + i, visits[i].near))
  start = Clock.monotonic()
  for i, visit in visits {
    query = Query { ..visit.query(), or_near: others[i] }
    turn_pages(index, query, visit.page_count, (_, _) => { @pages += 1 })
  }

  @time += Clock.monotonic() - start
}

fn Tally.micros_per_page(self) -> F64 { F64(@time.micros()) / F64(@pages) }

fn main() {
  country = Country(Arguments(["ads"]).count("ads", default: 10_000_000))
  index = country.index()

  // The kinds take turns, so a busy machine slows them alike. Each has other visits, so that none
  // finds its lists in the cache.
  var tallies = SecondPoint.all.map(_ => Tally {})
  for round in 0..round_count {
    for i, second in SecondPoint.all {
      tallies[i].browse(index, country, second, (round * tallies.size + i) * visits_per_round)
    }
  }

  for i, second in SecondPoint.all {
    time = tallies[i].micros_per_page()
    ratio = time / tallies[0].micros_per_page()
    Console.print(
      "{second.name.pad_end(20)} {time.to_fixed(1)} µs a page, {ratio.to_fixed(2)} times as long"
    )

    if ratio > 5.0 {
      panic("that's more than five times as long as from one point")
    }
  }
}
