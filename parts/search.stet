// Opens squares from nearest to farthest, until none is left that could improve the results.

import ./filter { Filter, Scanner }
import ./frontier { Frontier }
import ./grid { Point }
import ./rank { Rank }
import ./squares { SquareTree }

// An ad that a search found.
pub data Hit { id: Int, at: Point, squared_distance: Int }

fn Hit.rank(self) -> Rank { Rank { squared_distance: @squared_distance, id: @id } }

// Returns the first count matching ads that rank after `after`, in order, or all of them if there
// are fewer.
pub simd fn nearest(
  tree: SquareTree,
  filter: Filter,
  origin: Point,
  after: Rank,
  count: Size,
) -> List<Hit> {
  require count >= 1

  tested claim result.size <= count
  tested claim every hit in result {
    hit.squared_distance == origin.squared_distance(hit.at) and after.is_before(hit.rank())
  }

  tested claim is_in_order(result)

  if tree.branches.is_empty() { return [] }
  var best = Shortlist { capacity: count }, scanner = Scanner()
  var frontier = Frontier(tree, origin, after)
  var fruitless = 0  // This counts the candidates of the scans that found no match.
  frontier.open(0)
  while frontier.next() is some(square) {
    plan = filter.plan(square.span) else continue

    // A square with few candidates is quicker to scan than to split. Words can be everywhere and
    // yet seldom together, and then small squares only add overhead. So the limit grows with the
    // work that has found nothing, which also bounds what a scan that's too large can waste.
    if plan.candidate_count > 64 + fruitless / 8 and square.below is some(branch) {
      frontier.open(branch)
      continue
    }

    scanner.scan(filter, plan)
    if scanner.numbers.is_empty() { fruitless += plan.candidate_count }
    for number in scanner.numbers {
      ad = tree.ads.get(number)
      hit = Hit { id: ad.id, at: ad.at, squared_distance: origin.squared_distance(ad.at) }
      if after.is_before(hit.rank()) { best.offer(hit) }
    }

    if best.hits.size == count and best.hits.peek() is some(worst) { frontier.narrow(worst.rank()) }
  }

  best.into_sorted()
}

pub spec fn is_in_order(hits: [Hit]) -> Bool {
  every later in 0..hits.size {
    every earlier in 0..later {
      (hits[earlier].squared_distance, hits[earlier].id)
        <= (hits[later].squared_distance, hits[later].id)
    }
  }
}

// The best hits so far, with the worst of them on top.
type Shortlist { capacity: Size, hits: Heap<Hit> = Heap() }

fn is_worse(a: Hit, b: Hit) -> Bool { b.rank().is_before(a.rank()) }

fn Shortlist.would_take(self, rank: Rank) -> Bool {
  @hits.size < @capacity or (@hits.peek() is some(worst) and rank.is_before(worst.rank()))
}

fn Shortlist.offer(edit self, hit: Hit) {
  if @hits.size < @capacity {
    @hits.push(hit, is_worse)
  } else if @would_take(hit.rank()) {
    @hits.replace_first(hit, is_worse)
  }
}

fn Shortlist.into_sorted(take self) -> List<Hit> {
  var hits = @hits.into_list()
  hits.sort_with((a, b) => a.rank().is_before(b.rank()))
  hits
}
