// Opens squares from nearest to farthest, until none is left that could improve the results.
//
// It works in rounds. Each takes as many squares as are likely to fill the page, and scans them
// together. The guesses here only decide how long a search takes, and never what it finds.

import cpu/simd512
import ./filter { Filter, Limits, Scanner, Task }
import ./frontier { Frontier, Square }
import ./grid { Point }
import ./rank { Rank }
import ./shortlist { Hit, best_of, is_in_order }
import ./squares { SquareTree }

// Returns the first count matching ads that rank after `after`, in order, or all of them if there
// are fewer.
pub fn nearest(
  tree: SquareTree,
  filter: Filter,
  origin: Point,
  after: Rank,
  count: Size,
) -> List<Hit> {
  require count >= 1

  tested claim result.size <= count
  tested claim every hit in result {
    hit.squared_distance == origin.squared_distance(hit.at) and after.is_before(hit.rank())
  }

  tested claim is_in_order(result)

  if tree.branches.is_empty() { return [] }
  var hits = List<Hit>()
  var sorted_count = 0
  var before = Rank { squared_distance: Int.max_value(), id: 0 }
  var frontier = Frontier(tree, origin, after), scanner = Scanner(), pace = Pace { count }
  var round = Round {}
  map = frontier.whole_map(filter.density)
  if pace.expected_in(map) <= whole_factor * F32(count) {
    round.add(map, pace.expected_in(map), filter)
  } else {
    frontier.open(0, filter.density)
    round.choose(edit frontier, pace, filter)
  }

  while not round.tasks.is_empty() {
    progress = scanner.scan(filter, round.tasks, pace.limits(), tree.ads)
    var expected: F32 = 0.0
    for i, square in round.squares {
      if i < progress.done {
        expected += pace.expected_in(square)
      } else if i == progress.done and progress.crowding is some(crowding) {
        frontier.open(square.below else panic("a leaf isn't split"), crowding / pace.trust)
      } else {
        frontier.put_back(square)
      }
    }

    pace.learn(expected, progress.candidate_count, scanner.numbers.size)

    var kept = hits.size
    hits.grow_by(scanner.numbers.size, Hit { id: 0, at: origin, squared_distance: 0 })
    for number in scanner.numbers {
      ad = tree.ads.get(number)
      hit = Hit { id: ad.id, at: ad.at, squared_distance: origin.squared_distance(ad.at) }
      hits[kept] = hit
      kept += Int(after.is_before(hit.rank()) & (hit.squared_distance <= before.squared_distance))
    }

    hits.truncate(kept)
    if kept >= count and kept > sorted_count {
      hits = best_of(hits, count)
      sorted_count = count
      before = hits[count - 1].rank()
      frontier.narrow(before)
    }

    round.choose(edit frontier, pace, filter)
  }

  if hits.size > sorted_count { best_of(hits, count) } else { hits }
}

const whole_factor: F32 = 5.0
const round_factor: F32 = 3.0
const square_target: F32 = 10.0

type Pace { count: Size, trust: F32 = 1.0, matched: Size = 0, wasted: Size = 0 }

fn Pace.expected_in(self, square: Square) -> F32 {
  F32(square.span.size()) * square.density * @trust
}

fn Pace.per_square(self) -> F32 { square_target + F32(@count + @matched) / 64.0 }

fn Pace.per_round(self) -> F32 { round_factor * F32(@count) + F32(@matched) / 8.0 }

fn Pace.limits(self) -> Limits {
  Limits {
    crowd: 192 + @count + @matched / 16 + @wasted / 2,
    total: 128 + 4 * @count + @matched / 4 + @wasted,
  }
}

fn Pace.learn(edit self, expected: F32, candidate_count: Size, match_count: Size) {
  @matched += match_count
  @wasted += candidate_count - match_count
  found = F32(match_count + 8)
  if expected > 1.5 * found { @trust = max(@trust * found / expected, 1e-20) }
}

type Round { squares: List<Square> = [], tasks: List<Task> = [], expected: F32 = 0.0 }

const max_round_size = 64

inline fn Round.add(edit self, square: Square, expected: F32, filter: Filter) {
  filter.prefetch(square.span)
  @squares.push(square)
  @tasks.push(Task { span: square.span, can_split: square.below is not none })
  @expected += expected
}

simd fn Round.choose(edit self, edit frontier: Frontier, pace: Pace, filter: Filter) {
  simd512.enable()
  @squares.clear()
  @tasks.clear()
  @expected = 0.0
  (per_square, per_round) = (pace.per_square(), pace.per_round())
  while @expected < per_round and @tasks.size < max_round_size and frontier.next() is some(square) {
    expected = pace.expected_in(square)
    if expected > per_square and square.below is some(branch) {
      frontier.open(branch, square.density)
    } else {
      @add(square, if frontier.was_begun(square) { expected / 2.0 } else { expected }, filter)
    }
  }
}
