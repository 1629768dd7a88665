// Opens squares from nearest to farthest, until none is left that could improve the results.
//
// It works in rounds. Each takes as many squares as are likely to fill the page, and scans them
// together.

import ./filter { Filter, Scanner, Task }
import ./frontier { Frontier, Square }
import ./grid { Point }
import ./pace { Pace }
import ./rank { Rank }
import ./shortlist { Hit, Shortlist, is_in_order }
import ./squares { SquareTree }

// Returns the first count matching ads that rank after `after`, in order, or all of them if there
// are fewer.
pub simd fn nearest(
  tree: SquareTree,
  filter: Filter,
  origin: Point,
  after: Rank,
  count: Size,
) -> List<Hit> {
  require count >= 1

  claim result.size <= count
  claim every hit in result {
    hit.squared_distance == origin.squared_distance(hit.at) and after.is_before(hit.rank())
  }

  claim is_in_order(result)

  if tree.branches.is_empty() { return [] }
  var best = Shortlist(tree.ads, origin, after, count), frontier = Frontier(tree, origin, after)
  var pace = Pace(count), round = Round(), scanner = Scanner()
  map = frontier.whole_map(filter.density)
  if pace.expected_in(map) <= pace.per_map() {
    filter.prefetch_all()
    round.add(map, filter)
  } else {
    frontier.open(0, filter.density)
    round.choose(edit frontier, pace, filter)
  }

  while not round.tasks.is_empty() {
    progress = scanner.scan(filter, round.tasks, pace.limits(frontier.opened_count()), tree.ads)
    expected = round.squares[..progress.done].sum(square => pace.expected_in(square))
    var left = round.squares[progress.done..]
    if progress.crowding is some(share) {
      frontier.open(left[0].below else panic("a leaf is never crowded"), pace.density_for(share))
      left = left[1..]
    }

    for square in left { frontier.put_back(square) }
    pace.learn(expected, progress.candidate_count, scanner.numbers.size)
    best.offer(scanner.numbers)
    frontier.narrow(best.last)
    round.choose(edit frontier, pace, filter)
  }

  best.into_hits()
}

// Some squares, nearest first, and the task of scanning each.
type Round { squares: List<Square>, tasks: List<Task> }

const max_round_size = 32

fn Round.new() -> Round {
  var round = Round { squares: [], tasks: [] }
  round.squares.reserve(max_round_size)
  round.tasks.reserve(max_round_size)
  round
}

inline fn Round.add(edit self, square: Square, filter: Filter) {
  filter.prefetch(square.span)
  @squares.push(square)
  @tasks.push(Task { span: square.span, can_split: square.below is not none })
}

// Starts the next round. It's empty only if no square is left.
simd fn Round.choose(edit self, edit frontier: Frontier, pace: Pace, filter: Filter) {
  @squares.clear()
  @tasks.clear()
  var needed = pace.per_round()
  while needed > 0.0 and @tasks.size < max_round_size and frontier.next() is some(square) {
    expected = pace.expected_in(square)
    if expected > pace.per_square(frontier.opened_count()) and square.below is some(branch) {
      frontier.open(branch, square.density)
    } else {
      @add(square, filter)
      needed -= if frontier.was_begun(square) { expected / 2.0 } else { expected }
    }
  }
}
