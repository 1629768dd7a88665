// Opens squares from nearest to farthest, until none is left that could improve the results.
//
// It works in rounds. Each takes as many squares as are likely to fill the page, and scans them
// together.

part proofs/search

import ./filter { Filter }
import ./frontier { Frontier, Square }
import ./origin { Origin }
import ./pace { Pace }
import ./rank { Rank }
import ./scanner {
  Progress, Scanner, Task, have_own_spans, is_in_tasks, prefetch_all, prefetch_span,
}
import ./shortlist { Hit, Shortlist, hit_of, is_accounted_for, is_in_order }
import ./squares { SquareTree }

// Returns the first count matching ads that rank after `after`, in order, or all of them if there
// are fewer.
pub simd fn nearest(
  tree: SquareTree,
  filter: Filter,
  origin: Origin,
  after: Rank,
  count: Size,
) -> List<Hit> {
  require count >= 1

  proved require filter.ad_count == tree.ads.size

  claim result.size <= count and is_in_order(result)
  claim every hit in result {
    after.is_before(hit.rank()) and any number, ad in tree.ads.all {
      filter.accepts(u32(number)) and hit == hit_of(ad, origin)
    }
  }

  claim every number, ad in tree.ads.all {
    if filter.accepts(u32(number)) and after.is_before(hit_of(ad, origin).rank()) {
      is_accounted_for(hit_of(ad, origin), result, count)
    }
  }

  if tree.branches.is_empty() { return [] }
  var best = Shortlist(tree.ads, origin, after, count), frontier = Frontier(tree, origin, after)
  var pace = Pace(count), round = Round(), scanner = Scanner()
  map = frontier.whole_map(filter.density)
  if pace.expected_in(map) <= pace.per_map() {
    prefetch_all(filter)
    round.add(map, filter)
  } else {
    frontier.open(0, filter.density)
    round.choose(edit frontier, pace, filter)
  }

  while not round.tasks.is_empty() {
    invariant identical(frontier.tree, tree)
      and (frontier.origin, frontier.after, frontier.before) == (origin, after, best.last)
    invariant round.is_taken_from(frontier)
      and (round.squares.size == 1 or round.can_be_put_back(frontier))
    invariant every number: u32 {
      is_in_one_place(number, frontier, round.tasks, best.offered, filter)
    }

    invariant round.tasks.size > 0
      or every number: u32 { not (frontier.holds(number) and frontier.wants(number)) }

    progress = scanner.scan(filter, round.tasks, pace.limits(frontier.opened_count()), tree.ads)
    expected = round.squares[..progress.done].sum(square => pace.expected_in(square))
    round.give_back(edit frontier, progress, pace)
    pace.learn(expected, progress.candidate_count, scanner.numbers.size)
    best.offer(scanner.numbers)
    frontier.narrow(best.last)
    prove every number: u32 { is_in_one_place(number, frontier, [], best.offered, filter) }
    round.choose(edit frontier, pace, filter)
  }

  prove every number: u32 {
    if filter.accepts(number) and frontier.wants(number) { best.offered.has(number) }
  }

  prove every number in best.offered { filter.accepts(number) }
  best.into_hits()
}

// Some squares, nearest first, and the task of scanning each.
type Round { squares: List<Square>, tasks: List<Task> }
  claim @tasks.size == @squares.size
    and every i, square in @squares { @tasks[i].span == square.span }

const max_round_size = 32

fn Round.new() -> Round {
  claim result.tasks.size == 0

  var round = Round { squares: [], tasks: [] }
  round.squares.reserve(max_round_size)
  round.tasks.reserve(max_round_size)
  round
}

inline fn Round.add(edit self, square: Square, filter: Filter) {
  claim identical(@squares, old @squares + [square]) and (old @tasks).is_prefix_of(@tasks)
  claim every number: u32 {
    is_in_tasks(@tasks, @tasks.size, number)
      == (is_in_tasks(old @tasks, old @tasks.size, number) or square.span.has(number))
  }

  prefetch_span(filter, square.span)
  @squares.push(square)
  @tasks.push(Task { span: square.span, can_split: square.below is not none })
}

// Returns the squares that weren't scanned to the frontier, and divides the one that was crowded.
inline fn Round.give_back(self, edit frontier: Frontier, progress: Progress, pace: Pace) {
  proved require @is_taken_from(frontier) and progress.done <= @squares.size
  proved require @can_be_put_back(frontier)
    or @squares.size == 1 and (progress.done > 0 or progress.crowding is not none)

  claim frontier.follows(old frontier)
  claim every number: u32 {
    if is_in_rest(@tasks, progress.done, number) {
      frontier.holds(number) or not frontier.wants(number)
    } else {
      frontier.holds(number) == (old frontier).holds(number)
    }
  }

  var first = progress.done
  if progress.crowding is some(share) {
    frontier.open(
      @squares[first].below else panic("a leaf is never crowded"),
      pace.density_for(share),
    )
    first += 1
  }

  for at in first..@squares.size {
    invariant frontier.follows(old frontier) and progress.done <= at <= @squares.size
    invariant every number: u32 {
      if is_in_rest(@tasks[..at], progress.done, number) {
        frontier.holds(number) or not frontier.wants(number)
      } else {
        frontier.holds(number) == (old frontier).holds(number)
      }
    }

    frontier.put_back(@squares[at])
  }
}

// Starts the next round. It's empty only if no square is left.
simd fn Round.choose(edit self, edit frontier: Frontier, pace: Pace, filter: Filter) {
  claim frontier.follows(old frontier) and @is_taken_from(frontier) and @can_be_put_back(frontier)
  claim every number: u32 { @shares_out(number, frontier, old frontier) }
  claim @tasks.size > 0
    or every number: u32 { not (frontier.holds(number) and frontier.wants(number)) }

  @squares.clear()
  @tasks.clear()
  var needed = pace.per_round()
  while needed > 0.0 and @tasks.size < max_round_size {
    invariant frontier.follows(old frontier)
      and @is_taken_from(frontier)
      and @can_be_put_back(frontier)
    invariant @tasks.size > 0 or needed > 0.0

    // No wanted ad is lost on its way from the frontier to the round.
    invariant every number: u32 { @shares_out(number, frontier, old frontier) }

    square = frontier.next() else return
    expected = pace.expected_in(square)
    if expected > pace.per_square(frontier.opened_count()) and square.below is some(branch) {
      frontier.open(branch, square.density)
    } else {
      @add(square, filter)
      needed -= if frontier.was_begun(square) { expected / 2.0 } else { expected }
    }
  }
}
