// The squares that a search has yet to look at, which it takes from nearest to farthest.

part proofs/frontier

import ./origin { Origin }
import ./rank { Rank, after_all, rank_at }
import ./span { Span }
import ./squares { Branch, Lane, SquareTree, fan_out, is_in_a_part }

// The parts of a branch that was opened, with the squared distance to each one's nearest point. A
// part that isn't wanted, or has been taken, is gone.
data Row { distances: [Int; fan_out], branch: u32, density: F32 }

const gone = Int.max_value()
const usual_row_count = 24

// A part of some row's branch. density is the search's guess at the share of its ads that match.
pub data Square {
  span: Span,
  below: u32?,
  density: F32,
  row: Size,
  lane: Lane,
  squared_distance: Int,
}

// Squares are skipped unless they could have an ad that ranks between after and before. nearest has
// each row's least distance.
pub type Frontier {
  pub readonly tree: read SquareTree,
  pub readonly origin: Origin,
  pub readonly after: Rank,
  pub readonly before: Rank = after_all,
  rows: List<Row> = [],
  nearest: List<Int> = [],
}
  claim @nearest.size == @rows.size
  claim every at, row in @rows {
    row.is_measured(@tree, @origin) and every distance in row.distances { @nearest[at] <= distance }
  }

  // No ad is in two squares.
  claim every number: u32 { is_in_one_at_most(@rows, @tree.branches, number) }

// Whether an ad is in one of the squares that are left.
pub spec fn Frontier.holds(self, number: u32) -> Bool {
  opaque
  any at in 0..@rows.size {
    any lane in 0..fan_out { @rows[at].holds(lane, @tree.branches, number) }
  }
}

pub spec fn Frontier.wants(self, number: u32) -> Bool {
  rank = rank_at(@tree.ads.all, @origin, number)
  number < @tree.ads.size and @after.is_before(rank) and rank.is_before(@before)
}

// Whether this is a later state of the same search, with the same ranks wanted.
pub spec fn Frontier.follows(self, earlier: Frontier) -> Bool {
  identical(@tree, earlier.tree)
    and (@origin, @after, @before) == (earlier.origin, earlier.after, earlier.before)
    and every square: Square {
      if earlier.can_put_back(square) { @can_put_back(square) }
    }
}

pub fn Frontier.new(tree: SquareTree, origin: Origin, after: Rank) -> Frontier {
  claim every number: u32 { not result.holds(number) }

  Frontier { tree, origin, after }
}

// The square that the first branch divides. It isn't in a row, so it can't be put back.
pub fn Frontier.whole_map(self, density: F32) -> Square {
  span = Span { start: 0, end: @tree.ads.size }
  Square { span, below: 0, density, row: 0, lane: 0, squared_distance: 0 }
}

// Whether a square's ads are in the tree, and are just those of the branch below it, if it has one.
pub spec fn Square.is_in(self, tree: SquareTree) -> Bool {
  @span.end <= tree.ads.size and if @below is some(below) { span_of(tree, below) == @span }
}

pub spec fn span_of(tree: SquareTree, branch_at: u32) -> Span? {
  branch = try tree.branches.get(branch_at)
  Span { start: branch.starts[0], end: branch.starts[fan_out] }
}

pub fn Frontier.opened_count(self) -> Size { @rows.size }

// From now on, only ads that rank before this are wanted.
pub fn Frontier.narrow(edit self, before: Rank) {
  claim identical(self, Frontier { ..old self, before })
  claim every number: u32 { @holds(number) == (old self).holds(number) }

  @before = before
}

// Adds a branch's parts, apart from those that earlier pages have used up.
pub inline fn Frontier.open(edit self, branch_at: u32, density: F32) {
  spec span = span_of(old @tree, branch_at) else Span { start: 0, end: 0 }
  proved require every number: u32 { not (span.has(number) and @holds(number)) }

  claim @follows(old self)
  claim every number: u32 {
    if span.has(number) {
      @holds(number) or not @wants(number)
    } else {
      @holds(number) == (old self).holds(number)
    }
  }

  branch = @tree.branches[branch_at]
  var distances = [gone; fan_out]
  for lane in 0..fan_out {
    invariant every done in 0..lane {
      distances[done] == first_distance(branch, done, @origin, @after)
    }

    bounds = branch.bounds(lane)
    is_wanted = (lane < branch.part_count) & (@origin.farthest(bounds) >= @after.squared_distance)
    distances[lane] = if is_wanted { @origin.nearest(bounds) } else { gone }
  }

  if @rows.is_empty() {
    @rows.reserve(usual_row_count)
    @nearest.reserve(usual_row_count)
  }

  row = Row { distances, branch: branch_at, density }
  prove every number: u32 {
    if span.has(number) and (old self).wants(number) {
      any lane in 0..fan_out { row.holds(lane, @tree.branches, number) }
    }
  } by {
    wanted_part_is_kept(old self, row, number)
  }

  proof one_more_row(old self, row)
  @nearest.push(least_of(distances))
  @rows.push(row)
  prove every number: u32 {
    @holds(number)
      == ((old self).holds(number)
        or any lane in 0..fan_out { row.holds(lane, @tree.branches, number) })
  } by {
    prove identical(@rows[@rows.size - 1], row)
  }
}

inline fn least_of(distances: [Int; fan_out]) -> Int {
  claim every distance in distances { result <= distance }

  var least = gone
  for distance in distances { least = min(least, distance) }
  least
}

// Removes and returns the nearest square that could have a wanted ad. Of equally near ones, those
// of the latest row go first, and then those with lower numbers. So the ads that share a cell are
// reached in order of id.
pub inline fn Frontier.next(edit self) -> Square? {
  claim @follows(old self)
  claim if result is some(square) { square.is_in(@tree) and @can_put_back(square) }

  // Only squares with no wanted ad are skipped.
  claim every number: u32 {
    if result is some(square) and square.span.has(number) {
      (old self).holds(number) and not @holds(number)
    } else if @wants(number) {
      @holds(number) == (old self).holds(number) and (result is not none or not @holds(number))
    } else {
      (old self).holds(number) or not @holds(number)
    }
  }

  loop {
    invariant @follows(old self)
    invariant every number: u32 {
      if @holds(number) {
        (old self).holds(number)
      } else {
        not ((old self).holds(number) and @wants(number))
      }
    }

    var least = gone, row: Size = 0
    for at, distance in @nearest {
      invariant every earlier in 0..at { least <= @nearest[earlier] }

      row = if distance <= least { at } else { row }
      least = min(least, distance)
    }

    if least == gone or least > @before.squared_distance {
      prove every number: u32 { not (@holds(number) and @wants(number)) } by {
        held_ads_are_no_nearer(self, least, number)
      }

      return none
    }

    lane = lane_of(@rows[row].distances, least)
    branch = @tree.branches[@rows[row].branch]
    @set_distance(row, lane, gone)
    is_tied = least == @after.squared_distance or least == @before.squared_distance
    if not is_tied or not @loses_tie(branch, lane, least) {
      (span, below, density) = (branch.span(lane), branch.below(lane), @rows[row].density)
      return Square { span, below, density, row, lane, squared_distance: least }
    }
  }
}

// The first lane that has some distance.
inline fn lane_of(distances: [Int; fan_out], distance: Int) -> Lane {
  claim distances[result] == distance

  var lanes: u8 = 0
  for k in 0..fan_out {
    lanes |= if distances[k] == distance { u8(1) << k } else { 0 }
  }

  Lane(lanes.trailing_zeros())
}

// Whether a square is one that next has returned.
pub spec fn Frontier.can_put_back(self, square: Square) -> Bool {
  row = @rows.get(square.row) else return false
  branch = @tree.branches.get(row.branch) else return false
  (square.span.start, square.span.end)
      == (branch.starts[square.lane], branch.starts[square.lane + 1])
    and square.squared_distance == @origin.nearest(branch.bounds(square.lane))
}

// Undoes the call of next that returned a square.
pub fn Frontier.put_back(edit self, square: Square) {
  proved require @can_put_back(square)
    and every number: u32 { not (square.span.has(number) and @holds(number)) }

  claim @follows(old self)
  claim every number: u32 {
    @holds(number) == ((old self).holds(number) or square.span.has(number))
  }

  @set_distance(square.row, square.lane, square.squared_distance)
}

// Whether earlier pages have had some of a square.
pub inline fn Frontier.was_begun(self, square: Square) -> Bool {
  square.squared_distance < @after.squared_distance
}

inline fn Frontier.set_distance(edit self, row: Size, lane: Lane, distance: Int) {
  proved require row < @rows.size

  spec branch = old @tree.branches[@rows[row].branch]
  proved require if distance == gone {
    @rows[row].distances[lane] != gone
  } else {
    distance == @origin.nearest(branch.bounds(lane))
      and every number: u32 { not (is_in_part(branch, lane, number) and @holds(number)) }
  }

  claim @follows(old self)
    and @rows.size == old @rows.size
    and @rows[row].branch == (old @rows)[row].branch
  claim every number: u32 {
    if is_in_part(branch, lane, number) {
      @holds(number) == (distance != gone) and (old self).holds(number) == (distance == gone)
    } else {
      @holds(number) == (old self).holds(number)
    }
  }

  var distances = @rows[row].distances
  for k in 0..fan_out {
    distances[k] = if k == lane { distance } else { distances[k] }
  }

  @rows[row].distances = distances
  @nearest[row] = least_of(distances)
  prove every number: u32 {
    every at in 0..@rows.size {
      every k in 0..fan_out {
        @rows[at].holds(k, @tree.branches, number)
          == if at == row and k == lane {
            distance != gone and is_in_part(branch, lane, number)
          } else {
            (old @rows)[at].holds(k, @tree.branches, number)
          }
      }
    }
  }
}

// Whether a part is one cell, whose ads are all ruled out by their ids. They're in order of id, so
// the first and the last settle that.
fn Frontier.loses_tie(self, branch: Branch, lane: Lane, distance: Int) -> Bool {
  proved require branch.covers(lane, @tree.ads.all)
    and distance == @origin.nearest(branch.bounds(lane))

  claim if result {
    every number: u32 { not (is_in_part(branch, lane, number) and @wants(number)) }
  }

  (bounds, span) = (branch.bounds(lane), branch.span(lane))
  if bounds.low != bounds.high { return false }
  proof ranks_are_bounded(@tree, branch, lane, @origin)
  (distance == @after.squared_distance and @tree.ads.id(span.end - 1) <= @after.id)
    or (distance == @before.squared_distance and @tree.ads.id(span.start) >= @before.id)
}

// A part's ads rank from its nearest point to its farthest. If it's one cell, they also rank from
// its first ad's id to its last one's.
pub spec fn best_rank(tree: SquareTree, branch: Branch, lane: Lane, origin: Origin) -> Rank {
  bounds = branch.bounds(lane)
  first = if bounds.low == bounds.high { tree.ads.all.get(branch.starts[lane]) } else { none }
  Rank { squared_distance: origin.nearest(bounds), id: first?.id else Int.min_value() }
}

pub spec fn worst_rank(tree: SquareTree, branch: Branch, lane: Lane, origin: Origin) -> Rank {
  bounds = branch.bounds(lane)
  last = if bounds.low == bounds.high {
    tree.ads.all.get(branch.starts[lane + 1] - 1)
  } else {
    none
  }

  Rank { squared_distance: origin.farthest(bounds), id: last?.id else Int.max_value() }
}

// No ad in a square ranks before its best rank, or after its worst. This is why one can be skipped.
pub proof fn ranks_are_bounded(tree: SquareTree, branch: Branch, lane: Lane, origin: Origin) {
  require branch.covers(lane, tree.ads.all)

  claim every number in branch.starts[lane]..branch.starts[lane + 1] {
    rank = rank_at(tree.ads.all, origin, number)
    not rank.is_before(best_rank(tree, branch, lane, origin))
      and not worst_rank(tree, branch, lane, origin).is_before(rank)
  }

  spec (start, end, bounds) = (branch.starts[lane], branch.starts[lane + 1], branch.bounds(lane))
  if bounds.low == bounds.high {
    prove every j in start..end {
      every i in start..j { tree.ads.all[i].id <= tree.ads.all[j].id }
    }
  }
}
