// The squares that a search has yet to look at, which it takes from nearest to farthest.

import ./grid { Point }
import ./rank { Rank, after_all }
import ./span { Span }
import ./squares { Branch, Lane, SquareTree, fan_out }

// The parts of a branch that was opened, with the squared distance to each one's nearest point. A
// part that isn't wanted, or has been taken, is gone.
data Row { distances: [Int; fan_out], branch: u32, density: F32 }

const gone = Int.max_value()
const usual_row_count = 24

// A part of some row's branch. density is the search's guess at the share of its ads that match.
pub data Square {
  span: Span,
  below: u32?,
  density: F32,
  row: Size,
  lane: Lane,
  squared_distance: Int,
}

// Squares are skipped unless they could have an ad that ranks between after and before. nearest has
// each row's least distance.
pub type Frontier {
  tree: read SquareTree,
  origin: Point,
  after: Rank,
  before: Rank = after_all,
  rows: List<Row> = [],
  nearest: List<Int> = [],
}

pub fn Frontier.new(tree: SquareTree, origin: Point, after: Rank) -> Frontier {
  Frontier { tree, origin, after }
}

// The square that the first branch divides. It isn't in a row, so it can't be put back.
pub fn Frontier.whole_map(self, density: F32) -> Square {
  span = Span { start: 0, end: @tree.ads.size }
  Square { span, below: 0, density, row: 0, lane: 0, squared_distance: 0 }
}

pub fn Frontier.opened_count(self) -> Size { @rows.size }

// From now on, only ads that rank before this are wanted.
pub fn Frontier.narrow(edit self, before: Rank) { @before = before }

// Adds a branch's parts, apart from those that earlier pages have used up.
pub inline fn Frontier.open(edit self, branch_at: u32, density: F32) {
  branch = @tree.branches[branch_at]
  var distances = [gone; fan_out]
  for lane in 0..fan_out {
    bounds = branch.bounds(lane)
    is_wanted = (lane < branch.part_count) & (bounds.farthest(@origin) >= @after.squared_distance)
    distances[lane] = if is_wanted { bounds.nearest(@origin) } else { gone }
  }

  if @rows.is_empty() {
    @rows.reserve(usual_row_count)
    @nearest.reserve(usual_row_count)
  }

  @nearest.push(least_of(distances))
  @rows.push(Row { distances, branch: branch_at, density })
}

inline fn least_of(distances: [Int; fan_out]) -> Int {
  var least = gone
  for distance in distances { least = min(least, distance) }
  least
}

// Removes and returns the nearest square that could have a wanted ad. Of equally near ones, those
// of the latest row go first, and then those with lower numbers. So the ads that share a cell are
// reached in order of id.
pub inline fn Frontier.next(edit self) -> Square? {
  loop {
    var least = gone, row: Size = 0
    for at, distance in @nearest {
      row = if distance <= least { at } else { row }
      least = min(least, distance)
    }

    if least == gone or least > @before.squared_distance { return none }
    var lanes: u8 = 0
    distances = @rows[row].distances
    for k in 0..fan_out {
      lanes |= if distances[k] == least { u8(1) << k } else { 0 }
    }

    lane = Lane(lanes.trailing_zeros())
    @set_distance(row, lane, gone)

    branch = @tree.branches[@rows[row].branch]
    is_tied = least == @after.squared_distance or least == @before.squared_distance
    if not is_tied or not @loses_tie(branch, lane, least) {
      (span, below, density) = (branch.span(lane), branch.below(lane), @rows[row].density)
      return Square { span, below, density, row, lane, squared_distance: least }
    }
  }
}

// Undoes the call of next that returned a square.
pub fn Frontier.put_back(edit self, square: Square) {
  @set_distance(square.row, square.lane, square.squared_distance)
}

// Whether earlier pages have had some of a square.
pub inline fn Frontier.was_begun(self, square: Square) -> Bool {
  square.squared_distance < @after.squared_distance
}

inline fn Frontier.set_distance(edit self, row: Size, lane: Lane, distance: Int) {
  var distances = @rows[row].distances
  for k in 0..fan_out {
    distances[k] = if k == lane { distance } else { distances[k] }
  }

  @rows[row].distances = distances
  @nearest[row] = least_of(distances)
}

// Whether a part is one cell, whose ads are all ruled out by their ids. They're in order of id, so
// the first and the last settle that.
fn Frontier.loses_tie(self, branch: Branch, lane: Lane, distance: Int) -> Bool {
  (bounds, span) = (branch.bounds(lane), branch.span(lane))
  if bounds.low != bounds.high { return false }
  (distance == @after.squared_distance and @tree.ads.id(span.end - 1) <= @after.id)
    or (distance == @before.squared_distance and @tree.ads.id(span.start) >= @before.id)
}
