// The squares that a search has yet to look at, which it takes from nearest to farthest.
//
// A square's mark is its squared distance as the bits of an F32, so that a branch's eight are
// worked out together. Marks are rounded, so one that's close to a limit is settled by exact
// distances.

import ./grid { Point }
import ./rank { Rank, after_all }
import ./span { Span }
import ./squares { Branch, Lane, SquareTree, fan_out }

// A mark's lowest bits hold its lane. With those and four roundings, it's off by less than this.
const slack: u32 = 32
const lane_bits: u32 = fan_out - 1
const no_mark = u32.max_value()

fn mark_of(squared_distance: Int) -> u32 { F32(max(squared_distance, 0)).bits() }

const usual_row_count = 24

// The parts of a branch that was opened. Those that have been taken have no mark.
data Row { marks: [u32; fan_out], branch: u32, density: F32 }

// A part of some row's branch. density is the search's guess at the share of its ads that match.
pub data Square { span: Span, below: u32?, density: F32, row: u32, mark: u32 }

// Squares are skipped unless they could have an ad that ranks between after and before. Each row
// has an item in turns, which is lower the sooner that its nearest part should be taken.
pub type Frontier {
  tree: read SquareTree,
  origin: Point,
  after: Rank,
  after_mark: u32,
  before: Rank = after_all,
  before_mark: u32 = mark_of(after_all.squared_distance),
  rows: List<Row> = [],
  turns: List<u64> = [],
}

pub fn Frontier.new(tree: SquareTree, origin: Point, after: Rank) -> Frontier {
  Frontier { tree, origin, after, after_mark: mark_of(after.squared_distance) }
}

// The square that the first branch divides. It isn't in a row, so it can't be put back.
pub fn Frontier.whole_map(self, density: F32) -> Square {
  Square { span: Span { start: 0, end: @tree.ads.size }, below: 0, density, row: 0, mark: 0 }
}

// From now on, only ads that rank before this are wanted.
pub fn Frontier.narrow(edit self, before: Rank) {
  (@before, @before_mark) = (before, mark_of(before.squared_distance))
}

// Of equally near parts, those of the latest row go first, and then those with lower numbers. So
// the ads that share a cell are reached in order of id.
inline fn turn_of(marks: [u32; fan_out], row: u32) -> u64 {
  var nearest = no_mark
  for mark in marks { nearest = min(nearest, mark) }
  (u64(nearest & ~lane_bits) << 32) | (u64(~row) << 3) | u64(nearest & lane_bits)
}

// Adds a branch's parts, apart from those that earlier pages have used up.
pub inline fn Frontier.open(edit self, branch_at: u32, density: F32) {
  branch = @tree.branches[branch_at]
  (x, y) = (i32(@origin.x), i32(@origin.y))
  var marks = [no_mark; fan_out]
  for lane in 0..fan_out {
    (left, right) = (x - branch.low_x[lane], branch.high_x[lane] - x)
    (under, over) = (y - branch.low_y[lane], branch.high_y[lane] - y)
    nearest = squared(min(min(left, right), 0), min(min(under, over), 0))
    farthest = squared(max(left, right), max(under, over))
    is_wanted = (u32(lane) < u32(branch.part_count)) & (farthest +% slack >= @after_mark)
    marks[lane] = if is_wanted { (nearest & ~lane_bits) | u32(lane) } else { no_mark }
  }

  if @rows.is_empty() {
    @rows.reserve(usual_row_count)
    @turns.reserve(usual_row_count)
  }

  @turns.push(turn_of(marks, u32(@rows.size)))
  @rows.push(Row { marks, branch: branch_at, density })
}

inline fn squared(across: i32, up: i32) -> u32 {
  (F32(across) * F32(across) + F32(up) * F32(up)).bits()
}

// Removes and returns the nearest square that could have a wanted ad.
pub inline fn Frontier.next(edit self) -> Square? {
  loop {
    var turn = u64.max_value()
    for other in @turns { turn = min(turn, other) }
    lane = Int(turn & u64(lane_bits))
    mark = (u32(turn >> 32) & ~lane_bits) | u32(lane)
    if mark > @before_mark + slack { return none }
    row = ~u32.wrap(turn >> 3)
    @set_mark(row, lane, no_mark)

    branch = @tree.branches[@rows[row].branch]
    is_near_limit = mark <= @after_mark + slack or mark + slack >= @before_mark
    if not is_near_limit or @could_matter(branch, lane) {
      density = @rows[row].density
      return Square { span: branch.span(lane), below: branch.below(lane), density, row, mark }
    }
  }
}

// Undoes the call of next that returned a square.
pub fn Frontier.put_back(edit self, square: Square) {
  @set_mark(square.row, Int(square.mark & lane_bits), square.mark)
}

// Whether earlier pages have had some of a square.
pub inline fn Frontier.was_begun(self, square: Square) -> Bool { square.mark < @after_mark }

inline fn Frontier.set_mark(edit self, row: u32, lane: Lane, mark: u32) {
  var marks = @rows[row].marks
  for k in 0..fan_out {
    marks[k] = if u32(k) == u32(lane) { mark } else { marks[k] }
  }

  @rows[row].marks = marks
  @turns[row] = turn_of(marks, row)
}

// Whether a part could have a wanted ad, by exact distances. Ads that share a cell are in order of
// id, so there the first and the last settle a tie.
fn Frontier.could_matter(self, branch: Branch, lane: Lane) -> Bool {
  (bounds, span) = (branch.bounds(lane), branch.span(lane))
  (nearest, farthest) = (bounds.nearest(@origin), bounds.farthest(@origin))
  if farthest < @after.squared_distance or nearest > @before.squared_distance { return false }
  if bounds.low != bounds.high { return true }
  (nearest != @after.squared_distance or @tree.ads.id(span.end - 1) > @after.id)
    and (nearest != @before.squared_distance or @tree.ads.id(span.start) < @before.id)
}
