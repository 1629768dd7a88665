// A tree of the map's squares. Each branch divides a square into as many as eight parts, which a
// search measures all at once.

import parallel
import ./ad_table { AdTable }
import ./grid { Bounds, Coordinate, Point }
import ./span { Span }

pub const fan_out = 8

pub type Lane = Int where 0 <= it < fan_out

// A part is a smaller square, or half of one. Its bounds are those of its ads, which can be much
// tighter than its own edges, and its numbers go from its start to the next. The parts that are
// divided again have their bits set in divided, and consecutive branches from first_below.
pub data Branch {
  low_x: [Coordinate; fan_out] = [0; fan_out],
  low_y: [Coordinate; fan_out] = [0; fan_out],
  high_x: [Coordinate; fan_out] = [0; fan_out],
  high_y: [Coordinate; fan_out] = [0; fan_out],
  starts: [u32; fan_out + 1],
  first_below: u32 = 0,
  divided: u8 = 0,
  part_count: u8,
}

pub inline fn Branch.span(self, lane: Lane) -> Span {
  Span { start: @starts[lane], end: @starts[lane + 1] }
}

pub inline fn Branch.bounds(self, lane: Lane) -> Bounds {
  Bounds {
    low: Point { x: @low_x[lane], y: @low_y[lane] },
    high: Point { x: @high_x[lane], y: @high_y[lane] },
  }
}

// The branch that divides a part, if there is one.
pub inline fn Branch.below(self, lane: Lane) -> u32? {
  if (@divided >> lane) & 1 == 0 { return none }
  @first_below + u32((@divided & ((u8(1) << lane) - 1)).count_ones())
}

fn Branch.set_bounds(edit self, lane: Lane, bounds: Bounds) {
  (@low_x[lane], @low_y[lane]) = (bounds.low.x, bounds.low.y)
  (@high_x[lane], @high_y[lane]) = (bounds.high.x, bounds.high.y)
}

fn Branch.whole_bounds(self) -> Bounds {
  var bounds = @bounds(0)
  for lane in 1..@part_count { bounds = bounds.union(@bounds(lane)) }
  bounds
}

pub type LeafSize = Int where it >= 1

// The first branch divides the whole map, unless there are no ads.
pub type SquareTree { pub readonly ads: AdTable, pub readonly branches: List<Branch> }

// The ads must be in curve order. A part is divided if it has more than leaf_size of them.
pub fn SquareTree.new(take ads: AdTable, leaf_size: LeafSize) -> SquareTree {
  var branches = List<Branch>(), level = List<Span>()
  if ads.size > 0 { level.push(Span { start: 0, end: ads.size }) }
  while not level.is_empty() {
    first = branches.size
    branches.append(parallel.map(level, span => divide(ads, span, leaf_size)))
    level.clear()
    end = branches.size
    for edit branch in branches[first..] {
      branch.first_below = u32(end + level.size)
      for lane in 0..fan_out {
        if branch.below(lane) is not none { level.push(branch.span(lane)) }
      }
    }
  }

  // A branch comes after the one above it, so it's measured before it.
  for at in reverse 0..branches.size {
    for lane in 0..fan_out {
      if branches[at].below(lane) is some(below) {
        bounds = branches[below].whole_bounds()
        branches[at].set_bounds(lane, bounds)
      }
    }
  }

  SquareTree { ads, branches }
}

// Keeps halving the part with the most ads, and measures the parts that won't be divided again.
fn divide(ads: AdTable, span: Span, leaf_size: LeafSize) -> Branch {
  var branch = Branch { starts: [span.end; fan_out + 1], part_count: 1 }
  branch.starts[0] = span.start
  while branch.part_count < fan_out {
    var largest: Lane = 0
    for lane in 1..fan_out {
      if branch.span(lane).size() > branch.span(largest).size() { largest = lane }
    }

    // Parts below a quarter of a leaf would only cost a search more steps.
    if branch.span(largest).size() <= leaf_size.ceil_div(4) { break }
    cut = halfway(ads, branch.span(largest))
    branch.starts[largest + 1..].rotate_right(1)
    branch.starts[largest + 1] = cut
    branch.part_count += 1
  }

  for lane in 0..branch.part_count {
    part = branch.span(lane)
    if part.size() > leaf_size {
      branch.divided |= u8(1) << lane
    } else {
      branch.set_bounds(lane, bounds_of(ads, part))
    }
  }

  branch
}

fn bounds_of(ads: AdTable, span: Span) -> Bounds {
  var bounds = Bounds.of(ads.at(span.start))
  for number in span.start + 1..span.end { bounds = bounds.union(Bounds.of(ads.at(u32(number)))) }
  bounds
}

// Where the curve crosses the middle of the smallest square, or half square, around a span's ads.
fn halfway(ads: AdTable, span: Span) -> u32 {
  require span.size() >= 2

  (first, last) = (ads.at(span.start), ads.at(span.end - 1))
  (x_bits, y_bits) = (u32(first.x ^ last.x).bit_width(), u32(first.y ^ last.y).bit_width())
  if x_bits > y_bits {
    span.partition_point(number => (ads.at(number).x >> (x_bits - 1)) & 1 == 0)
  } else if y_bits > 0 {
    span.partition_point(number => (ads.at(number).y >> (y_bits - 1)) & 1 == 0)
  } else {
    // Thousands of ads can share a cell, such as a postcode's center. They're in order of id, so
    // any cut lets a search skip some of them.
    span.start + u32(span.size() / 2)
  }
}
