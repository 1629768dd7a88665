// A tree of the map's squares. Each branch divides a square into as many as eight parts, which a
// search measures all at once.

part proofs/squares

import parallel
import ./ad_log { Ad, have_different_ids }
import ./ad_table { AdTable }
import ./grid { Bounds, Coordinate, Point }
import ./span { Span }

pub const fan_out = 8

pub type Lane = Int where 0 <= it < fan_out

// A part is a smaller square, or half of one. Its bounds are those of its ads, which can be much
// tighter than its own edges, and its numbers go from its start to the next. The parts that are
// divided again have their bits set in divided, and consecutive branches from first_below.
pub data Branch {
  low_x: [Coordinate; fan_out] = [0; fan_out],
  low_y: [Coordinate; fan_out] = [0; fan_out],
  high_x: [Coordinate; fan_out] = [0; fan_out],
  high_y: [Coordinate; fan_out] = [0; fan_out],
  starts: [u32; fan_out + 1],
  first_below: u32 = 0,
  divided: u8 = 0,
  part_count: u8,
}

pub inline fn Branch.span(self, lane: Lane) -> Span {
  Span { start: @starts[lane], end: @starts[lane + 1] }
}

pub inline fn Branch.bounds(self, lane: Lane) -> Bounds {
  Bounds {
    low: Point { x: @low_x[lane], y: @low_y[lane] },
    high: Point { x: @high_x[lane], y: @high_y[lane] },
  }
}

// The branch that divides a part, if there is one.
pub inline fn Branch.below(self, lane: Lane) -> u32? {
  claim (result is not none) == @is_divided(lane)
  claim if result is some(below) { below == @below_at(lane) }

  if (@divided >> lane) & 1 == 0 { return none }
  @first_below + u32((@divided & ((u8(1) << lane) - 1)).count_ones())
}

pub spec fn Branch.is_divided(self, lane: Lane) -> Bool { (@divided >> lane) & 1 == 1 }

pub spec fn Branch.below_at(self, lane: Lane) -> Int {
  @first_below + divided_before(@divided, lane)
}

// Whether the parts share out a span between them, with none left over for the unused lanes.
pub spec fn Branch.divides(self, start: Int, end: Int) -> Bool {
  1 <= @part_count <= fan_out
    and @starts[0] == start
    and (every j in 0..fan_out + 1 {
      every i in 0..j { @starts[i] <= @starts[j] }
    })
    and every lane in @part_count..fan_out + 1 { @starts[lane] == end }
}

// Whether a part's bounds cover all its ads.
pub spec fn Branch.covers(self, lane: Lane, ads: [Ad]) -> Bool {
  are_inside(ads, @starts[lane], @starts[lane + 1], @bounds(lane))
}

pub spec fn are_inside(ads: [Ad], start: Int, end: Int, bounds: Bounds) -> Bool {
  every number in start..end { 0 <= number < ads.size and bounds.has(ads[number].at) }
}

fn Branch.set_bounds(edit self, lane: Lane, bounds: Bounds) {
  claim @has_parts_of(old self)
  claim every k in 0..fan_out {
    @bounds(k) == if k == lane { bounds } else { (old self).bounds(k) }
  }

  (@low_x[lane], @low_y[lane]) = (bounds.low.x, bounds.low.y)
  (@high_x[lane], @high_y[lane]) = (bounds.high.x, bounds.high.y)
}

fn Branch.whole_bounds(self) -> Bounds {
  claim every lane in 0..fan_out {
    every point: Point {
      if lane < @part_count and @bounds(lane).has(point) { result.has(point) }
    }
  }

  var bounds = @bounds(0)
  for lane in 1..@part_count { bounds = bounds.union(@bounds(lane)) }

  bounds
}

pub type LeafSize = Int where it >= 1

// The first branch divides the whole map, unless there are no ads.
pub type SquareTree { pub readonly ads: AdTable, pub readonly branches: List<Branch> }
  claim have_different_ids(@ads.all) and has_cells_by_id(@ads.all)
  claim if @branches.size == 0 { @ads.size == 0 } else { @branches[0].divides(0, @ads.size) }
  claim are_nested(@branches, @ads.size)

  // A square's bounds cover its ads.
  claim every branch in @branches {
    every lane in 0..fan_out { branch.covers(lane, @ads.all) }
  }

// Whether the ads of one cell are in order of id.
pub spec fn has_cells_by_id(ads: [Ad]) -> Bool {
  every i in 1..ads.size { ads[i - 1].at != ads[i].at or ads[i - 1].id <= ads[i].id }
}

// Whether each part that's divided again has a later branch, with just the part's ads.
pub spec fn are_nested(branches: [Branch], ad_count: Int) -> Bool {
  every at, branch in branches {
    branch.divides(branch.starts[0], branch.starts[fan_out])
      and branch.starts[fan_out] <= ad_count
      and every lane in 0..fan_out {
        if branch.is_divided(lane) {
          at < branch.below_at(lane) < branches.size
            and branches[branch.below_at(lane)].starts[0] == branch.starts[lane]
            and branches[branch.below_at(lane)].starts[fan_out] == branch.starts[lane + 1]
        }
      }
  }
}

// The ads must be in curve order. A part is divided if it has more than leaf_size of them.
pub fn SquareTree.new(take ads: AdTable, leaf_size: LeafSize) -> SquareTree {
  proved require have_different_ids(ads.all) and has_cells_by_id(ads.all)

  claim result.ads.all == ads.all

  var branches = nested_branches(ads, leaf_size)
  measure_divided(edit branches, ads.all)
  SquareTree { ads, branches }
}

// Divides the map a level at a time. Only the leaves get their bounds.
fn nested_branches(ads: AdTable, leaf_size: LeafSize) -> List<Branch> {
  claim if result.size == 0 { ads.size == 0 } else { result[0].divides(0, ads.size) }
  claim are_nested(result, ads.size) and every branch in result { branch.covers_leaves(ads.all) }

  var branches = List<Branch>(), level = List<Span>()
  if ads.size > 0 { level.push(Span { start: 0, end: ads.size }) }
  spec var spans = level
  while not level.is_empty() {
    invariant are_pending(branches, level, spans, ads.all)

    next = parallel.map(level, span => divide(ads, span, leaf_size))
    end = branches.size + level.size
    level.clear()
    for i, fresh in next {
      invariant branches.size + next.size - i == end and spans.size == end + level.size
      invariant are_pending(branches, spans[branches.size..], spans, ads.all)
        and spans[end..] == level
      invariant every k in i..next.size { next[k].is_made_for(spans[end - next.size + k], ads.all) }

      branch = Branch { ..fresh, first_below: u32(end + level.size) }
      spec known = level.size
      branch.list_divided(edit level)
      proof one_more_branch(branches, spans, ads.all, branch, level[known..])
      spec spans = spans + level[known..]
      branches.push(branch)
    }
  }

  branches
}

// Appends the spans of the parts that are divided again.
fn Branch.list_divided(self, edit spans: List<Span>) {
  claim spans.size >= old spans.size and spans[..old spans.size] == old spans
  claim @has_divided(spans[old spans.size..], fan_out)
  claim every span in spans[old spans.size..] {
    any lane in 0..fan_out { span.end == @starts[lane + 1] }
  }

  for lane in 0..fan_out {
    invariant spans.size == old spans.size + divided_before(@divided, lane)
      and spans[..old spans.size] == old spans
    invariant @has_divided(spans[old spans.size..], lane)

    if @below(lane) is not none { spans.push(@span(lane)) }
  }
}

// A branch comes after the one above it, so it's measured before it.
fn measure_divided(edit branches: [Branch], ads: ProofOnly<List<Ad>>) {
  proved require are_nested(branches, ads.size)
  proved require every branch in branches { branch.covers_leaves(ads) }

  claim every at, branch in branches { branch.has_parts_of((old branches)[at]) }
  claim every branch in branches {
    every lane in 0..fan_out { branch.covers(lane, ads) }
  }

  for at in reverse 0..branches.size {
    invariant every k, branch in branches { branch.has_parts_of((old branches)[k]) }
    invariant every k in at..branches.size {
      every lane in 0..fan_out { branches[k].covers(lane, ads) }
    }

    var branch = branches[at]
    for lane in 0..fan_out {
      invariant branch.has_parts_of(branches[at]) and branch.covers_leaves(ads)
      invariant every done in 0..lane { branch.covers(done, ads) }

      if branch.below(lane) is some(below) {
        bounds = branches[below].whole_bounds()
        proof parts_cover_whole(branches[below], ads, bounds)
        branch.set_bounds(lane, bounds)
      }
    }

    branches[at] = branch
  }
}

// Keeps halving the part with the most ads, and measures the parts that won't be divided again.
fn divide(ads: AdTable, span: Span, leaf_size: LeafSize) -> Branch {
  claim if span.end <= ads.size { result.is_made_for(span, ads.all) }

  var branch = Branch { starts: [span.end; fan_out + 1], part_count: 1 }
  branch.starts[0] = span.start
  while branch.part_count < fan_out {
    var largest: Lane = 0
    for lane in 1..fan_out {
      if branch.span(lane).size() > branch.span(largest).size() { largest = lane }
    }

    // Parts below a quarter of a leaf would only cost a search more steps.
    if branch.span(largest).size() <= leaf_size.ceil_div(4) { break }
    cut = halfway(ads, branch.span(largest))
    branch.starts[largest + 1..].rotate_right(1)
    branch.starts[largest + 1] = cut
    branch.part_count += 1
  }

  for lane in 0..branch.part_count {
    invariant branch.divides(span.start, span.end)
    invariant every done in 0..fan_out {
      done >= lane or branch.is_divided(done) or branch.covers(done, ads.all)
    }

    part = branch.span(lane)
    if part.size() > leaf_size {
      branch.divided |= u8(1) << lane
    } else {
      branch.set_bounds(lane, bounds_of(ads, part))
    }
  }

  branch
}

fn bounds_of(ads: AdTable, span: Span) -> Bounds {
  claim are_inside(ads.all, span.start, span.end, result)

  var bounds = Bounds.of(ads.at(span.start))
  for number in span.start + 1..span.end { bounds = bounds.union(Bounds.of(ads.at(u32(number)))) }

  bounds
}

// Where the curve crosses the middle of the smallest square, or half square, around a span's ads.
fn halfway(ads: AdTable, span: Span) -> u32 {
  require span.size() >= 2

  claim span.start <= result <= span.end

  (first, last) = (ads.at(span.start), ads.at(span.end - 1))
  (x_bits, y_bits) = (u32(first.x ^ last.x).bit_width(), u32(first.y ^ last.y).bit_width())
  if x_bits > y_bits {
    span.partition_point(number => (ads.at(number).x >> (x_bits - 1)) & 1 == 0)
  } else if y_bits > 0 {
    span.partition_point(number => (ads.at(number).y >> (y_bits - 1)) & 1 == 0)
  } else {
    // Thousands of ads can share a cell, such as a postcode's center. They're in order of id, so
    // any cut lets a search skip some of them.
    span.start + u32(span.size() / 2)
  }
}
