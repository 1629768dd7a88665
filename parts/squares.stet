// A tree of the map's squares.

import ./ad_log { Ad }
import ./ad_table { AdTable }
import ./grid { Bounds, Point }
import ./rank { Rank }
import ./span { Span }

// The bounds are those of the square's ads, which can be much tighter than its own edges.
pub data Square {
  span: Span,
  bounds: Bounds,
  lowest_id: Int,
  highest_id: Int,
  first_child: Size = 0,
  child_count: u8 = 0,
}

pub spec fn Square.covers(self, ad: Ad) -> Bool {
  @bounds.has(ad.at) and @lowest_id <= ad.id <= @highest_id
}

pub spec fn rank_of(ad: Ad, origin: Point) -> Rank {
  Rank { squared_distance: origin.squared_distance(ad.at), id: ad.id }
}

// No ad in the square ranks before this.
pub fn Square.best_rank(self, origin: Point) -> Rank {
  claim every ad: Ad {
    if @covers(ad) { not rank_of(ad, origin).is_before(result) }
  }

  Rank { squared_distance: @bounds.nearest(origin), id: @lowest_id }
}

// No ad in the square ranks after this.
pub fn Square.worst_rank(self, origin: Point) -> Rank {
  claim every ad: Ad {
    if @covers(ad) { not result.is_before(rank_of(ad, origin)) }
  }

  Rank { squared_distance: @bounds.farthest(origin), id: @highest_id }
}

pub type LeafSize = Int where it >= 1

// The first square is the root, unless there are no ads.
pub type SquareTree {
  pub readonly ads: AdTable,
  pub readonly squares: List<Square>,
  pub readonly leaf_size: LeafSize,
}

// The ads must be in curve order. A square is split if it has more than leaf_size of them.
pub fn SquareTree.new(take ads: AdTable, leaf_size: LeafSize) -> SquareTree {
  var squares = List<Square>()
  if ads.size > 0 {
    squares.push(unmeasured(ads, Span { start: 0, end: ads.size }))
  }

  var next = 0
  while next < squares.size {
    if squares[next].span.size() > leaf_size {
      quarters = split(ads, squares[next].span)
      squares[next].first_child = squares.size
      squares[next].child_count = u8(quarters.size)
      for span in quarters { squares.push(unmeasured(ads, span)) }
    }

    next += 1
  }

  // Children come after their parent, so they're measured before it.
  for at in reverse 0..squares.size { squares[at] = measured(squares[at], squares, ads) }
  SquareTree { ads, squares, leaf_size }
}

// A square that so far covers only its first ad.
fn unmeasured(ads: AdTable, span: Span) -> Square {
  ad = ads.get(span.start)
  Square { span, bounds: Bounds.of(ad.at), lowest_id: ad.id, highest_id: ad.id }
}

fn measured(take square: Square, squares: [Square], ads: AdTable) -> Square {
  if square.child_count == 0 {
    for number in square.span.start..square.span.end {
      ad = ads.get(u32(number))
      square.widen(Bounds.of(ad.at), ad.id, ad.id)
    }
  }

  for child in squares[square.first_child..][..square.child_count] {
    square.widen(child.bounds, child.lowest_id, child.highest_id)
  }

  square
}

fn Square.widen(edit self, bounds: Bounds, lowest_id: Int, highest_id: Int) {
  @bounds = @bounds.union(bounds)
  @lowest_id = min(@lowest_id, lowest_id)
  @highest_id = max(@highest_id, highest_id)
}

// Returns the quarters that have ads, of the smallest square around the span's. So there are at
// least two.
fn split(ads: AdTable, span: Span) -> List<Span> {
  require span.size() >= 2

  differing = u64(ads.at(span.start).z_order() ^ ads.at(span.end - 1).z_order())
  var quarters = List<Span>(), start = span.start
  for quarter in 0..4 {
    count = if differing == 0 {
      // Thousands of ads can share a cell, such as a postcode's center. They're in order of id, so
      // any cut lets a search skip some of them.
      span.size() * (quarter + 1) / 4
    } else {
      shift = (differing.bit_width() - 1) / 2 * 2
      span.partition_point(number => (ads.at(number).z_order() >> shift) & 3 <= quarter)
        - span.start
    }

    end = span.start + u32(count)
    if start < end { quarters.push(Span { start, end }) }
    start = end
  }

  quarters
}
