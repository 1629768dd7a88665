import ./ad_log { Ad }
import ./curve { curve_order }
import ./samples { ads_in }

fn tree_of(points: [Point], leaf_size: LeafSize) -> SquareTree {
  ads = List.filled_by(points.size, i => Ad { id: -i, at: points[i] })
  SquareTree(AdTable(ads, curve_order(ads)), leaf_size)
}

fn whole_span(branch: Branch) -> Span {
  Span { start: branch.starts[0], end: branch.starts[branch.part_count] }
}

fn expect_sound(tree: SquareTree, leaf_size: LeafSize) {
  all = ads_in(tree.ads)
  expect all.map(ad => (ad.at.z_order(), ad.id)).is_sorted()
  expect (tree.branches.first().map(root => whole_span(root).size()) else 0) == all.size
  for branch in tree.branches {
    for lane in 0..branch.part_count {
      (span, bounds) = (branch.span(lane), branch.bounds(lane))
      ads = all[span.start..span.end]
      (xs, ys) = (ads.map(ad => ad.at.x), ads.map(ad => ad.at.y))
      expect bounds.low.x == xs.min() and bounds.high.x == xs.max()
      expect bounds.low.y == ys.min() and bounds.high.y == ys.max()
      expect (branch.below(lane) is none) == (ads.size <= leaf_size)
      if branch.below(lane) is some(below) {
        expect whole_span(tree.branches[below]) == span and span.size() < whole_span(branch).size()
      }
    }
  }
}

test "parts divide their branch's ads, and each part fits its own" (points: List<Point>) {
  leaf_size = each(1, 3)
  expect_sound(tree_of(points, leaf_size), leaf_size)
}

test "a full grid is split into the halves of its quarters" {
  tree = tree_of(List.filled_by(16, i => Point { x: i32(8 + i % 4), y: i32(i / 4) }), 4)
  expect_sound(tree, 4)
  expect tree.branches[0].low_x == [8, 8, 10, 10, 8, 8, 10, 10]
  expect tree.branches[0].low_y == [0, 1, 0, 1, 2, 3, 2, 3]
}

test "ads that share a cell are split by id" {
  tree = tree_of(List.filled(24, Point { x: 5, y: 5 }), 2)
  expect_sound(tree, 2)
  expect tree.branches[0].starts == [0, 3, 6, 9, 12, 15, 18, 21, 24]
}
