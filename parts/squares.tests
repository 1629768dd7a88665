import ./curve { curve_order }

fn tree_of(points: [Point], leaf_size: LeafSize) -> SquareTree {
  ads = List.filled_by(points.size, i => Ad { id: -i, at: points[i] })
  SquareTree(AdTable(ads, curve_order(ads)), leaf_size)
}

fn expect_sound(tree: SquareTree) {
  all = List.filled_by(tree.ads.size, number => tree.ads.get(u32(number)))
  expect all.map(ad => (ad.at.z_order(), ad.id)).is_sorted()
  expect (tree.squares.first()?.span.size() else 0) == tree.ads.size
  for square in tree.squares {
    ads = all[square.span.start..square.span.end]
    (xs, ys, ids) = (ads.map(ad => ad.at.x), ads.map(ad => ad.at.y), ads.map(ad => ad.id))
    expect square.bounds.low.x == xs.min() and square.bounds.high.x == xs.max()
    expect square.bounds.low.y == ys.min() and square.bounds.high.y == ys.max()
    expect square.lowest_id == ids.min() and square.highest_id == ids.max()
    expect (square.child_count == 0) == (ads.size <= tree.leaf_size)

    var covered = square.span.start
    for child in tree.squares[square.first_child..][..square.child_count] {
      expect child.span.start == covered and child.span.size() < ads.size
      covered = child.span.end
    }

    expect square.child_count == 0 or covered == square.span.end
  }
}

test "children divide their parent's ads, and each square fits its own" (points: List<Point>) {
  expect_sound(tree_of(points, each(1, 3)))
}

test "a full grid is split into its quarters" {
  tree = tree_of(List.filled_by(16, i => Point { x: i32(8 + i % 4), y: i32(i / 4) }), 4)
  expect_sound(tree)
  corners = tree.squares.map(square => (square.bounds.low.x, square.bounds.low.y))
  expect corners == [(8, 0), (8, 0), (10, 0), (8, 2), (10, 2)]
}

test "ads that share a cell are split by id" {
  tree = tree_of(List.filled(8, Point { x: 5, y: 5 }), 2)
  expect_sound(tree)
  expect tree.squares.map(square => square.lowest_id) == [-7, -7, -5, -3, -1]
}
