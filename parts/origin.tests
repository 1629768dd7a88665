fn point(x: Int, y: Int) -> Point { Point { x: i32(x), y: i32(y) } }

test "a distance is from the nearer point, whichever comes first" {
  (home, work) = (point(0, 0), point(10, 0))
  origin = each(Origin { near: home, or_near: work }, Origin { near: work, or_near: home })
  expect [3, 5, 8, 14].map(x => origin.squared_distance(point(x, 1))) == [10, 26, 5, 17]
  expect Origin { near: home }.squared_distance(point(8, 1)) == 65
}

// The claims would allow bounds that are too loose to rule anything out.
test "a rectangle's bounds are those from the nearer point" {
  bounds = Bounds { low: point(2, 3), high: point(4, 5) }
  (home, work) = (point(0, 0), point(100, 0))
  origin = each(
    Origin { near: home },
    Origin { near: home, or_near: work },
    Origin { near: work, or_near: home },
  )

  expect origin.nearest(bounds) == 13 and origin.farthest(bounds) == 41
}
