const edge = 0x7fff_ffff

test "the curve draws a Z through each square" {
  rows = List.filled_by(4, y => List.filled_by(4, x => Point { x: i32(x), y: i32(y) }.z_order()))
  expect rows == [[0, 1, 4, 5], [2, 3, 6, 7], [8, 9, 12, 13], [10, 11, 14, 15]]
  expect Point { x: edge, y: edge }.z_order() == (1 << 62) - 1
}

test "the distance between opposite corners is exact" {
  corner = Point { x: edge, y: edge }
  expect Point { x: 0, y: 0 }.squared_distance(corner) == 9_223_372_028_264_841_218
}

// The claims would allow bounds that are too loose to rule anything out.
test "a rectangle's bounds are those of its nearest and farthest cells" {
  bounds = Bounds.of(Point { x: 2, y: 5 }).union(Bounds.of(Point { x: 4, y: 3 }))
  origin = Point { x: i32(each(0..8)), y: i32(each(0..8)) }
  distances = List.filled_by(9, i => {
    origin.squared_distance(Point { x: i32(2 + i % 3), y: i32(3 + i / 3) })
  })

  expect bounds.nearest(origin) == distances.min()
  expect bounds.farthest(origin) == distances.max()
}
