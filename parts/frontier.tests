import ./ad_log { Ad }
import ./ad_table { AdTable }
import ./curve { curve_order }
import ./grid { Coordinate, Point }
import ./rank { before_all }

fn tree_of(points: [Point]) -> SquareTree {
  ads = List.filled_by(points.size, i => Ad { id: i, at: points[i] })
  SquareTree(AdTable(ads, curve_order(ads)), 1)
}

// Opens every square, down to single ads, and returns their ids in the order they were reached.
fn ids_reached(tree: SquareTree, origin: Origin, after: Rank, before: Rank?) -> List<Int> {
  var frontier = Frontier(tree, origin, after), ids = List<Int>()
  if before is some(rank) { frontier.narrow(rank) }
  frontier.open(0, 1.0)
  while frontier.next() is some(square) {
    match square.below {
      some(branch) => frontier.open(branch, 1.0)
      none => ids.push(tree.ads.id(square.span.start))
    }
  }

  ids
}

fn expect_reaches_just_those_between(points: [Point], origin: Origin, first: Size, last: Size) {
  ranks = List.filled_by(points.size, id => {
    Rank { squared_distance: origin.squared_distance(points[id]), id }
  })

  (after, before) = (ranks[first], ranks[last])
  expect ids_reached(tree_of(points), origin, after, before).sorted()
    == ranks.filter(rank => after.is_before(rank) and rank.is_before(before)).map(rank => rank.id)
}

test "just the ads between two ranks are reached" (
  points: List<Point>,
  origin: Origin,
  a: u8,
  b: u8,
) {
  if points.is_empty() { return }
  expect_reaches_just_those_between(points, origin, a % points.size, b % points.size)
}

// From the far corner, a float couldn't tell these cells apart.
test "ads at nearly equal distances are told apart" (
  cells: List<u8>,
  far: Coordinate,
  a: u8,
  b: u8,
) {
  if cells.is_empty() { return }
  points = cells.map(cell => Point { x: cell % 16 * 20, y: cell / 16 * 20 })
  or_near: Point? = each(none, Point { x: far, y: 0x7fff_ffff })
  origin = Origin { near: Point { x: 0x7fff_ffff, y: far }, or_near }
  expect_reaches_just_those_between(points, origin, a % points.size, b % points.size)
}

test "nearer ads are reached first, and those that share a cell in order of id" {
  points = List.filled_by(100, i => Point { x: i32(if i < 80 { 50 } else { 230 - i }), y: 7 })
  ids = ids_reached(tree_of(points), Origin { near: Point { x: 0, y: 7 } }, before_all, none)
  expect ids == List.filled_by(100, i => if i < 80 { i } else { 179 - i })
}

test "ads are reached from two points in turn" {
  points = List.filled_by(100, i => Point { x: i32(if i % 2 == 0 { i } else { 1000 - i }), y: 7 })
  origin = Origin { near: Point { x: 0, y: 7 }, or_near: Point { x: 1000, y: 7 } }
  expect ids_reached(tree_of(points), origin, before_all, none) == List.filled_by(100, i => i)
}
