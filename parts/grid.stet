// Points, distances and the Z-order curve.

must not panic

// A side of 2^31 cells is the longest for which every squared distance fits in an Int.
pub type Coordinate = i32 where it >= 0

pub data Point { x: Coordinate, y: Coordinate }

pub fn Point.squared_distance(self, other: Point) -> Int {
  claim result == (@x - other.x) * (@x - other.x) + (@y - other.y) * (@y - other.y)

  squared_length(Int(@x) - other.x, Int(@y) - other.y)
}

type Offset = Int where -(1 << 31) < it < 1 << 31

fn squared_length(across: Offset, up: Offset) -> Int { across * across + up * up }

// The point's place along the Z-order curve: the bits of x and y in turn, with x's lowest last.
pub fn Point.z_order(self) -> Int { Int(spread(@x) | (spread(@y) << 1)) }

// Moves bit k to bit 2k.
fn spread(coordinate: Coordinate) -> u64 {
  claim result < 1 << 61

  var bits = u64(coordinate)
  bits = (bits | (bits << 16)) & 0x0000_ffff_0000_ffff
  bits = (bits | (bits << 8)) & 0x00ff_00ff_00ff_00ff
  bits = (bits | (bits << 4)) & 0x0f0f_0f0f_0f0f_0f0f
  bits = (bits | (bits << 2)) & 0x3333_3333_3333_3333
  (bits | (bits << 1)) & 0x5555_5555_5555_5555
}

// The map's squares of one level have sides of 2^level cells.
pub type Level = Int where 0 <= it <= 31

spec fn share_square(a: Point, b: Point, level: Level) -> Bool {
  a.x >> level == b.x >> level and a.y >> level == b.y >> level
}

// The curve never comes back to a square that it has left, so ads that are numbered along it give
// each square a consecutive range of numbers.
pub proof fn squares_are_consecutive(first: Point, between: Point, last: Point, level: Level) {
  require share_square(first, last, level)
  require first.z_order() <= between.z_order() <= last.z_order()

  claim share_square(first, between, level) by bits
}

// A rectangle, which includes its edges.
pub data Bounds { low: Point, high: Point }

pub spec fn Bounds.has(self, point: Point) -> Bool {
  @low.x <= point.x <= @high.x and @low.y <= point.y <= @high.y
}

pub fn Bounds.of(point: Point) -> Bounds {
  claim result.has(point)

  Bounds { low: point, high: point }
}

pub fn Bounds.union(self, other: Bounds) -> Bounds {
  claim every point: Point {
    if @has(point) or other.has(point) { result.has(point) }
  }

  Bounds {
    low: Point { x: min(@low.x, other.low.x), y: min(@low.y, other.low.y) },
    high: Point { x: max(@high.x, other.high.x), y: max(@high.y, other.high.y) },
  }
}

// The squared distance to the rectangle's nearest point.
pub fn Bounds.nearest(self, origin: Point) -> Int {
  claim every point: Point {
    if @has(point) { result <= origin.squared_distance(point) }
  }

  across = max(max(Int(@low.x) - origin.x, Int(origin.x) - @high.x), 0)
  up = max(max(Int(@low.y) - origin.y, Int(origin.y) - @high.y), 0)
  prove every point: Point {
    if @has(point) { across * across + up * up <= origin.squared_distance(point) }
  } by {
    // Along each axis, the point is at least as far away as the gap to the rectangle.
    squares_grow(across, origin.x - point.x)
    squares_grow(up, origin.y - point.y)
  }

  squared_length(across, up)
}

// The squared distance to the rectangle's farthest corner.
pub fn Bounds.farthest(self, origin: Point) -> Int {
  claim every point: Point {
    if @has(point) { result >= origin.squared_distance(point) }
  }

  across = max(Int(origin.x) - @low.x, Int(@high.x) - origin.x)
  up = max(Int(origin.y) - @low.y, Int(@high.y) - origin.y)
  prove every point: Point {
    if @has(point) { across * across + up * up >= origin.squared_distance(point) }
  } by {
    squares_grow(origin.x - point.x, across)
    squares_grow(origin.y - point.y, up)  // Neither axis goes past the farther edge.
  }

  squared_length(across, up)
}

proof fn squares_grow(a: Int, b: Int) {
  claim if max(a, -a) <= max(b, -b) { a * a <= b * b }
}
