// Where a search measures from: one point, or the nearer of two.

must not panic

import ./grid { Bounds, Point }

pub data Origin { near: Point, or_near: Point? = none }

pub inline fn Origin.squared_distance(self, point: Point) -> Int {
  distance = @near.squared_distance(point)
  other = @or_near else return distance
  min(distance, other.squared_distance(point))
}

// The squared distance to a rectangle's nearest point.
pub inline fn Origin.nearest(self, bounds: Bounds) -> Int {
  claim every point: Point {
    if bounds.has(point) { result <= @squared_distance(point) }
  }

  distance = bounds.nearest(@near)
  other = @or_near else return distance
  min(distance, bounds.nearest(other))
}

// A squared distance that none of a rectangle's points is beyond. One that lies between two points
// may not reach it, since each of its corners can be near one of them.
pub inline fn Origin.farthest(self, bounds: Bounds) -> Int {
  claim every point: Point {
    if bounds.has(point) { result >= @squared_distance(point) }
  }

  distance = bounds.farthest(@near)
  other = @or_near else return distance
  min(distance, bounds.farthest(other))
}
