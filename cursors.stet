// Cursors, and the links that they travel as.

part of nearads

// Where a page ended, and when its search began. It holds a distance and an id, and no ad number,
// so it stays good when the index is rebuilt.
pub type Cursor { near: Point, or_near: Point? = none, last: Rank, began: Time = 0 }
  claim @last.squared_distance >= 0

Cursor is Equal

// Whether a query has the cursor's points, in the same order.
pub spec fn Cursor.is_for(self, query: Query) -> Bool {
  @near == query.near and @or_near == query.or_near
}

// The index's time at the search's first page.
pub spec fn Cursor.start(self) -> Int { @began }

// Whether a hit belongs on the cursor's page or an earlier one.
pub spec fn Cursor.has_passed(self, hit: Hit) -> Bool {
  (hit.squared_distance, hit.id) <= (@last.squared_distance, @last.id)
}

// The text is safe in a URL. It isn't secret or signed: it shows the points, and a forged cursor
// only starts the same search at another distance or time. With one point, a time of 0 is left out,
// as it was before ads could change.
Cursor is Shown {
  fn text(self) -> Text {
    if @or_near is some(other) {
      return "{@near.x}_{@near.y}_{@last.squared_distance}_{@last.id}_{@began}_{other.x}_{other.y}"
    }

    if @began == 0 {
      return "{@near.x}_{@near.y}_{@last.squared_distance}_{@last.id}"
    }

    "{@near.x}_{@near.y}_{@last.squared_distance}_{@last.id}_{@began}"
  }
}

// Reads a cursor's text, or returns none if it isn't one.
pub fn Cursor.parse(text: Str) -> Cursor? {
  claim never panics

  match text.split('_').list() {
    [x, y, distance, id] => Cursor.of_parts(x, y, distance, id, 0)
    [x, y, distance, id, began] =>
      Cursor.of_parts(x, y, distance, id, try Time.of(try began.to_int()))
    [x, y, distance, id, began, other_x, other_y] => {
      cursor = try Cursor.of_parts(x, y, distance, id, try Time.of(try began.to_int()))
      Cursor { ..cursor, or_near: try parse_point(other_x, other_y) }
    }
    else => none
  }
}

fn Cursor.of_parts(x: Str, y: Str, distance: Str, id: Str, began: Time) -> Cursor? {
  near = try parse_point(x, y)
  last = Rank { squared_distance: try distance.to_int(), id: try id.to_int() }
  if last.squared_distance < 0 { return none }
  Cursor { near, last, began }
}

fn parse_point(x: Str, y: Str) -> Point? {
  Point { x: try Coordinate.of(try x.to_int()), y: try Coordinate.of(try y.to_int()) }
}
