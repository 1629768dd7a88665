// Cursors, and the links that they travel as. A link is numbers with _ between them, in one of
// three forms:
//
//   x_y_distance_id             One point, in a search that began at time 0
//   x_y_distance_id_began       One point, in a search that began later
//   x_y_distance_id_began_x_y   Two points, the second of which comes last
//
// The squared distance and the id are those of the page's last hit. began is how many posts and
// moves the index had had at the search's first page. People keep links, so every form has to stay
// readable.

part of nearads

// Where a page ended, and when its search began. It holds a distance and an id, and no ad number,
// so it stays good when the index is rebuilt.
pub type Cursor { origin: Origin, last: Rank, began: Time = 0 }
  claim @last.squared_distance >= 0

Cursor is Equal

// Whether a query has the cursor's points, in the same order.
pub spec fn Cursor.is_for(self, query: Query) -> Bool {
  @origin.near == query.near and @origin.or_near == query.or_near
}

// The index's time at the search's first page.
pub spec fn Cursor.start(self) -> Int { @began }

// Whether a hit belongs on the cursor's page or an earlier one.
pub spec fn Cursor.has_passed(self, hit: Hit) -> Bool {
  (hit.squared_distance, hit.id) <= (@last.squared_distance, @last.id)
}

// The text is safe in a URL. It isn't secret or signed: it shows the points, and a forged cursor
// only starts the same search at another distance or time.
Cursor is Shown {
  fn text(self) -> Text {
    (near, distance, id) = (@origin.near, @last.squared_distance, @last.id)
    match @origin.or_near {
      none if @began == 0 => "{near.x}_{near.y}_{distance}_{id}"
      none => "{near.x}_{near.y}_{distance}_{id}_{@began}"
      some(other) => "{near.x}_{near.y}_{distance}_{id}_{@began}_{other.x}_{other.y}"
    }
  }
}

// Reads a cursor's text, or returns none if it isn't one.
pub fn Cursor.parse(text: Str) -> Cursor? {
  claim never panics

  fields = text.split('_').list()
  or_near: Point? = match fields.size {
    4 | 5 => none
    7 => try parse_point(fields[5], fields[6])
    else => return none
  }

  Cursor {
    origin: Origin { near: try parse_point(fields[0], fields[1]), or_near },
    last: try parse_rank(fields[2], fields[3]),
    began: if fields.get(4) is some(time) { try Time.of(try time.to_int()) } else { 0 },
  }
}

fn parse_rank(distance: Str, id: Str) -> Rank? {
  rank = Rank { squared_distance: try distance.to_int(), id: try id.to_int() }
  if rank.squared_distance < 0 { none } else { rank }
}

fn parse_point(x: Str, y: Str) -> Point? {
  Point { x: try Coordinate.of(try x.to_int()), y: try Coordinate.of(try y.to_int()) }
}
