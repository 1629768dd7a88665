type SmallId = Int where -9 <= it <= 9

test "an id is taken once it's been added, in any order" (
  rising: List<SmallId>,
  rest: List<SmallId>,
) {
  var log = AdLog(), taken = Set<Int>()
  for id in rising.sorted() + rest {
    if not taken.has(id) { log.add(Ad { id, at: Point { x: 0, y: 0 } }) }
    taken.add(id)
    for other in -10..=10 { expect log.has(other) == taken.has(other) }
  }
}
