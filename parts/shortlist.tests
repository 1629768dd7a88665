import ./ad_log { Ad }
import ./rank { before_all }

const edge = 0x7fff_ffff

// From the far corner, the cells on a diagonal are at nearly equal distances, and have the same
// key.
test "the best hits are those that a plain sort puts first" (
  drawn: List<(u8, i8)>,
  picks: (u8, u8),
) {
  near = each(Point { x: 0, y: 0 }, Point { x: edge, y: edge })
  or_near: Point? = each(none, Point { x: 3, y: 2 })
  origin = Origin { near, or_near }
  ads = List.filled_by(drawn.size, i => {
    (cell, id) = drawn[i]
    Ad { id: Int(id) * drawn.size + i, at: Point { x: cell % 4, y: cell / 4 % 4 } }
  })

  all = ads
    .map(ad => Hit { id: ad.id, at: ad.at, squared_distance: origin.squared_distance(ad.at) })
    .sorted_by(hit => (hit.squared_distance, hit.id))

  (passed, count) = (picks.0 % (all.size + 1), 1 + picks.1 % 8)
  numbers = List.filled_by(ads.size, i => u32(i))
  packed = AdTable(ads, numbers)
  var best =
    Shortlist(packed, origin, if passed == 0 { before_all } else { all[passed - 1].rank() }, count)
  for some_numbers in numbers.chunks(each(1, 5, 100)) { best.offer(some_numbers) }
  expect best.into_hits() == all[passed..].first_items(count)
}
