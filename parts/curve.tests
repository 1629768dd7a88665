import ./grid { Point }

fn expect_in_order(ads: [Ad]) {
  order = curve_order(ads, each(1, 3, 1000))
  expect order.sorted() == List.filled_by(ads.size, i => u32(i))
  expect order.map(position => (ads[position].at.z_order(), ads[position].id)).is_sorted()
}

test "ads are numbered along the curve, and then by id" (ads: List<Ad>) { expect_in_order(ads) }

// With an ad in the far corner, the keys have no room to tell the others' cells apart.
test "close ads are in order, on a small map or a large one" (cells: List<(u8, i8)>) {
  var ads = cells.map(((cell, id)) => Ad { id, at: Point { x: 64 + cell % 3, y: cell / 3 % 3 } })
  if each(false, true) {
    ads.push(Ad { id: 0, at: Point { x: 0x7fff_ffff, y: 0x7fff_ffff } })
  }

  expect_in_order(ads)
}
