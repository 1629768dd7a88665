import ./samples { ads_in }

fn expect_reads_back(ads: [Ad]) {
  packed = AdTable(ads, List.filled_by(ads.size, i => u32(i)).reversed())
  expect ads_in(packed) == ads.reversed()
}

test "ads are read back by their numbers" (ads: List<Ad>) { expect_reads_back(ads) }

test "ads are read back whatever the widths of their ranges" {
  (x, y) = (i32((1 << each(0, 1, 22, 31)) - 1), i32((1 << each(0, 9, 31)) - 1))
  (lowest, highest) = each((5, 5), (-3, 1 << 24), (-1, Int.max_value()))
  expect_reads_back([
    Ad { id: highest, at: Point { x, y } },
    Ad { id: each(lowest, Int.min_value()), at: Point { x: 0, y } },
    Ad { id: highest, at: Point { x, y: 0 } },
  ])
}
