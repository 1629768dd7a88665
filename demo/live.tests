fn trade_in_both() {
  var spare = bicycles()
  change_both(edit spare, :remove(20))
  expect change_both(edit spare, :remove(20)) fails :unknown_id
  change_both(edit spare, :replace(Ad {
    id: 10,
    at: Point { x: 6, y: 0 },
    words: ["bicycle", "cheap"],
  }))

  change_both(edit spare, :post(Ad { id: 60, at: Point { x: 7, y: 0 }, words: ["bicycle"] }))
}

// These are all that a search can show. Ad 10 is in each, since its move is never half made.
const possible: List<List<Int>> = [
  [10, 20, 30, 40, 50],
  [10, 30, 40, 50],
  [30, 40, 50, 10],
  [30, 40, 50, 10, 60],
]

test "searches on other cores see whole changes, and no ad twice"
    with Ads = Board { index: bicycles() } {
  has_spare = each(false, true)
  simulate(only: [], () => cores.each(3, core => {
    if core > 0 {
      expect possible.has(browse())
    } else if has_spare {
      trade_in_both()
    } else {
      trade()
    }
  }))

  expect browse() == [30, 40, 50, 10, 60]
}

test "a refused call changes nothing, then or later" with Ads = Board { index: bicycles() } {
  var spare = bicycles()
  expect change_both(edit spare, :remove(99)) fails :unknown_id
  expect browse() == [10, 20, 30, 40, 50]
  for (sold, left) in [(50, "[10, 20, 30, 40]"), (40, "[10, 20, 30]"), (30, "[10, 20]")] {
    change_both(edit spare, :remove(sold))
    expect "{browse()}" == left
  }
}
