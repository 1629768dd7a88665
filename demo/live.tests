fn trade_in_both() {
  var spare = bicycles()
  change_both(edit spare, index => index.remove(20))
  expect change_both(edit spare, index => index.remove(20)) fails UnknownId { id: 20 }
  change_both(edit spare, index => index.edit(10, Point { x: 6, y: 0 }, ["bicycle", "cheap"]))
  change_both(edit spare, index => index.post(60, Point { x: 7, y: 0 }, ["bicycle"]))
}

// These are all that a search can show. Ad 10 is in each, since its move is never half made.
const possible: List<List<Int>> = [
  [10, 20, 30, 40, 50],
  [10, 30, 40, 50],
  [30, 40, 50, 10],
  [30, 40, 50, 10, 60],
]

test "searches on other cores see whole changes, and no ad twice"
    with Ads = Board { index: bicycles() } {
  has_spare = each(false, true)
  simulate(only: [], () => cores.each(3, core => {
    if core > 0 {
      expect possible.has(browse())
    } else if has_spare {
      trade_in_both()
    } else {
      trade()
    }
  }))

  expect browse() == [30, 40, 50, 10, 60]
}

test "a refused call changes nothing, then or later" with Ads = Board { index: bicycles() } {
  var spare = bicycles()
  expect change_both(edit spare, index => {
    index.remove(10)
    index.remove(99)
  }) fails UnknownId { id: 99 }
  expect browse() == [10, 20, 30, 40, 50]
  for (sold, left) in [(50, "[10, 20, 30, 40]"), (40, "[10, 20, 30]"), (30, "[10, 20]")] {
    change_both(edit spare, index => index.remove(sold))
    expect "{browse()}" == left
  }
}
