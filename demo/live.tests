// These are all that a search can show. Ad 10 is in each, since its move is never half made.
const possible: List<List<Int>> = [
  [10, 20, 30, 40, 50],
  [10, 30, 40, 50],
  [30, 40, 50, 10],
  [30, 40, 50, 10, 60],
]

test "searches on other cores see whole changes, and no ad twice" with Ads = bicycles() {
  simulate(only: [], () => cores.each(3, core => {
    if core > 0 { expect possible.has(browse()) } else { trade() }
  }))

  expect browse() == [30, 40, 50, 10, 60]
}
