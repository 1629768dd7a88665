// These run the server on a simulated network, and call it as a site would.
import server/scenarios { anonymous }

with scenarios

fn bike(id: Int, x: Int) -> Ad { Ad { id, x: i32(x), y: 0, words: ["bike"] } }

// Returns the change's number, without waiting for it to be made.
fn give(change: Change) -> Int {
  reply = match change {
    :post(ad) => anonymous().post("/ads", json.encode(ad))
    :edit(ad) => anonymous().put("/ads", json.encode(ad))
    :remove(id) => anonymous().delete("/ads/{id}")
  }

  expect reply.status() == 202
  reply.int_at("number")
}

const made = `{"state":"made"}`
const unknown_id = `{"state":"refused","why":"unknown_id"}`
const taken_id = `{"state":"refused","why":"taken_id"}`

fn outcome_of(number: Int) -> Text { anonymous().get("/changes/{number}").body }

fn make(change: Change) { expect outcome_of(give(change)) == made }

fn found_by(asked: Str) -> Found {
  json.decode<Found>(anonymous().get("/ads?x=0&y=0&{asked}").body)
}

fn page(limit: Int, after: Str = "") -> Found { found_by("word=bike&limit={limit}&after={after}") }

// The ids on all the pages of one search.
fn browse() -> List<Int> {
  var found = page(2), ids = found.ids
  while found.next is some(link) {
    found = page(2, link)
    ids.extend(found.ids)
  }

  ids
}

test "a refused change alters no answer, then or later" {
  scenarios.run(main, () => {
    expect outcome_of(give(:remove(99))) == unknown_id
    expect browse() == [10, 20, 30, 40, 50]
    make(:remove(50))
    expect browse() == [10, 20, 30, 40]
    make(:remove(40))
    expect browse() == [10, 20, 30]
    make(:remove(30))
    expect browse() == [10, 20]
  })
}

test "changes take effect in the order accepted, and each has its own outcome" {
  scenarios.run(main, () => {
    changes: List<Change> = [:remove(20), :remove(20), :post(bike(10, 9)), :post(bike(20, 6))]
    numbers = changes.map(change => give(change))
    expect numbers.map(number => outcome_of(number)) == [made, unknown_id, taken_id, made]
    expect browse() == [10, 30, 40, 50, 20]
  })
}

test "a link works in either copy" {
  scenarios.run(main, () => {
    first = page(2)
    expect first.ids == [10, 20]
    for change in [Change.edit(bike(10, 6)), :post(bike(60, 7)), :remove(30)] { make(change) }
    expect page(2, first.next else "") == Found { ids: [40, 50], next: none }
    expect page(5).ids == [20, 40, 50, 10, 60]
  })
}

test "an id can be negative, and a word can have a space and an accent" {
  scenarios.run(main, () => {
    make(:post(Ad { id: -7, x: 0, y: 2, words: ["bike", "são paulo"] }))
    expect found_by("word=bike&limit=2") == Found { ids: [10, -7], next: "0_0_4_-7_1" }
    expect found_by("word=s%C3%A3o%20paulo").ids == [-7] and found_by("word=s%C3%A3o").ids == []
    expect found_by("word=bike&without=s%C3%A3o%20paulo").ids == [10, 20, 30, 40, 50]
  })
}

test "a page has 20 ads unless a search asks for up to 1,000" {
  scenarios.run(main, () => {
    for id in 101..=116 { make(:post(Ad { id, x: 6, y: 0, words: [] })) }
    all = [10, 20, 30, 40, 50] + List.filled_by(16, i => 101 + i)
    expect found_by("") == Found { ids: all[..20], next: "0_0_36_115_16" }
    expect found_by("after=0_0_36_115_16") == Found { ids: [116], next: none }
    expect found_by("limit=1000") == Found { ids: all, next: none }
    expect anonymous().get("/ads?x=0&y=0&limit=1001").status() == 400
  })
}

// These are all that a search can show. Ad 10 is in each, since its move is never half made.
const possible: List<List<Int>> = [
  [10, 20, 30, 40, 50],
  [10, 30, 40, 50],
  [30, 40, 50, 10],
  [30, 40, 50, 10, 60],
]

fn trade() {
  make(:remove(20))
  expect outcome_of(give(:remove(20))) == unknown_id
  make(:edit(Ad { ..bike(10, 6), words: ["bike", "cheap"] }))
  make(:post(bike(60, 7)))
}

test "searches see whole changes, and no ad twice" {
  scenarios.run(main, () => {
    simulate(only: [], () => tasks.each_index(3, client => {
      if client > 0 { expect possible.has(browse()) } else { trade() }
    }))

    expect browse() == [30, 40, 50, 10, 60]
  })
}

// With few ids, drawn changes often meet the same ad. Ad 60 isn't there at first.
type Few = Int where 4 <= it <= 6
type Drawn = post(Few, Few) | edit(Few, Few) | remove(Few)
type Turns = List<Drawn> where it.size <= 5

fn Drawn.change(self) -> Change {
  match self {
    :post(id, x) => :post(bike(10 * id, x))
    :edit(id, x) => :edit(bike(10 * id, x))
    :remove(id) => :remove(10 * id)
  }
}

// Makes a change to a plain map from ids to distances, and returns its outcome.
fn plain_outcome(edit ads: Map<Int, Int>, change: Change) -> Str {
  match change {
    :post(ad) => if ads.has(ad.id) { return taken_id } else { ads[ad.id] = ad.x }
    :edit(ad) => if ads.has(ad.id) { ads[ad.id] = ad.x } else { return unknown_id }
    :remove(id) => if ads.swap_remove(id) is none { return unknown_id }
  }

  made
}

test "changes from several callers at once are each made once or refused, in order of number" (
  callers: [Turns; 3],
) {
  set_time_limit(120s)
  scenarios.run(main, () => {
    given = tasks.map(callers, turns => turns.map(turn => (give(turn.change()), turn.change())))
    var ads = Map.of([1, 2, 3, 4, 5], x => (10 * x, x))
    for turn, (number, change) in given.flatten().sorted_by(pair => pair.0) {
      expect number == turn and outcome_of(number) == plain_outcome(edit ads, change)
    }

    // A sale swaps the copies, so this searches both.
    for sold in [10, 20] {
      expect browse() == ads.map((id, x) => (x, id)).sorted().map(pair => pair.1)
      make(:remove(sold))
      _ = ads.swap_remove(sold)
    }
  })
}

test "a bad request is refused, and isn't taken for a change" {
  scenarios.run(main, () => {
    for query in ["x=-1&y=0", "x=0&y=0&limit=0", "x=0&y=0&after=x", "x=1&y=0&after=0_0_4_20"] {
      expect anonymous().get("/ads?{query}").status() == 400
    }

    expect anonymous().post("/ads", `{"id":1,"x":-1,"y":0,"words":[]}`).status() == 400
    for number in [-1, 0, Int.min_value(), Int.max_value()] {
      expect anonymous().get("/changes/{number}").status() == 404
    }
  })
}

test "a full line accepts no change, and only the oldest outcomes are forgotten" {
  var desk = DeskState { max_waiting: 2, max_outcomes: 2 }
  expect [7, 8, 9].map(id => desk.accept(:remove(id))?.number) == [0, 1, none]
  expect desk.next() == :remove(7)
  expect desk.accept(:remove(9))?.number == 2
  desk.settle(Outcome { state: :made })
  desk.settle(Outcome { state: :refused, why: :unknown_id })
  expect [0, 1, 2, 3].map(n => desk.outcome(n)?.state) == [:made, :refused, :waiting, none]
  desk.settle(Outcome { state: :made })
  expect [0, 1, 2, 3].map(n => desk.outcome(n)?.state) == [none, :refused, :made, none]
}

test "a closed desk accepts no change, and those in line are still made"
    with Ads = Board { index: five_bikes() }, Desk = DeskState {} {
  for id in [10, 99] { expect Desk.accept(:remove(id)) is not none }
  Desk.close()
  expect Desk.accept(:remove(20)) is none
  make_changes(five_bikes())
  expect [0, 1, 2].map(number => Desk.outcome(number)?.state) == [:made, :refused, none]
}
