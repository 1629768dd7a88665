# nearads
nearads is a Stet package for searching classified ads by their words and their place. Someone who wants a used blue bicycle gets the nearest ones first, a page at a time. A search can also exclude words, or start from two points at once, and ads can be posted, edited and removed between searches. The index is kept in memory, and a page from ten million ads usually takes a few microseconds.

It's proved that a search shows just the matching ads, nearest first, and that its pages in one index repeat no ad, and skip none that has matched and stayed in place throughout. Speed, memory and the absence of panics are only tested. [What's proved](#whats-proved) has the exact rules and their limits.

To serve an index that changes, start from [the web server](#in-a-web-server) below, because a change can now and then take many seconds.

## A first search
Create a program, and add the package to it:

```sh
stet new bikes tool empty
cd bikes
stet add PATH/TO/THIS/FOLDER local/nearads
```

Save this as src/main.stet, and run it with `stet run src/main.stet`:

```stet
import local/nearads { Builder, Cursor, Point, Query }

fn main() {
  var builder = Builder()
  builder.add(1, Point { x: 900, y: 500 }, ["used", "blue", "bicycle"])
  builder.add(2, Point { x: 103, y: 104 }, ["used", "blue", "bicycle"])
  builder.add(3, Point { x: 101, y: 100 }, ["used", "blue", "bicycle", "broken"])
  builder.add(4, Point { x: 100, y: 100 }, ["used", "red", "bicycle"])
  index = builder.build()

  query = Query { near: Point { x: 100, y: 100 }, words: ["blue", "bicycle"], without: ["broken"] }
  var cursor: Cursor? = none
  loop {
    page = index.search(query, limit: 20, after: cursor)
    for hit in page.hits { Console.print("ad {hit.id}, {hit.squared_distance}") }
    cursor = page.next else break
  }
}
```
That prints `ad 2, 25` and `ad 1, 800000`, which are each ad's id and its squared distance. Ad 3 is broken and ad 4 is red, so neither matches.

demo/main.stet is a longer program, which starts from latitudes, longitudes and titles. In this folder, build it with `stet build demo/main.stet -o tmp/demo`, and try `tmp/demo blue bicycle -broken`.

## The calls
| Call | What it does |
|-|-|
| `builder.add(id, at, words)` | Adds an ad under any Int of yours. It fails if that id is taken, or the builder already has 2^32 - 1 ads. |
| `builder.build()` | Returns an Index. It frees the builder as it goes, unless you use the builder afterward, in which case it works on a copy. |
| `index.search(query, limit, after)` | Returns a Page of up to `limit` ads. Its `hits` are nearest first, and equally near ones are in order of id. Its `next` is none if there are no more. It fails unless the query has the cursor's points, in the same order. |
| `index.post(id, at, words)` | Adds an ad. It fails if that id is in use, or the index already has 2^32 - 1 ads. |
| `index.edit(id, at, words)` | Replaces an ad's point and all its words. It fails if there's no such ad. |
| `index.remove(id)` | Removes an ad, and frees its id. It fails if there's no such ad. |
| `cursor.text()`, `Cursor.parse(text)` | Write a cursor for a URL, and read it back. The text includes the searcher's points. |
| `index.list_bytes()` | Returns the size of the compressed lists and their signatures. |

- **Points** are cells of a flat grid, with coordinates from 0 to 2^31 - 1. You choose the projection and the size of a cell. `Coordinate.of(n)` checks a number from outside.
- **Words** are compared byte for byte, so fold case and accents the same way in ads and queries.
- **A page size is at least 1,** and a smaller one panics. Check one that comes from outside, as shown below.
- **Cursors** say where a page ended. They hold a distance, an id and when their search began. They never expire, and the index keeps nothing for them. A cursor only works with the points that its search began with, so someone who is walking has to keep the first page's point.
- **A cursor doesn't record its query's words.** One that's kept with other words goes on from the same distance, and so hides their nearer matches. For example, a cursor that has passed the bikes within two miles also passes the sofas within two miles. Begin a new search when the words change.
- **A cursor from another build** works too, as after a restart or on a replica, but it doesn't say which index made it. So **any ad that this index has posted or moved since its build may be shown or left out,** even if both indexes have it at the same point, and even if that repeats it. An ad that's at different points in the two builds may also be shown again, or missed. To avoid both, keep to one index, and move ads with `edit`.
- **An index can't be saved,** so build it again from your own records when the program starts.
- **Adding ads, building an index and merging its changes use every idle core.** A search uses only its caller's, and any number can run at once.

`PageSize.of(n)` returns none for a number below 1, so this checks a page size from a URL or a form:

```stet
import local/nearads { PageSize }

fn page_size_from(text: Str) -> PageSize? { PageSize.of(try text.to_int()) }

fn main() {
  for text in ["20", "0", "-1", "lots"] {
    match page_size_from(text) {
      some(limit) => Console.print("{limit} to a page")
      none => Console.print("{text} is refused")
    }
  }
}
```
That prints `20 to a page`, and then says that each of the other three is refused.

## Searching from two points
Give a query a second point as `or_near`, anywhere on the grid. An ad's distance is then its squared distance from the nearer of the two, and hits are in order of that and then of id:

```stet
import local/nearads { Builder, Point, Query }

fn main() {
  var builder = Builder()
  builder.add(1, Point { x: 1, y: 0 }, ["bicycle"])
  builder.add(2, Point { x: 3, y: 0 }, ["bicycle"])
  builder.add(3, Point { x: 1000, y: 2 }, ["bicycle"])

  (home, work) = (Point { x: 0, y: 0 }, Point { x: 1000, y: 0 })
  query = Query { near: home, or_near: work, words: ["bicycle"] }
  for hit in builder.build().search(query, limit: 20).hits {
    Console.print("ad {hit.id}, {hit.squared_distance}")
  }
}
```
That prints `ad 1, 1`, `ad 3, 4` and `ad 2, 9`. Words, pages and changes work as they do from one point. A cursor is refused if a point has been added, dropped or changed, or the two have been swapped, so begin a new search then.

## Changing ads
A change is a post, an edit or a removal. The next search sees each change, and a refused one changes nothing. A search that has already begun leaves out the ads that have been posted or moved since its first page, so it never shows an id twice. An edit only moves an ad if the point differs, and later pages go by its new words. So if those make it match, a search that has begun shows it, unless its cursor is already past it. A page that was offered can be empty, if its ads have gone since.

You never have to ask for upkeep, which merges the changes into the index's lists. A change does whatever is due before it returns, and that alters no answer. So a change usually takes 2 µs, but **now and then it takes many seconds.** [What a change costs](#what-a-change-costs) has the times.

## What's proved
These hold for any ads, words and queries, with one point or two, from `add` through `build` and any changes to `search`. The claims are in nearads.stet, cursors.stet and proved.stet, and they rest on [claims about each part](#the-code).
- A new index has just the ads that were added, with their ids, points and words. A post, an edit or a removal changes just its own ad, whatever upkeep it does.
- Each hit is one of the ads that are there now. It has all the requested words and none of the excluded ones, and comes with that ad's id, its point and the exact squared distance. With two points, that's the distance from the nearer one.
- Only matches are shown. A match is an ad that has the right words now, and has been neither posted nor moved since the search's first page.
- A page has the nearest matches past its cursor, and skips none. So no match that's still to come is closer than one that's been shown.
- A page is in order of distance and then id, has no ad twice, and has at most `limit` hits. It has a cursor just when more matches remain, and then it's full.
- If nothing changes meanwhile, turning the pages to the end shows every match once, nearest first. Two indexes with the same ads show the same hits in the same order, so a changed one agrees with a fresh build.
- Over all the pages, a second point hides no ad that the first finds alone, and puts none farther away. Swapping the two gives the same hits in the same order.
- Whatever changes come between the pages, no id is shown twice. By the last page, every ad that matched and stayed in place throughout has been shown.
- Paging never goes back, so the same id at the same point can't be on two pages of a search, even across a rebuild.
- A cursor survives being written as text, and no text makes `Cursor.parse` panic.
- `add`, `post`, `edit`, `remove` and `search` fail just when the table of calls above says, and a refusal changes no ad and no answer.

Two more are proved of the web server below, which searches one copy of the index while it changes a spare:
- A refused change leaves the spare's ads as they were, and doesn't swap it in.
- No request or background task posts, edits or removes an ad in an index, or swaps one. So none does a merge.

**The rules about later pages are for one query in one index.** With a cursor from a separate build, the ads that this index was built with, and hasn't moved, still count as usual. One that it has posted or moved since may be shown or left out, even if the other index had it at the same point before the search began.

**Where the proofs stop.** They're about calls that return. Apart from `Cursor.parse`, they don't say that a call never panics or that it ends, and they say nothing of time or memory.

## What's checked at run time
- Counting how many ads have each word isn't proved. Every build checks those counts against the lists, and panics if one is wrong.
- Indexes and sums that aren't proved safe are checked as they're used.

## What's only tested
- That `add`, `build`, changes and `search` finish without a panic. The search is compared with a plain scan, page by page, on generated ads and queries, on two million ads in test/large.stet, on odd shapes and sizes in test/shapes.stet, and on a made-up country's ads and searches in test/country.stet.
- The same with changes. comparisons.tests compares drawn changes and pages with a plain version, and test/changes.stet compares a much changed index with a fresh build.
- The same at large sizes. test/many_words.stet has more than 2^24 different words. Lists, scans and the sort by word are tested at the limit of 2^32 - 1 ads, but a whole index of that size would need some 140 GB to build, and has never been run. The largest is 300 million ads, in slow/many_ads.stet, which has to be run by hand.
- That links have the three forms that cursors.stet sets out, that old ones still work, that a link is safe in a URL, which reason a refusal gives, and that searches on other cores see whole changes.
- That different cells are numbered in Z-order, and that squares are skipped when they can be. No answer depends on either, and test/large.stet times the skipping.
- That searches from two points average at most five times as long as from one, which test/two_points.sh times on ten million ads.
- That a long list of excluded words doesn't stall a search, which test/large.stet and test/long_queries.sh time.
- The rest of what the server promises: that each accepted change is made once or refused, in order, that its outcome is right, and that the two copies agree. demo/server.tests compares several callers' drawn changes with a plain version. test/site.sh runs the built server through merges on up to two million ads, with loose limits on time. slow/site.sh, which has to be run by hand, holds it to 0.25 s a search and 1 ms a sale on ten million.
- That the server below is demo/server.stet, in test/readme.sh, and that it can be released and run as shown, in slow/readme.sh.
- What changes cost. test/changes.stet limits a changed index's search time and lists. costs.tests limits the work of upkeep, and the memory that's left after removals and edits. The time of a merge is only measured by hand.
- The size of an index. test/size.stet limits the lists for ten million ads, and costs.tests limits all the memory of three smaller indexes. The peak during a build or a merge is only measured by hand.

## What a change costs
Most of the times on this page are for *the benchmark's ads*. Those are ten million made-up ads of 5 to 20 words each, in a country of 500 towns, which bench/common/country.stet draws. With them, these changes take longer than the usual 2 µs:

| Change | How often | Takes |
|-|-|-:|
| The first, which sorts the ids | Once, and once more after each full merge | 0.3 s |
| One that does a small merge | One in 300 | 0.1 to 100 ms |
| One that does a large merge | One in 60,000 | 0.1 to 1 s |
| One that does a full merge | When new and edited ads come to an eighth of the rest, or a quarter are gone | 7 to 13 s |

A merge reads its ads' words back and lists them again. So **its time grows with the number of words in those ads, and with how many different words there are,** and has no upper limit. bench/merges.stet removes a quarter of ten million ads, and times the full merge of the rest. On an AMD EPYC:

| Each ad's words | On four idle cores | On one core | Peak memory |
|-|-:|-:|-:|
| The benchmark's | 7 s | 11 s | 2.2 GB |
| Those, and one of 20 bytes that no other ad has | 18 s | 23 s | 7.3 GB |
| 12, drawn from a million | 7 s | 10 s | 2.1 GB |
| 30 | 14 s | 22 s | 3.9 GB |
| 50 | 20 s | 37 s | 6.6 GB |
| 100 | 35 s | 63 s | 11.5 GB |

A tenth as many ads of 30 words take 1.5 s. A full merge that posts bring on has up to 1.5 times as many ads as these, so allow that much longer. Other cores only help while they're idle.

## In a web server
Keep two copies of the index, and change them on a core that doesn't serve. That core changes the spare, swaps it for the one that's searched, and then changes the other. This program, which is also demo/server.stet, does that with the server's default settings. Run `stet new site server empty`, add the package there, save this as src/main.stet, and `stet build` it. For your own ads, pass their index to `serve`.

```stet
// A web server that takes changes to its ads while it's searched.
import cores
import error
import json { Json }
import local/nearads { Builder, Coordinate, Cursor, Index, Page, PageSize, Point, Query }
import settings
import tasks
import server/auth
import server/http { Accepted, Anyone }
import server/verbs { Verbs }

// This is the copy that's searched. It's only ever swapped, so no search waits for a merge.
locked port Ads = Board { search, snapshot, swap }

type Board { index: Index }

fn Board.search(self, query: Query, limit: PageSize, after: Cursor?) -> Page? {
  @index.search(query, limit, after) catch _ { none }
}

fn Board.snapshot(self) -> Index { @index }

fn Board.swap(edit self, take other: Index) -> Index { replace(edit @index, other) }

pub data Ad is Json { id: Int, x: Coordinate, y: Coordinate, words: List<Text> }
type Change = post(Ad) | edit(Ad) | remove(Int)
pub type Refusal = unknown_id | taken_id | full

fn Ad.at(self) -> Point { Point { x: @x, y: @y } }

fn borrowed(words: [Text]) -> List<Str> { words.map(word => word[..]) }

fn Change.apply(self, edit index: Index) fails Refusal {
  claim if fails { index.is_unchanged_from(old index) }

  match self {
    :post(ad) => index.post(ad.id, ad.at(), borrowed(ad.words)) catch e {
      fail if e is :full { Refusal.full } else { Refusal.taken_id }
    }
    :edit(ad) => index.edit(ad.id, ad.at(), borrowed(ad.words)) catch _ { fail Refusal.unknown_id }
    :remove(id) => index.remove(id) catch _ { fail Refusal.unknown_id }
  }
}

// The spare starts as a copy of the board's index, and every change has to go through here.
fn change_both(edit spare: Index, change: Change) fails Refusal {
  // A refusal leaves both copies as they were.
  claim if fails { spare.is_unchanged_from(old spare) and Ads.swap never called }

  change.apply(edit spare)
  spare = Ads.swap(spare)
  change.apply(edit spare) catch _ { panic("the two copies had the same ads") }
}

// Changes are numbered from 0 as they're accepted, and wait here for their turn.
locked port Desk = DeskState { accept, is_idle, next, settle, outcome, close }

const has_work = tasks.Notify.new()
const was_settled = tasks.Notify.new()

pub type State = waiting | made | refused
pub data Outcome is Json { state: State, why: Refusal? = none }
pub data Receipt is Json { number: Int }

// The two limits keep memory from growing for as long as changes come.
type DeskState {
  max_waiting: Size = 1_000_000,
  max_outcomes: Size = 10_000_000,
  waiting: Deque<Change> = Deque(),
  outcomes: Deque<Outcome> = Deque(),
  accepted: Int = 0,
  settled: Int = 0,
  is_closed: Bool = false,
}

fn DeskState.accept(edit self, take change: Change) -> Receipt? {
  if @is_closed or @waiting.size >= @max_waiting { return none }
  @waiting.push_back(change)
  @accepted += 1
  has_work.wake_all()
  Receipt { number: @accepted - 1 }
}

fn DeskState.is_idle(self) -> Bool { @waiting.size == 0 and not @is_closed }

fn DeskState.next(edit self) -> Change? { @waiting.pop_front() }

fn DeskState.settle(edit self, outcome: Outcome) {
  @outcomes.push_back(outcome)
  if @outcomes.size > @max_outcomes { _ = @outcomes.pop_front() }
  was_settled.derive(@settled).wake_all()
  @settled += 1
}

fn DeskState.outcome(self, number: Int) -> Outcome? {
  oldest = @settled - @outcomes.size
  if not (oldest <= number < @accepted) { return none }
  if number < @settled { @outcomes[number - oldest] } else { Outcome { state: :waiting } }
}

fn DeskState.close(edit self) {
  @is_closed = true
  has_work.wake_all()
}

// Returns once the desk is closed, and every change that it accepted has been made or refused.
fn make_changes(take index: Index) {
  var spare = index
  while has_work.wait_until(() => not Desk.is_idle()) and Desk.next() is some(change) {
    var outcome = Outcome { state: :made }
    change_both(edit spare, change) catch why { outcome = Outcome { state: :refused, why } }
    Desk.settle(outcome)
  }
}

fn accept(take change: Change) -> Accepted<Receipt> {
  Accepted(Desk.accept(change) else fail error.unavailable(code: "not_accepted"))
}

fn post_ad(_: Anyone<http.NoLimit>, ad: Ad) -> Accepted<Receipt> { accept(:post(ad)) }

fn edit_ad(_: Anyone<http.NoLimit>, ad: Ad) -> Accepted<Receipt> { accept(:edit(ad)) }

fn remove_ad(_: Anyone<http.NoLimit>, id: Int) -> Accepted<Receipt> { accept(:remove(id)) }

// If the change hasn't been made or refused yet, this waits a while for that.
fn show_outcome(_: Anyone, number: Int) -> Outcome {
  _ = was_settled.derive(number).wait_until(5s, () => Desk.outcome(number)?.state != :waiting)
  error.found(Desk.outcome(number))
}

// A page of any size could pass a request's limit on CPU time.
type Limit = Int where 1 <= it <= 1000

data Search is http.Query {
  x: Coordinate,
  y: Coordinate,
  word: List<Text> = [],
  without: List<Text> = [],
  limit: Limit = 20,
  after: Text? = none,
}

pub data Found is Json { ids: List<Int>, next: Text? }

fn search(_: Anyone, asked: Search) -> Found {
  near = Point { x: asked.x, y: asked.y }
  query = Query { near, words: borrowed(asked.word), without: borrowed(asked.without) }
  after = asked.after.map(text => Cursor.parse(text) else fail error.bad_request("not a link"))
  page = Ads.search(query, asked.limit, after) else fail error.bad_request("a link from elsewhere")
  Found { ids: page.hits.map(hit => hit.id), next: page.next.map(next => next.text()) }
}

fn add_routes(edit router: http.Router<()>) {
  router.read("GET /ads", search)
  router.write("POST /ads", post_ad)
  router.write("PUT /ads", edit_ad)
  router.write("DELETE /ads/:id", remove_ad)

  // With a time limit of their own, requests that wait don't take the slots that searches need.
  router.with(http.Options { time_limit: 30s }, group => {
    group.read("GET /changes/:number", show_outcome)
  })
}

fn answer_requests() {
  // The server would stop a merge for its CPU time, and would copy an index to swap it. That goes
  // for its background tasks as well as its requests.
  claim Index.post never called and Index.edit never called and Index.remove never called
  claim Ads.swap never called

  port = settings.port("PORT") else 8080
  http.serve("127.0.0.1", port, http.Config {}, auth.no_sign_in, http.coded_errors, add_routes)
}

pub fn serve(take index: Index) {
  // The last core makes the changes, and doesn't serve, so a merge holds up no request.
  serving_count = max(cores.count() - 1, 1)
  with Ads = Board { index }, Desk = DeskState {} {
    cores.each(serving_count + 1, core => {
      if core == serving_count { return make_changes(Ads.snapshot()) }
      answer_requests()
      Desk.close()
    })
  }
}

fn five_bikes() -> Index {
  var builder = Builder()
  for x in 1..=5 { builder.add(10 * x, Point { x: i32(x), y: 0 }, ["bike"]) }
  builder.build()
}

fn main() { serve(five_bikes()) }
```

| Request | Reply |
|-|-|
| `GET /ads?x=0&y=0&word=bike&limit=2` | `{"ids":[10,20],"next":"0_0_4_20"}`. Add `&after=0_0_4_20` for the next page. The limit is 20 unless it's given, and one that isn't from 1 to 1,000 gets status 400. |
| `DELETE /ads/20` | 202 and `{"number":0}`, at once. The change has been accepted, and will be made or refused after those with lower numbers. |
| `POST /ads` or `PUT /ads`, with `{"id":60,"x":7,"y":0,"words":["bike"]}` | The same, for a post or an edit. |
| `GET /changes/0` | `{"state":"made"}`, and then every new search sees it. Or `{"state":"refused","why":"unknown_id"}`, or `taken_id` or `full`. After 5 s with neither, it's `{"state":"waiting"}`, so ask again. |

slow/site.sh measures it over HTTP, with ten million ads, and with 16 clients searching nonstop on the same four cores:

| | The benchmark's ads | Ads of 30 words |
|-|-:|-:|
| The longest search, even during a full merge | 0.1 s | 0.06 s |
| From a sale to its outcome, on average, with no merge | 0.4 ms | 0.2 ms |
| The same for a sale that brings on a full merge | 20 s | 42 s |

What to allow for:
- **Memory and work are doubled.** Ten million ads of 30 words peak at 6.2 GB. Each merge is done twice, and the changes behind it wait for both. The first change also waits for the spare to be copied and for the ids to be sorted.
- **Changes go one at a time,** at about 20,000 a second, so there's no batch to be half refused. If a million are waiting, or the server is shutting down, another gets 503 and isn't accepted.
- **Only the last ten million outcomes are kept,** and an older number gets 404. Nothing survives a restart, which numbers changes from 0 again. A shutdown first finishes those that were accepted.
- **A swap waits for the searches that are running,** and new ones can wait behind it. So keep searches small, as `Limit` and the server's limit on a URL's length do here.
- **Anyone who can reach it can change ads,** so it only listens on 127.0.0.1. Add sign-in before you open it up.
- **The log says that a task has held a core** while the spare is copied or merged. That's the core that doesn't serve, so no request was waiting for it.

**Don't move the changes into a request or a `router.background` task.** The server stops a request after 250 ms of a merge, and such a task after 5 s, which loses the change and the spare. Either one also copies the whole index at each swap, which holds searches up for a second or more with ten million ads.

## Under a lock, outside a server
If searches can wait for a merge, one index behind a locked port will do. Searches then run side by side, and a change has the index to itself:

```stet
import cores
import local/nearads { Builder, Index, Point, Query }

locked port Ads = Index { search, post, edit, remove }

fn main() {
  here = Point { x: 100, y: 100 }
  with Ads = Builder().build() {
    cores.each(2, core => {
      if core == 0 {
        Ads.post(1, here, ["blue", "bicycle"])
        Ads.edit(1, here, ["blue", "bicycle", "cheap"])
      } else {
        page = Ads.search(Query { near: here, words: ["bicycle"] }, 20, none)
        Console.print("{page.hits.size} found")
      }
    })
  }
}
```

demo/live.stet is a longer one. A search waits for the whole of a change, which can be as long as the tables above say, and bench/live.stet measures that.

**This fails in a web server, once a merge is long.** A request that changes the index gets status 500 if that takes over 250 ms, although the change was made. If it takes 30 s more, the whole process ends with code 101, and the index is lost. With ten million ads, a full merge does the first for the benchmark's ads, and can do the second for ads of 30 words.

## How it works
Ads are numbered in Z-order, so each square of the map has a consecutive range of numbers. Each word's numbers are a rising list that stores only their low bits, or a bitmap if at least one ad in 16 has the word.

A search opens squares from nearest to farthest, and takes as many at a time as are likely to fill the page. It skips those that earlier pages have used up, and splits those where its words' frequencies suggest many matches. In the rest, it scans the entries of its rarest word. It drops a square where a required word has no entries without reading any of its ads, and splits one that turns out to be crowded. From two points it's still one search, which measures each square and ad from the nearer one.

A list of 64 entries or more also has a 64-bit signature of each ad's commoner words, stored as 64 columns of bits. A search reads the few columns for its other words, which rule out most entries, and only looks the rest up in those words' lists. Signatures are 70% of the lists' size, and make searching three or four times as fast.

The order of a query's words makes no difference, and nor do repeats, apart from the recent ads described below. Excluded words are looked up commonest first. Once that has taken as long as reading their whole lists would, the rest are merged into one bitmap.

An index is a few such segments, and up to 255 recent ads that a search looks at one by one. A removed ad is only marked, and an edit removes an ad and adds a recent one. When there are 256 of those, or a quarter of a segment is gone, they're merged with the smaller segments into a new one, whose ads' words are read back from the lists. That keeps each segment about eight times as large as the next, and drops removed ads and unused words. Long ads count for more in those shares.

An index counts its posts and moves. Each ad has the count at which it took its place, and each cursor has the count at its first page.

## Speed
bench/load.stet is the main benchmark. It adds the benchmark's ten million ads, and runs a million searches, which come to 1.3 million pages of 20. On four cores of an AMD EPYC:

| Part | Time |
|-|-:|
| Adding the ads | 1.0 s, or 1.6 s on one core |
| Building the index | 0.85 s, or 2.6 s on one core |
| Searching, on one core | 3.9 s, or 3 µs a page |

The lists take 975 MB, and the whole index about 1.1 GB. The program peaks at 1.3 GB. A builder holds 24 bytes for each word of its latest 32,768 ads, repeats included, so very long ads need much more room to add than to keep.

bench/changes.stet then makes a million changes, a quarter each of posts, removals, moves and new words, and times searches at 100 stages:

| | A million changes | Ten million |
|-|-:|-:|
| A change, on average, with its upkeep | 0.018 ms | 0.022 ms |
| The longest change | 0.7 s | 8.7 s |
| A page in the fresh index | 2.8 µs | 2.8 µs |
| A page at the median stage, and at the slowest | 5.6 and 7.0 µs | 5.7 and 7.4 µs |
| The lists, at most | 1,036 MB | 1,080 MB |
| The program's peak memory | 1.7 GB | 3.0 GB |

The peak is during a full merge, and includes memory that's been freed. The runtime reuses that, and gives it back once the program has had a few quiet seconds.

bench/two_points.stet times bench/load.stet's kind of searches on its ten million ads, with and without a second point. These are average times on an Intel Xeon, which is slower than the EPYC:

| Second point | A page of 20 | Against one point |
|-|-:|-:|
| None | 4.4 µs | |
| Within 10 km to each side | 4.6 µs | 1.05 times |
| Another searcher's home, usually in another town | 5.0 µs | 1.13 times |
| Anywhere on the grid | 4.5 µs | 1.02 times |

bench/search_kinds.stet times single kinds of search, on ten million ads of ten words each, from bench/common/market.stet. These are the median times for a page of 20:

| Search | Time |
|-|-:|
| No words | 3 µs |
| No words, over the first 5,000 pages | 19 µs |
| Three common words | 3 µs |
| A word from another city, and one more | 11 µs |
| Two words that are each in under 0.3% of ads, without a third | 2 µs |
| Two words that are each in half the ads, but never together | 62 µs |
| Five words that are each in about 3% of ads, with one match in all | 4 µs |

At worst, a page reads every candidate. That happens if the excluded words rule nearly all of them out, or if the ads form a ring around the searcher, which takes 7 ms for 1.5 million of them. Excluding all the 5,000 sellers of ten million ads takes 1.4 s, so limit the size of a query from a stranger. A later page also reads the matches that it leaves out for being too new. Signatures fill up if ads have hundreds of words, and then they take room and save little.

## The code
| Where | What's there |
|-|-|
| nearads.stet, cursors.stet | These have all that a user imports, with its claims. |
| proved.stet | This proves the rules about several calls, such as turning every page. |
| parts/ | These modules make up the index, each with its tests beside it. |
| The .tests files | nearads, two_points, changes and cursors have small examples. comparisons checks drawn cases against model, the plain version, and costs limits memory and upkeep. helpers has what they share. |
| test/ | These scripts check large indexes and the built server. |
| timed/ | This test has to be optimized, so a script in test/ builds and runs it. |
| slow/ | These take minutes, so they have to be run by hand. |
| bench/ | These are the benchmarks. bench/common/ has the ads, searches and arguments that they share with the scripts. |
| demo/ | These are the example programs. |

To check a change, run `stet prove --thorough`, and then `stet test --thorough --scripts`. To run a benchmark, build it first, as in `stet build bench/load.stet -o tmp/load`. That one ends with a digest of its answers, which is f23fe63e377bbaf7 unless they have changed.

The proved rules rest on claims about each part, so a change that breaks one is reported there. The longer lemmas are in parts/proofs/.

| In parts/ | What's proved |
|-|-|
| keys, word_log, drafts, packing, ad_words | Two different words never share a key, and each ad's words are read back, once each. |
| curve, ad_table | Each ad gets one number, the ads of one cell are in order of id, and a packed id and point read back. |
| postings, lists, sparse, dense | A word's list has just the ads with that word, and reads back what was written. |
| signatures, lists | A signature never rules out an ad that has a commoner word, and such a word's exact bit says just which of the list's ads have it. |
| filter, scanner, checks, columns | A scan finds each match in the spans that it finishes once, and nothing else. |
| grid, squares | Z-order gives every square a consecutive range. A square's parts share out its ads, and its bounds cover them. |
| origin, frontier | No ad in a square ranks before its best rank or after its worst, by distance and then id, and only squares with nothing to add are skipped. |
| shortlist | The best matches are kept. |
| keys, reader | Each ad's words are read back from the lists. |
| segment, recent, store | Each ad is in one place, a merge keeps its point, words and count, and the places' answers add up to the whole index's. |
