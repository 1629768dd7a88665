// A web server that takes changes to its ads while it's searched.
import cores
import error
import json { Json }
import nearads { Builder, Coordinate, Cursor, Index, Page, PageSize, Point, Query }
import settings
import tasks
import server/auth
import server/http { Accepted, Anyone }
import server/verbs { Verbs }

// This is the copy that's searched. It's only ever swapped, so no search waits for a merge.
locked port Ads = Board { search, snapshot, swap }

type Board { index: Index }

fn Board.search(self, query: Query, limit: PageSize, after: Cursor?) -> Page? {
  @index.search(query, limit, after) catch _ { none }
}

fn Board.snapshot(self) -> Index { @index }

fn Board.swap(edit self, take other: Index) -> Index { replace(edit @index, other) }

pub data Ad is Json { id: Int, x: Coordinate, y: Coordinate, words: List<Text> }
type Change = post(Ad) | edit(Ad) | remove(Int)
pub type Refusal = unknown_id | taken_id | full

fn Ad.at(self) -> Point { Point { x: @x, y: @y } }

fn borrowed(words: [Text]) -> List<Str> { words.map(word => word[..]) }

fn Change.apply(self, edit index: Index) fails Refusal {
  claim if fails { index.is_unchanged_from(old index) }

  match self {
    :post(ad) => index.post(ad.id, ad.at(), borrowed(ad.words)) catch e {
      fail if e is :full { Refusal.full } else { Refusal.taken_id }
    }
    :edit(ad) => index.edit(ad.id, ad.at(), borrowed(ad.words)) catch _ { fail Refusal.unknown_id }
    :remove(id) => index.remove(id) catch _ { fail Refusal.unknown_id }
  }
}

// The spare starts as a copy of the board's index, and every change has to go through here.
fn change_both(edit spare: Index, change: Change) fails Refusal {
  // A refusal leaves both copies as they were.
  claim if fails { spare.is_unchanged_from(old spare) and Ads.swap never called }

  change.apply(edit spare)
  spare = Ads.swap(spare)
  change.apply(edit spare) catch _ { panic("the two copies had the same ads") }
}

// Changes are numbered from 0 as they're accepted, and wait here for their turn.
locked port Desk = DeskState { accept, is_idle, next, settle, outcome, close }

const has_work = tasks.Notify.new()
const was_settled = tasks.Notify.new()

pub type State = waiting | made | refused
pub data Outcome is Json { state: State, why: Refusal? = none }
pub data Receipt is Json { number: Int }

// The two limits keep memory from growing for as long as changes come.
type DeskState {
  max_waiting: Size = 1_000_000,
  max_outcomes: Size = 10_000_000,
  waiting: Deque<Change> = Deque(),
  outcomes: Deque<Outcome> = Deque(),
  accepted: Int = 0,
  settled: Int = 0,
  is_closed: Bool = false,
}

fn DeskState.accept(edit self, take change: Change) -> Receipt? {
  if @is_closed or @waiting.size >= @max_waiting { return none }
  @waiting.push_back(change)
  @accepted += 1
  has_work.wake_all()
  Receipt { number: @accepted - 1 }
}

fn DeskState.is_idle(self) -> Bool { @waiting.size == 0 and not @is_closed }

fn DeskState.next(edit self) -> Change? { @waiting.pop_front() }

fn DeskState.settle(edit self, outcome: Outcome) {
  @outcomes.push_back(outcome)
  if @outcomes.size > @max_outcomes { _ = @outcomes.pop_front() }
  was_settled.derive(@settled).wake_all()
  @settled += 1
}

fn DeskState.outcome(self, number: Int) -> Outcome? {
  oldest = @settled - @outcomes.size
  if not (oldest <= number < @accepted) { return none }
  if number < @settled { @outcomes[number - oldest] } else { Outcome { state: :waiting } }
}

fn DeskState.close(edit self) {
  @is_closed = true
  has_work.wake_all()
}

// Returns once the desk is closed, and every change that it accepted has been made or refused.
fn make_changes(take index: Index) {
  var spare = index
  while has_work.wait_until(() => not Desk.is_idle()) and Desk.next() is some(change) {
    var outcome = Outcome { state: :made }
    change_both(edit spare, change) catch why { outcome = Outcome { state: :refused, why } }
    Desk.settle(outcome)
  }
}

fn accept(take change: Change) -> Accepted<Receipt> {
  Accepted(Desk.accept(change) else fail error.unavailable(code: "not_accepted"))
}

fn post_ad(_: Anyone<http.NoLimit>, ad: Ad) -> Accepted<Receipt> { accept(:post(ad)) }

fn edit_ad(_: Anyone<http.NoLimit>, ad: Ad) -> Accepted<Receipt> { accept(:edit(ad)) }

fn remove_ad(_: Anyone<http.NoLimit>, id: Int) -> Accepted<Receipt> { accept(:remove(id)) }

// If the change hasn't been made or refused yet, this waits a while for that.
fn show_outcome(_: Anyone, number: Int) -> Outcome {
  _ = was_settled.derive(number).wait_until(5s, () => Desk.outcome(number)?.state != :waiting)
  error.found(Desk.outcome(number))
}

// A page of any size could pass a request's limit on CPU time.
type Limit = Int where 1 <= it <= 1000

data Search is http.Query {
  x: Coordinate,
  y: Coordinate,
  word: List<Text> = [],
  without: List<Text> = [],
  limit: Limit = 20,
  after: Text? = none,
}

pub data Found is Json { ids: List<Int>, next: Text? }

fn search(_: Anyone, asked: Search) -> Found {
  near = Point { x: asked.x, y: asked.y }
  query = Query { near, words: borrowed(asked.word), without: borrowed(asked.without) }
  after = asked.after.map(text => Cursor.parse(text) else fail error.bad_request("not a link"))
  page = Ads.search(query, asked.limit, after) else fail error.bad_request("a link from elsewhere")
  Found { ids: page.hits.map(hit => hit.id), next: page.next.map(next => next.text()) }
}

fn add_routes(edit router: http.Router<()>) {
  router.read("GET /ads", search)
  router.write("POST /ads", post_ad)
  router.write("PUT /ads", edit_ad)
  router.write("DELETE /ads/:id", remove_ad)

  // With a time limit of their own, requests that wait don't take the slots that searches need.
  router.with(http.Options { time_limit: 30s }, group => {
    group.read("GET /changes/:number", show_outcome)
  })
}

fn answer_requests() {
  // The server would stop a merge for its CPU time, and would copy an index to swap it. That goes
  // for its background tasks as well as its requests.
  claim Index.post never called and Index.edit never called and Index.remove never called
  claim Ads.swap never called

  port = settings.port("PORT") else 8080
  http.serve("127.0.0.1", port, http.Config {}, auth.no_sign_in, http.coded_errors, add_routes)
}

pub fn serve(take index: Index) {
  // The last core makes the changes, and doesn't serve, so a merge holds up no request.
  serving_count = max(cores.count() - 1, 1)
  with Ads = Board { index }, Desk = DeskState {} {
    cores.each(serving_count + 1, core => {
      if core == serving_count { return make_changes(Ads.snapshot()) }
      answer_requests()
      Desk.close()
    })
  }
}

fn five_bikes() -> Index {
  var builder = Builder()
  for x in 1..=5 { builder.add(10 * x, Point { x: i32(x), y: 0 }, ["bike"]) }
  builder.build()
}

fn main() { serve(five_bikes()) }
