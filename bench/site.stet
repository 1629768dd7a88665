// Runs demo/server.stet on a large index, or calls it as a site and its visitors would, and fails
// if it breaks one of README.md's promises. bench/site.sh runs both halves, which are serve and
// call.
import client
import error
import json
import nearads { Index }
import settings
import tasks
import tls
import web
import ../demo/server { Ad, Found, Outcome, Receipt }
import ./common/arguments { Arguments }
import ./common/country { Country }
import ./common/text_ads { TextAd, index_from }
import ./common/trade { Change }
import ./common/wordy { wordy_ad }

// This many connections are likely to reach each of the server's cores.
const visitor_count = 16

// That's more than the server runs ordinary requests at once.
const crowd_size = 800

// With long_ads, the first of two sales brings on a full merge. With slow_sales, the third of four
// does. With quick_sales and quick_long_ads, none of a thousand does. With rush, changes of every
// kind come as fast as they're accepted, until they've brought on merges of every size.
type Case = long_ads | slow_sales | quick_sales | quick_long_ads | rush

data Trial { case: Case, country: Country, longest_search: Duration, mean_sale: Duration }

fn Trial.ad(self, id: Int) -> TextAd {
  if @case is :long_ads | :quick_long_ads { wordy_ad(id, 30) } else { @country.ad(id) }
}

// A full merge is due once more ads than this have gone.
fn Trial.quarter(self) -> Int { @country.ad_count / 4 }

fn Trial.index(self) -> Index {
  var index = index_from(@country.ad_count, id => @ad(id))
  removed_count = match @case {
    :long_ads => @quarter()
    :slow_sales => @quarter() - 2
    :quick_sales | :quick_long_ads | :rush => 0
  }

  for id in 1..=removed_count { index.remove(id) }
  index
}

// The sales that have been reported made.
shared port Sold = Sales { add, pick }

type Sales { ids: List<Int> = [] }

fn Sales.add(edit self, id: Int) { @ids.push(id) }

fn Sales.pick(self, turn: Int) -> Int? { @ids.get(turn % max(@ids.size, 1)) }

data Site { api: web.Client, trial: read Trial }

// Searches from an ad's own point, for its first words.
fn Site.shows(self, id: Int, word_count: Size = 3) -> Bool {
  ad = @trial.ad(id)
  words = ad.words.words().list()
  (first, last) = (words[0], words[word_count - 1])
  path: Url = "/ads?x={ad.at.x}&y={ad.at.y}&word={first}&word={last}&limit=100"
  @api.get_json<Found>(path).ids.has(id)
}

fn Site.give(self, change: Change) -> Receipt {
  match change {
    :post(ad) => @send("POST", ad)
    :edit(ad) => @send("PUT", ad)
    :remove(id) => @api.request("/ads/{id}", web.Request { method: "DELETE" }).parse_json<Receipt>()
  }
}

fn Site.send(self, method: Str, ad: TextAd) -> Receipt {
  words = ad.words.words().map(word => copy word)
  body = json.encode(Ad { id: ad.id, x: ad.at.x, y: ad.at.y, words })
  @api.request("/ads", web.Request { method, body: :json(body) }).parse_json<Receipt>()
}

fn Site.wait_until_made(self, receipt: Receipt) {
  var outcome = Outcome { state: :waiting }
  start = Clock.monotonic()
  while outcome.state is :waiting {
    if Clock.monotonic() - start > 2m { fail error.other("change {receipt.number} is lost") }
    outcome = @api.get_json<Outcome>("/changes/{receipt.number}")
  }

  if outcome.state is :refused {
    fail error.other("change {receipt.number} ended as {json.encode(outcome)}")
  }
}

fn Site.sell(self, id: Int) -> Duration {
  if not @shows(id) { fail error.other("ad {id} isn't shown before its sale") }
  start = Clock.monotonic()
  @wait_until_made(@give(:remove(id)))
  time = Clock.monotonic() - start
  Sold.add(id)
  if @shows(id) { fail error.other("ad {id} is shown after its sale") }
  time
}

// Each sale begins on time, whether or not the last has been made.
fn Site.sell_spaced(self, ids: [Int], gap: Duration) {
  tasks.each_index(ids.size, i => {
    _ = tasks.sleep(gap * i)
    Console.print("  selling {ids[i]} takes {@sell(ids[i])}")
  })
}

fn Site.sell_quickly(self) {
  Console.print("  the first sale takes {@sell(0)}")
  var total = 0s
  for id in 1..1000 { total += @sell(id) }
  Console.print("  the rest average {total / 999}")
  if total / 999 >= @trial.mean_sale { fail error.other("that isn't under {@trial.mean_sale}") }
}

// Each step has an ad of its own, so they can come in any order.
fn Trial.change_at(self, step: Int) -> Change {
  other = @ad(@country.ad_count + step)
  match step % 4 {
    0 => :post(other)
    1 => :remove(step)
    2 => :edit(TextAd { ..other, id: step })
    else => :edit(TextAd { ..@ad(step), words: other.words })
  }
}

// A crowd waits for each round's last outcome, which mustn't keep the visitors out.
fn Site.rush(self) {
  size = @trial.country.ad_count / 20
  for first in 0..4 * size by size {
    receipts = tasks.map_index(size, max_tasks: 64, i => @give(@trial.change_at(first + i)))
    start = Clock.monotonic()
    tasks.each_index(crowd_size, _ => @wait_until_made(Receipt { number: first + size - 1 }))
    Console.print("  the last of {size} changes waits for {Clock.monotonic() - start}")
    tasks.each_index(size, max_tasks: 64, i => {
      @wait_until_made(receipts[i])
      if @trial.change_at(first + i) is :remove(id) { Sold.add(id) }
    })
  }
}

fn Site.trade(self) {
  quarter = @trial.quarter()
  match @trial.case {
    :long_ads => @sell_spaced([0, quarter + 1], 1s)
    :slow_sales => {
      gap = 15s * @trial.country.ad_count / 10_000_000
      @sell_spaced([quarter - 1, quarter, quarter + 1, quarter + 2], gap)
    }

    :quick_sales | :quick_long_ads => @sell_quickly()
    :rush => @rush()
  }

  // The visitors go on looking for the sold ads.
  _ = tasks.sleep(1s)
  tasks.cancel_siblings()
}

// Searches until it's canceled, every other time for an ad that has been sold. Returns the
// longest search's time.
fn Site.visit(self, visitor: Int) -> Duration {
  var longest = 0s, count = 0
  while not tasks.is_canceled() {
    sold = if count % 2 == 0 { Sold.pick(count / 2) } else { none }
    id = sold else (count * visitor_count + visitor) % @trial.country.ad_count
    start = Clock.monotonic()
    is_shown = tasks.uncanceled(forever, () => @shows(id))
    longest = max(longest, Clock.monotonic() - start)
    if longest > @trial.longest_search { fail error.other("a search took {longest}") }
    if is_shown and sold is not none { fail error.other("ad {id} came back") }
    count += 1
  }

  longest
}

fn call(trial: Trial) {
  url = settings.url("URL") else panic("URL has to be the server's address")
  site = Site { api: web.Client { site: web.site(url) }, trial }
  with Tls = tls.Off {}, Http = client.new_pool(), Sold = Sales {} {
    (_, times) =
      tasks.all(() => site.trade(), () => tasks.map_index(visitor_count, i => site.visit(i)))
    Console.print("  the longest search takes {times.max() else 0s}")
  }
}

fn main() {
  arguments = Arguments(["half", "case", "ads", "search_ms", "sale_ms"])
  trial = Trial {
    case: Case.from_name(arguments.text("case")) else arguments.refuse(),
    country: Country(arguments.count("ads")),
    longest_search: Duration.from_ms(arguments.count("search_ms", least: 0)),
    mean_sale: Duration.from_ms(arguments.count("sale_ms", least: 0)),
  }

  if arguments.text("half") == "serve" { server.serve(trial.index()) } else { call(trial) }
}
