// The main benchmark, which times a whole country's load. The arguments are the numbers of ads and
// of searches, or else ten million and a million. Making up the ads and the searches isn't timed.
import nearads { Builder, Index }
import parallel
import ./common/arguments { Arguments }
import ./common/country { Country }
import ./common/text_ads { batch_size }
import ./common/visits { Visit, turn_pages }

// This is Country.index, with a clock around just the package's calls.
fn timed_index(country: Country) -> Index {
  var builder = Builder(), adding = 0s
  for first in 0..country.ad_count by batch_size {
    count = min(batch_size, country.ad_count - first)
    ads = parallel.filled_by(count, i => country.ad(first + i))

    // A caller splits an ad's text just before adding it, so the words are in its core's cache.
    for few in ads.chunks(250) {
      words = few.map(ad => ad.words.words().list())
      start = Clock.monotonic()
      for i, ad in few { builder.add(ad.id, ad.at, words[i]) }
      adding += Clock.monotonic() - start
    }
  }

  start = Clock.monotonic()
  index = builder.build()
  Console.print("add {adding.ms()} ms, build {(Clock.monotonic() - start).ms()} ms")
  index
}

// The digest covers every hit and cursor, so two builds can be compared by it.
data Tally { pages: Int = 0, hits: Int = 0, digest: u64 = 0 }

fn Tally.note(edit self, number: Int) {
  @digest = (@digest.rotate_left(5) ^ u64.wrap(number)) *% 0x9e37_79b9_7f4a_7c15
}

fn Tally.browse(edit self, index: Index, visit: Visit) {
  turn_pages(index, visit.query(), visit.page_count, (hits, link) => {
    @pages += 1
    @hits += hits.size
    for hit in hits { @note(hit.id ^ hit.squared_distance ^ hit.at.x) }
    if link is some(text) { @note(text.size) }
  })
}

fn main() {
  arguments = Arguments(["ads", "searches"])
  ad_count = arguments.count("ads", default: 10_000_000)
  search_count = arguments.count("searches", default: 1_000_000, least: 0)
  country = Country(ad_count)
  index = timed_index(country)
  var tally = Tally {}, searching = 0s
  for first in 0..search_count by batch_size {
    visits =
      parallel.filled_by(min(batch_size, search_count - first), i => country.visit(first + i))
    start = Clock.monotonic()
    for visit in visits { tally.browse(index, visit) }
    searching += Clock.monotonic() - start
  }

  Console.print("search {searching.ms()} ms, lists {index.list_bytes() / 1_000_000} MB")
  Console.print("{tally.pages} pages, {tally.hits} hits, digest {tally.digest.hex(16)}")
}
