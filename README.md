# nearads
A search index for classified ads, which returns the nearest ads that have some words and lack others, a page at a time. It searches from one point or from two at once. Ads can be posted, edited and removed between searches.

Add it to a Stet program with `stet add PATH/TO/THIS/FOLDER local/nearads`, and then:

```stet
import local/nearads { Builder, Cursor, Point, Query }

fn main() {
  var builder = Builder()
  builder.add(1, Point { x: 900, y: 500 }, ["used", "blue", "bicycle"])
  builder.add(2, Point { x: 103, y: 104 }, ["used", "blue", "bicycle"])
  builder.add(3, Point { x: 101, y: 100 }, ["used", "blue", "bicycle", "broken"])
  builder.add(4, Point { x: 100, y: 100 }, ["used", "red", "bicycle"])
  index = builder.build()

  query = Query { near: Point { x: 100, y: 100 }, words: ["blue", "bicycle"], without: ["broken"] }
  var cursor: Cursor? = none
  loop {
    page = index.search(query, limit: 20, after: cursor)
    for hit in page.hits { Console.print("ad {hit.id}, {hit.squared_distance}") }
    cursor = page.next else break
  }
}
```
That prints `ad 2, 25` and `ad 1, 800000`. demo/main.stet is a longer program, which starts from latitudes, longitudes and titles. Build it with `stet build demo/main.stet -o tmp/demo`, and try `tmp/demo blue bicycle -broken`.

| Call | What it does |
|-|-|
| `builder.add(id, at, words)` | Adds an ad under any Int of yours. It fails if that id is taken, or the builder already has 2^32 - 1 ads. |
| `builder.build()` | Returns an Index. It frees the builder as it goes, unless you use the builder afterward, in which case it works on a copy. |
| `index.search(query, limit, after)` | Returns a Page. Its `hits` are nearest first, and equally near ones are in order of id. Its `next` is none if there are no more. It fails unless the query has the cursor's points, in the same order. |
| `index.post(id, at, words)` | Adds an ad. It fails if that id is in use, or the index already has 2^32 - 1 ads. |
| `index.edit(id, at, words)` | Replaces an ad's point and all its words. It fails if there's no such ad. |
| `index.remove(id)` | Removes an ad, and frees its id. It fails if there's no such ad. |
| `cursor.text()`, `Cursor.parse(text)` | Write a cursor for a URL, and read it back. The text includes the searcher's points. |
| `index.list_bytes()` | Returns the size of the compressed lists and their signatures. |

- **Points** are cells of a flat grid, with coordinates from 0 to 2^31 - 1. You choose the projection and the size of a cell. `Coordinate.of(n)` checks a number from outside.
- **Words** are compared byte for byte, so fold case and accents the same way in ads and queries.
- **Cursors** hold a distance, an id and when their search began. They never expire, and the index keeps nothing for them. A cursor doesn't record its query's words, so begin a new search when they change.
- **A cursor from another build** works too, as after a restart or on a replica, but it doesn't say which index made it. So **any ad that this index has posted or moved since its build may be shown or left out,** even if both indexes have it at the same point, and even if that repeats it. An ad that's at different points in the two builds may also be shown again, or missed. To avoid both, keep to one index, and move ads with `edit`.
- **Cores.** `add`, `build` and upkeep use every idle core. A search uses only its caller's, and any number can run at once.

## Searching from two points
Give a query a second point as `or_near`, anywhere on the grid. An ad's distance is then its squared distance from the nearer of the two, and hits are in order of that and then of id:

```stet
import local/nearads { Builder, Point, Query }

fn main() {
  var builder = Builder()
  builder.add(1, Point { x: 1, y: 0 }, ["bicycle"])
  builder.add(2, Point { x: 3, y: 0 }, ["bicycle"])
  builder.add(3, Point { x: 1000, y: 2 }, ["bicycle"])

  (home, work) = (Point { x: 0, y: 0 }, Point { x: 1000, y: 0 })
  query = Query { near: home, or_near: work, words: ["bicycle"] }
  for hit in builder.build().search(query, limit: 20).hits {
    Console.print("ad {hit.id}, {hit.squared_distance}")
  }
}
```
That prints `ad 1, 1`, `ad 3, 4` and `ad 2, 9`. Words, pages and changes work as they do from one point. A cursor is refused if a point has been added, dropped or changed, or the two have been swapped, so begin a new search then.

## Changing ads
The next search sees each change, and a refused one changes nothing. A search that has already begun leaves out the ads that have been posted or moved since its first page, so it never shows an id twice. An edit only moves an ad if the point differs, and later pages go by its new words. A page that was offered can be empty, if its ads have gone since.

You never have to ask for upkeep. A change does whatever is due before it returns, and that alters no answer.

To take changes while other tasks or cores search, put the index behind a locked port. Searches then run side by side, and a change has the index to itself:

```stet
import cores
import local/nearads { Builder, Index, Point, Query }

locked port Ads = Index { search, post, edit, remove }

fn main() {
  here = Point { x: 100, y: 100 }
  with Ads = Builder().build() {
    cores.each(2, core => {
      if core == 0 {
        Ads.post(1, here, ["blue", "bicycle"])
        Ads.edit(1, here, ["blue", "bicycle", "cheap"])
      } else {
        page = Ads.search(Query { near: here, words: ["bicycle"] }, 20, none)
        Console.print("{page.hits.size} found")
      }
    })
  }
}
```
Searches wait for a change and its upkeep. With ten million ads, that's usually 2 µs, but **now and then it's up to 10 s**:

| Change | How often | Holds searches up for |
|-|-|-:|
| The first, which sorts the ids | Once, and once more after each full merge | 0.3 s |
| One that does a small merge | One in 300 | 0.1 to 100 ms |
| One that does a large merge | One in 60,000 | 0.1 to 1 s |
| One that merges all the ads | When new and edited ads come to an eighth of the rest, or a quarter are gone | 7 to 10 s |

If that's too long, keep a spare copy of the index, as `change_both` does in demo/live.stet. It changes the spare, swaps the two and changes the other, for twice the memory and work. In bench/live.stet, the longest search then takes 40 ms. Call it from one task that isn't a server's request, since a request would copy the index to swap it.

## How it works
Ads are numbered in Z-order, so each square of the map has a consecutive range of numbers. Each word's numbers are a rising list that stores only their low bits, or a bitmap if at least one ad in 16 has the word.

A search opens squares from nearest to farthest, and takes as many at a time as are likely to fill the page. It skips those that earlier pages have used up, and splits those where its words' frequencies suggest many matches. In the rest, it scans the entries of its rarest word. It drops a square where a required word has no entries without reading any of its ads, and splits one that turns out to be crowded. From two points it's still one search, which measures each square and ad from the nearer one.

A list of 64 entries or more also has a 64-bit signature of each ad's commoner words, stored as 64 columns of bits. A search reads the few columns for its other words, which rule out most entries, and only looks the rest up in those words' lists. Signatures are 70% of the lists' size, and make searching three or four times as fast.

The order of a query's words makes no difference, and nor do repeats, apart from the recent ads described below. Excluded words are looked up commonest first. Once that has taken as long as reading their whole lists would, the rest are merged into one bitmap.

An index is a few such segments, and up to 255 recent ads that a search looks at one by one. A removed ad is only marked, and an edit removes an ad and adds a recent one. When there are 256 of those, or a quarter of a segment is gone, they're merged with the smaller segments into a new one, whose ads' words are read back from the lists. That keeps each segment about eight times as large as the next, and drops removed ads and unused words. Long ads count for more in those shares.

An index counts its posts and moves. Each ad has the count at which it took its place, and each cursor has the count at its first page.

## Speed
bench/load.stet adds ten million ads of 5 to 20 words each, and runs a million searches, which come to 1.3 million pages of 20. On four cores of an AMD EPYC:

| Part | Time |
|-|-:|
| Adding the ads | 1.0 s, or 1.6 s on one core |
| Building the index | 0.85 s, or 2.6 s on one core |
| Searching, on one core | 3.9 s, or 3 µs a page |

The lists take 975 MB, and the whole index about 1.1 GB. The benchmark peaks at 1.3 GB. A builder holds 24 bytes for each word of its latest 32,768 ads, repeats included, so very long ads need much more room to add than to keep.

bench/changes.stet then makes a million changes, a quarter each of posts, removals, moves and new words, and times searches at 100 stages:

| | A million changes | Ten million |
|-|-:|-:|
| A change, on average, with its upkeep | 0.018 ms | 0.022 ms |
| The longest change | 0.7 s | 8.7 s |
| A page in the fresh index | 2.8 µs | 2.8 µs |
| A page at the median stage, and at the slowest | 5.6 and 7.0 µs | 5.7 and 7.4 µs |
| The lists, at most | 1,036 MB | 1,080 MB |
| The benchmark's peak memory | 1.7 GB | 3.0 GB |

The peak is during a full merge, and includes memory that's been freed. The runtime reuses that, and gives it back once the program has had a few quiet seconds.

bench/two_points.stet times bench/load.stet's kind of searches on its ten million ads, with and without a second point. These are average times on an Intel Xeon, which is slower than the EPYC:

| Second point | A page of 20 | Against one point |
|-|-:|-:|
| None | 4.4 µs | |
| Within 10 km to each side | 4.6 µs | 1.05 times |
| Another searcher's home, usually in another town | 5.0 µs | 1.13 times |
| Anywhere on the grid | 4.5 µs | 1.02 times |

bench/main.stet times single kinds of search, on ten million ads of ten words each. These are the median times for a page of 20:

| Search | Time |
|-|-:|
| No words | 3 µs |
| No words, over the first 5,000 pages | 19 µs |
| Three common words | 3 µs |
| A word from another city, and one more | 11 µs |
| Two words that are each in under 0.3% of ads, without a third | 2 µs |
| Two words that are each in half the ads, but never together | 62 µs |
| Five words that are each in about 3% of ads, with one match in all | 4 µs |

At worst, a page reads every candidate. That happens if the excluded words rule nearly all of them out, or if the ads form a ring around the searcher, which takes 7 ms for 1.5 million of them. Excluding all the 5,000 sellers of ten million ads takes 1.4 s, so limit the size of a query from a stranger. A later page also reads the matches that it leaves out for being too new. Signatures fill up if ads have hundreds of words, and then they take room and save little.

## What's proved
These hold for any ads, words and queries, with one point or two, from `add` through `build` and any changes to `search`. The claims are in nearads.stet and proved.stet.
- A new index has just the ads that were added, with their ids, points and words. A post, an edit or a removal changes just its own ad, whatever upkeep it does.
- Each hit is one of the ads that are there now. It has all the requested words and none of the excluded ones, and comes with that ad's id, its point and the exact squared distance. With two points, that's the distance from the nearer one.
- Only matches are shown. A match is an ad that has the right words now, and has been neither posted nor moved since the search's first page.
- A page has the nearest matches past its cursor, and skips none. So no match that's still to come is closer than one that's been shown.
- A page is in order of distance and then id, has no ad twice, and has at most `limit` hits. It has a cursor just when more matches remain, and then it's full.
- If nothing changes meanwhile, turning the pages to the end shows every match once, nearest first. Two indexes with the same ads show the same hits in the same order, so a changed one agrees with a fresh build.
- Over all the pages, a second point hides no ad that the first finds alone, and puts none farther away. Swapping the two gives the same hits in the same order.
- Whatever changes come between the pages, no id is shown twice. By the last page, every ad that matched and stayed in place throughout has been shown.
- Paging never goes back, so the same id at the same point can't be on two pages of a search, even across a rebuild.
- A cursor survives being written as text, and no text makes `Cursor.parse` panic.
- `add`, `post`, `edit`, `remove` and `search` fail just when the table of calls above says, and a refusal changes no ad and no answer.

**The rules about later pages are for one query in one index.** With a cursor from a separate build, the ads that this index was built with, and hasn't moved, still count as usual. One that it has posted or moved since may be shown or left out, even if the other index had it at the same point before the search began.

The rules rest on claims about each part, so a change that breaks one is reported there. The longer lemmas are in parts/proofs/.

| In parts/ | What's proved |
|-|-|
| keys, word_log | Two different words never share a key, and each ad's words are read back, once each. |
| curve, ad_table | Each ad gets one number, the ads of one cell are in order of id, and a packed id and point read back. |
| postings, lists, sparse, dense | A word's list has just the ads with that word, and reads back what was written. |
| signatures, lists | A signature never rules out an ad that has a commoner word, and such a word's exact bit says just which of the list's ads have it. |
| filter, columns | A scan finds each match in the spans that it finishes once, and nothing else. |
| grid, squares | Z-order gives every square a consecutive range. A square's parts share out its ads, and its bounds cover them. |
| origin, frontier | No ad in a square ranks before its best rank or after its worst, by distance and then id, and only squares with nothing to add are skipped. |
| shortlist | The best matches are kept. |
| keys, reader | Each ad's words are read back from the lists. |
| segment, recent, store | Each ad is in one place, a merge keeps its point, words and count, and the places' answers add up to the whole index's. |

**Where the proofs stop.** They're about calls that return. Apart from `Cursor.parse`, they don't say that a call never panics or that it ends, and they say nothing of time or memory.

## What's checked at run time
- Counting how many ads have each word isn't proved. Every build checks those counts against the lists, and panics if one is wrong.
- Indexes and sums that aren't proved safe are checked as they're used.

## What's only tested
- That `add`, `build`, changes and `search` finish without a panic. The search is compared with a plain scan, page by page, on generated ads and queries, on two million ads in test/large.stet, on odd shapes and sizes in test/shapes.stet, and on the benchmark's kind of load in test/country.stet.
- The same with changes. changes.tests compares drawn changes and pages with a plain version, and test/changes.stet compares a much changed index with a fresh build.
- That links from one point keep their text, that old ones still work, that a link is safe in a URL, which reason a refusal gives, and that searches on other cores see whole changes.
- The same at large sizes. test/many_words.stet has more than 2^24 different words. Lists, scans and the sort by word are tested at the limit of 2^32 - 1 ads, but a whole index of that size would need some 140 GB to build, and has never been run. The largest is 300 million ads, in slow/many_ads.stet, which has to be run by hand.
- That different cells are numbered in Z-order, and that squares are skipped when they can be. No answer depends on either, and test/large.stet times the skipping.
- That searches from two points average at most five times as long as from one, which test/two_points.sh times on ten million ads.
- That a long list of excluded words doesn't stall a search, which test/large.stet and test/long_queries.sh time.
- What changes cost. test/changes.stet limits a changed index's search time and lists. nearads.tests limits the work of upkeep, and the memory that's left after removals and edits. The time of a change is only measured by hand.
- The size of an index. test/size.stet limits the lists for the benchmark's ten million ads, and nearads.tests limits all the memory of three smaller indexes. The peak during a build or a merge is only measured by hand.
