# nearads
A search index for classified ads, which returns the nearest ads that have some words and lack others, a page at a time.

Add it to a Stet program with `stet add PATH/TO/THIS/FOLDER local/nearads`, and then:

```stet
import local/nearads { Builder, Cursor, Point, Query }

fn main() {
  var builder = Builder()
  builder.add(1, Point { x: 900, y: 500 }, ["used", "blue", "bicycle"])
  builder.add(2, Point { x: 103, y: 104 }, ["used", "blue", "bicycle"])
  builder.add(3, Point { x: 101, y: 100 }, ["used", "blue", "bicycle", "broken"])
  builder.add(4, Point { x: 100, y: 100 }, ["used", "red", "bicycle"])
  index = builder.build()

  query = Query { near: Point { x: 100, y: 100 }, words: ["blue", "bicycle"], without: ["broken"] }
  var cursor: Cursor? = none
  loop {
    page = index.search(query, limit: 20, after: cursor)
    for hit in page.hits { Console.print("ad {hit.id}, {hit.squared_distance}") }
    cursor = page.next else break
  }
}
```
That prints `ad 2, 25` and `ad 1, 800000`. demo/main.stet is a longer program, which starts from latitudes, longitudes and titles. Build it with `stet build demo/main.stet -o tmp/demo`, and try `tmp/demo blue bicycle -broken`.

| Call | What it does |
|-|-|
| `builder.add(id, at, words)` | Adds an ad under any Int of yours. It fails if that id is taken, or the builder already has 2^32 - 1 ads. |
| `builder.build()` | Returns an Index, which never changes. When the ads do, build another. |
| `index.search(query, limit, after)` | Returns a Page. Its `hits` are nearest first, and equally near ones are in order of id. Its `next` is none if there are no more. It fails if the cursor is from a search near another point. |
| `cursor.text()`, `Cursor.parse(text)` | Write a cursor for a URL, and read it back. The text includes the searcher's point. |
| `index.list_bytes()` | Returns the size of the compressed lists. |

- **Points** are cells of a flat grid, with coordinates from 0 to 2^31 - 1. You choose the projection and the size of a cell. `Coordinate.of(n)` checks a number from outside.
- **Words** are compared byte for byte, so fold case and accents the same way in ads and queries.
- **Cursors** hold a distance and an id, so they still work after the index is rebuilt.

## How it works
Ads are numbered in Z-order, so each square of the map has a consecutive range of numbers. Each word's numbers are an Elias-Fano list, or a bitmap if at least one ad in 16 has the word. Both can count their entries in a range without being decoded. A search opens squares from nearest to farthest. It drops one where a required word has no entries, or that earlier pages have used up, scans one that has few candidates, and splits the rest.

bench/main.stet makes up ten million ads of ten words each. On one core of an AMD EPYC, their index takes about 17 s to build, and its lists take 153 MB, or 12 bits a word. These are the median times for a page of 20:

| Search | Time |
|-|-:|
| No words | 4 µs |
| No words, over the first 5,000 pages | 18 µs |
| Three common words | 8 µs |
| A word from another city, and one more | 9 µs |
| Two words that are each in under 0.3% of ads, without a third | 110 µs |
| Two words that are each in half the ads, but never together | 430 µs |
| Five words that are each in about 3% of ads, with one match in all | 1.6 ms |

At worst, a page reads every candidate. That happens if the ads form a ring around the searcher, and takes 50 ms for 1.5 million of them.

## What's proved
- A page is in order of distance and then id, and has at most `limit` hits. Each hit has the exact squared distance to its point.
- Paging never goes back. A page's hits are all past the cursor that it was given, none is past the cursor that it returns, and that cursor is no earlier than the last. So the same id at the same point can't be on two pages, even across a rebuild.
- Z-order gives every square a consecutive range. Nothing inside a square's bounds is nearer or farther than the search takes it to be.
- `add` and `search` fail only as the table says, and a refused ad changes nothing. No text makes `Cursor.parse` panic.

## What's only tested
- That every hit has all the requested words and none of the excluded ones.
- That no closer match is missed, that paging reaches every match, and that no ad is on one page twice.
- That the lists read back what was stored, that the ads are numbered in Z-order and keep their ids and points, that each square's bounds cover its ads, and that a cursor survives being written as text.

The search is compared with a plain scan, page by page, on generated ads and queries, and on two million ads in test/large.stet. Indexes and sums that aren't proved safe are checked at run time.
