# Reviews

## 2027-01-09, at cd933a3
One bug, in what a change costs. No search of one index gave a wrong answer.

### Bug: with ads of 30 words, one removal can end a server
**Input.** Build ten million ads, with ids from 0, at even random points in a square of 4,000,000 cells a side. Give each 30 words, each drawn as `"w{k}"`, where k is `1e6.pow(rng.float())` rounded down, less 1. Remove ids 1 to 2,500,000, which is just short of a full merge. Put the index behind README.md's `locked port Ads = Index { search, post, edit, remove }`, around `cores.each(4, …)` and `http.serve` with the default `http.Config`. Send a request whose handler calls `Ads.remove(0)`, and 0.3 s later one that searches.

**The right answer.** The ad is removed, and the server goes on. README.md gives this port as the way to take changes beside searches. It says that with ten million ads a change holds searches up for "up to 10 s", and doesn't tie that to the ads' length. Thirty words is a title and a sentence or two, and this index builds in 3 s.

**What it did.** Neither request was answered. After 30 s the process ended with code 101, and logged "a method or an atomic block ran for 30 s past its task's limit". An index can't be saved, so it was lost too. Any server like this gets there, since a full merge comes due in ordinary use.

The wait is over 10 s without a server too. These are on four cores of an Intel Xeon:

| Words in an ad | `build` | `remove(0)`, with no server | `remove(0)`, in a request |
|-:|-:|-:|-|
| 12 | 1.2 s | 8 s | Status 500 after 14 s, and the server goes on |
| 30 | 3.0 s | 18 s | The server ends |
| 50 | 4.4 s | 30 s | The server ends, in both of two runs |
| 100 | 8.0 s | 51 s | Not tried |

With 12 words, the next change got a 500 as well, after 0.3 s, for passing a request's 250 ms of CPU time.

### For the owner to decide
1. **A cursor from a separate build can silently miss an ad that both indexes have at the same point.** Build A with bikes 10, 20 and 40 at (1,0), (2,0) and (4,0), and post 30 at (3,0). Then build B with all four. From (0,0), two to a page, B shows [10, 20] and gives the link 0_0_4_20. That link shows [30, 40] in B, but only [40] in A. It also happens from an old index to its replacement, for ads that the replacement took by `post` while it caught up. The ticket on changes only promised the ads that an index was built with. But NOTES.md's rule 5 makes no exception, and README.md's "Cursors" only warns of missing an ad whose point differs. Is that acceptable for restarts and replicas? If so, both should say it.
2. **A cursor that's kept after the words change silently hides the nearest matches.** With bikes at (1,0), (2,0) and (3,0), take the cursor after the first two, and search with it for "sofa". The sofa at (4,0) is shown, and the one at (1,0) isn't. NOTES.md says so, but README.md doesn't. Should it be refused, as it is for other points?
3. **A `limit` of 0 panics in the caller.** Its type, `PageSize`, rules that out, but README.md doesn't mention it, and a page size often comes from a URL.

### What was tried
- 3,199 drawn indexes of up to 30,000 ads, with the real tuning and 40 bursts of changes each. All 450,353 pages agreed with a plain model. They had one point or two, many searches open at once, and cursors that traveled as text. They included the grid's corners, the least and greatest ids, heavy ties, ads of thousands of words, emptied indexes, and words that are empty, all NULs, emoji, or 15 and 16 bytes long.
- Malformed links, and forged ones with extreme distances, ids and times. None caused a panic.
- Times on four million ads in eight shapes, such as one cell, a ring, and the line midway between the two points, before and after 900,000 changes. The slowest page of 20 took 33 ms, on the ring. Pages of up to all the ads took under 0.6 s.
- README.md's three programs, from another project through `stet add`, and the demo. All printed what they should.
- test/two_points.sh, where two points took at most 1.13 times as long as one, bench/long_queries.stet, and bench/live.stet on a million ads.
