# Reviews

## 2027-01-09, at cd933a3
One bug, in what a change costs. No search of one index gave a wrong answer.

### Bug: with ads of 30 words, one removal can end a server
**Input.** Build ten million ads, with ids from 0, at even random points in a square of 4,000,000 cells a side. Give each 30 words, each drawn as `"w{k}"`, where k is `1e6.pow(rng.float())` rounded down, less 1. Remove ids 1 to 2,500,000, which is just short of a full merge. Put the index behind README.md's `locked port Ads = Index { search, post, edit, remove }`, around `cores.each(4, …)` and `http.serve` with the default `http.Config`. Send a request whose handler calls `Ads.remove(0)`, and 0.3 s later one that searches.

**The right answer.** The ad is removed, and the server goes on. README.md gives this port as the way to take changes beside searches. It says that with ten million ads a change holds searches up for "up to 10 s", and doesn't tie that to the ads' length. Thirty words is a title and a sentence or two, and this index builds in 3 s.

**What it did.** Neither request was answered. After 30 s the process ended with code 101, and logged "a method or an atomic block ran for 30 s past its task's limit". An index can't be saved, so it was lost too. Any server like this gets there, since a full merge comes due in ordinary use.

The wait is over 10 s without a server too. These are on four cores of an Intel Xeon:

| Words in an ad | `build` | `remove(0)`, with no server | `remove(0)`, in a request |
|-:|-:|-:|-|
| 12 | 1.2 s | 8 s | Status 500 after 14 s, and the server goes on |
| 30 | 3.0 s | 18 s | The server ends |
| 50 | 4.4 s | 30 s | The server ends, in both of two runs |
| 100 | 8.0 s | 51 s | Not tried |

With 12 words, the next change got a 500 as well, after 0.3 s, for passing a request's 250 ms of CPU time.

### For the owner to decide
1. **A cursor from a separate build can silently miss an ad that both indexes have at the same point.** Build A with bikes 10, 20 and 40 at (1,0), (2,0) and (4,0), and post 30 at (3,0). Then build B with all four. From (0,0), two to a page, B shows [10, 20] and gives the link 0_0_4_20. That link shows [30, 40] in B, but only [40] in A. It also happens from an old index to its replacement, for ads that the replacement took by `post` while it caught up. The ticket on changes only promised the ads that an index was built with. But NOTES.md's rule 5 makes no exception, and README.md's "Cursors" only warns of missing an ad whose point differs. Is that acceptable for restarts and replicas? If so, both should say it.
2. **A cursor that's kept after the words change silently hides the nearest matches.** With bikes at (1,0), (2,0) and (3,0), take the cursor after the first two, and search with it for "sofa". The sofa at (4,0) is shown, and the one at (1,0) isn't. NOTES.md says so, but README.md doesn't. Should it be refused, as it is for other points?
3. **A `limit` of 0 panics in the caller.** Its type, `PageSize`, rules that out, but README.md doesn't mention it, and a page size often comes from a URL.

### What was tried
- 3,199 drawn indexes of up to 30,000 ads, with the real tuning and 40 bursts of changes each. All 450,353 pages agreed with a plain model. They had one point or two, many searches open at once, and cursors that traveled as text. They included the grid's corners, the least and greatest ids, heavy ties, ads of thousands of words, emptied indexes, and words that are empty, all NULs, emoji, or 15 and 16 bytes long.
- Malformed links, and forged ones with extreme distances, ids and times. None caused a panic.
- Times on four million ads in eight shapes, such as one cell, a ring, and the line midway between the two points, before and after 900,000 changes. The slowest page of 20 took 33 ms, on the ring. Pages of up to all the ads took under 0.6 s.
- README.md's three programs, from another project through `stet add`, and the demo. All printed what they should.
- test/two_points.sh, where two points took at most 1.13 times as long as one, bench/long_queries.stet, and bench/live.stet on a million ads.

## 2027-01-09, at 5e66ace
Two more bugs, both in the spare index that README.md offers to anyone who can't wait for a merge. The bug above is still open.

Both use one server: demo/live.stet's `Ads` port around `cores.each(4, …)` and `http.serve`, with the default `http.Config` and bench/country.stet's ten million ads. A route queues the ids of sold ads. One `router.background` task owns the spare, and removes each id by `change_both`. That follows README.md, which says to call it "from one task that isn't a server's request". Four clients search throughout. Times are on four cores of an Intel Xeon.

### Bug 1: with a spare in a background task, a full merge loses sales, and can bring sold ads back
**Input.** Remove ids 0 to 2,499,997 before serving, which is two short of the most that need no full merge. Then sell 2,499,998, 2,499,999, 2,500,000 and the next few, 14 s or more apart, and search for each after every sale.

**The right answer.** Each sold ad is gone, and stays gone, by NOTES.md's rule 6 and README.md's "The next search sees each change". README.md offers the spare for just this merge.

**What it did.** The first two ads went. Selling 2,500,000 didn't remove it, and `change_both` neither returned nor failed. The server logged "background task 1 was stopped by its limit on CPU time between waits", and restarted the task, which needed a new spare:
- If that was a copy of the index from startup, the next sale **brought 2,499,998 and 2,499,999 back** into searches, with status 200. That happened in both of two runs.
- If it was a copy of the board's present index, by a method that I added to `Board`, **no later sale took effect**. All four that I tried stopped the task again, and their ads were still shown.

The 5 s limit is the server library's, but README.md doesn't mention it, and its own time for this merge is 7 to 10 s.

### Bug 2: with a spare in a background task, every change takes over a second, and holds searches up
**Input.** Start from the fresh index, and sell ids 0 to 4, 4 s apart.

**The right answer.** README.md says that a spare costs "twice the memory and work", so about 0.04 ms a change, and that the longest search then takes 40 ms. It only warns that a request would copy the index.

**What it did.** The same server is as fast as promised if the spare is on a core that doesn't serve, and bug 1 doesn't happen there either:

| The spare's owner | Each removal after the first | The longest search during each |
|-|-:|-:|
| A `router.background` task | 1.2 to 1.7 s | 1.2 to 1.7 s |
| A core of its own, outside `http.serve` | 0.04 to 0.08 ms | 2 to 4 ms |

So a million changes would take about two weeks. In the background task, a removal takes 7 ms with 100,000 ads, and 65 ms with a million.

### For the owner to decide
**A batch that's partly refused in `change_both` leaves the two indexes different.** With bikes 10, 20, 30, 40 and 50, pass it a function that removes 10 and then 99. It fails for 99, and 10 is still shown. Then remove 50, 40 and 30, a call each. Searches show [20, 30, 40], [10, 20, 30] and [20], so 10 comes and goes. The function's comment says "a change", but its type allows several, and README.md holds it up to be copied. Should it take a batch, or warn against one?

### What else was tried
- The first review's bug also needs no long ads. With one unique 20-byte word added to each of the benchmark's ads, such as a reference number, a full merge took 18 s and peaked at 7.2 GB. Without it, that was 7 s and 2.1 GB.
- Up to a million changes of one kind on ten million ads: only posts, only edits, 300 ads edited over and over, and ads removed soon after they're posted. A change averaged at most 0.03 ms, and searches took at most 2.6 times as long as before. Removing the two million ads in one part of the map left them 1.5 times as slow as in a fresh build.
- Ten million ids that fall, are scattered, or are multiples of 2^32. None slowed adding, building or the first change much.
- Memory stayed level at 300 MB while 100,000 ads were replaced about 60 times over, each with a new word. After all but ten of two million ads were removed, it fell to 47 MB.
- I read the unproved arithmetic that paces a search, weighs ads and schedules merges, and found no input that makes it panic or stall.
