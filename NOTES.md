# Notes

## Open questions
None.

## Rules that must always hold
1. Every ad that I'm shown has all the words that I asked for.
2. No ad that I'm shown has a word that I excluded.
3. No matching ad that I haven't been shown yet is closer than one that I have, by exact squared distance from my point or the nearer of my two, unless it changed after my search began, or rule 5 lets it be left out.
4. Whatever changes come between my pages of one index, I never see an id twice.
5. If I keep turning pages, I see every ad that matched and stayed in place throughout. But with a link from another build, any ad that this index has posted or moved since its build may be shown or left out.
6. Every ad that I'm shown is in the index now, with the id and the point that it was last given.
7. I'm offered another page just when there are more matches for my search, and only after a full one.
8. After any changes, a new search shows the same ads, in the same order and pages, as a fresh build of the present ads would.
9. A refused change alters no answer, then or later, and no search sees half of one.
10. However long changes go on, memory stays in proportion to the ads that are there now.
11. If I give two points, every ad that I'm shown comes with its exact squared distance from the nearer one.
12. If I give one point, I get the answers and the links that I did before there could be two, and my old links still work.

In a server that's set up as README.md shows:

13. A change that's accepted is made once or refused, in the order accepted, and I can learn which, and why.
14. Once a change is reported made, every new search sees it, and a sold ad never comes back unless it's posted again.
15. No change, however much upkeep it brings on, ends or stalls the server, or has a request stopped by its limits.
16. With ten million ads of 30 words or the benchmark's, on four cores, no search waits more than 0.25 s, and changes that bring on no merge average under 1 ms.

## Other rules
- A cursor only works with the points that its search began with, in the same order, so someone who is walking has to keep the first page's points.
- The same point given twice finds what it does alone, but counts as two points for a cursor.
- With other words than its search began with, a cursor returns their matches from the same distance on.
- A page size below 1 panics in the caller. The server refuses one, or one over 1,000, with 400.
- In a rebuilt index, a new ad that's nearer than the cursor isn't shown.
- A later page leaves out the ads that were posted or moved since its search began, even one that has moved back, or been removed and posted again.
- An edit only moves an ad if the point differs. If new words make an ad match, a search that has begun shows it, unless its cursor is already past it.
- A page that was offered can turn out empty, if its ads have changed since.
- A link from before ads could change is a search that began before any change.
- Posting is refused for a taken id before it's refused for a full index. Removed ads don't count toward the limit.
- An index can't be saved.
