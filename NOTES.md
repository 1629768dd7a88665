# Notes

## Open questions
None.

## Rules that must always hold
1. Every ad that I'm shown has all the words that I asked for, and none that I excluded.
2. Every ad that I'm shown is in the index now, with the id and the point that it was last given.
3. Every ad that I'm shown comes with its exact squared distance from my point, or from the nearer of my two. No matching ad that I haven't been shown yet is closer by that distance, unless it changed after my search began, or rule 5 lets it be left out.
4. Whatever changes come between my pages of one index, I never see an id twice.
5. If I keep turning pages, I see every ad that matched and stayed in place throughout. But with a link from another build, any ad that this index has posted or moved since its build may be shown or left out.
6. I'm offered another page just when there are more matches for my search, and only after a full one.
7. My old links still work. One that has no time in it is a search that began before any change.
8. After any changes, a new search shows the same ads, in the same order and pages, as a fresh build of the present ads would.
9. A refused change alters no answer, then or later, and no search sees half of one.
10. However long changes go on, memory stays in proportion to the ads that are there now.

In a server that's set up as README.md shows:

11. A change that's accepted is made once or refused, in the order accepted, and I can learn which, and why.
12. Once a change is reported made, every new search sees it, and a sold ad never comes back unless it's posted again.
13. No change, however much upkeep it brings on, ends or stalls the server, or has a request stopped by its limits.
14. On four cores, with ten million ads of 30 words or of bench/common/country.stet's, no search waits more than 0.25 s, and changes that bring on no merge average under 1 ms.

## Other rules
- The same point given twice finds what it does alone, but counts as two points for a cursor.
- In a rebuilt index, a new ad that's nearer than the cursor isn't shown.
- An ad that has moved back, or been removed and posted again, is still left out of the searches that had begun.
- Posting is refused for a taken id before it's refused for a full index. Removed ads don't count toward the limit.
