# Notes

## Open questions
SPEC.md is a short brief. These are the choices made where it's silent.
- **Must paging never repeat an ad, even across a rebuild?** It can today, if the ad has moved from before the cursor to past it, and one that moves the other way is missed. The alternative is to refuse a cursor from another index, which would end everyone's paging at each rebuild.
- **May a cursor show where the searcher is?** Its text has their exact point, so a shared link gives that away. A hash of the point would only hide it from a casual reader, so a caller who cares has to encrypt the text or round the point.
- **How compressed must the lists be?** With their signatures they take about 8 bytes an entry, which is twice a plain list of 32-bit numbers. Without them they'd take under a third of that, and searches would be three or four times as slow.
- **How large is the grid?** It's flat, with 2^31 cells a side, which is the most for which a squared distance fits in an Int. The caller turns latitude and longitude into cells. The edges don't wrap around.
- **Which of two equally near ads comes first?** The one with the lower id.
- **When are two words the same?** When their bytes are. Splitting text, and folding case and accents, are left to the caller.
- **Can ads be added, removed or saved?** Not in a built index. The caller builds a new one, and cursors carry over to it.
- **Must a search test every square for an empty list before it splits it?** It only tests the squares that it scans, and splits larger ones unread, since a test costs more than a split. The answers are the same.

## Rules that must always hold
1. Every ad that I'm shown has all the words that I asked for.
2. No ad that I'm shown has a word that I excluded.
3. No matching ad that I haven't been shown yet is closer than one that I have, by exact squared distance.
4. Turning the page never shows me an ad again.
5. If I keep turning pages, I see every matching ad.
6. Every ad that I'm shown is one that was added, with the id and the point that it was given.
7. I'm offered another page just when there are more matches, and only after a full one.

## Other rules
- A cursor only works at the point where its search began, so someone who is walking has to keep the first page's point.
- A cursor doesn't record its query's words. With other words, it returns their matches from the same distance on.
- In a rebuilt index, a new ad that's nearer than the cursor isn't shown.
