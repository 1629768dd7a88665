// The few ads that have been posted or edited, and aren't in a segment. A search looks at each.

import xxh
import ./catalog { Catalog, Entry, Placement, Request }
import ./grid { Point }
import ./segment { Intake }
import ./shortlist { Hit }

// Each word sets a few bits of an ad's mask, which rules most ads out before their words are read.
type RecentAd { placement: Placement, mask: u64, words: Set<Text> }

fn mask_of(word: Str) -> u64 {
  hash = xxh.xxh64(word)
  (u64(1) << (hash & 63)) | (u64(1) << ((hash >> 6) & 63)) | (u64(1) << ((hash >> 12) & 63))
}

fn mask_of_all(words: [Str]) -> u64 {
  var mask: u64 = 0
  for word in words { mask |= mask_of(word) }
  mask
}

pub type Recent { by_id: Map<Int, RecentAd>, pub readonly ads: ProofOnly<Catalog> }

pub fn Recent.new() -> Recent {
  claim result.ads.size() == 0

  Recent { by_id: Map(), ads: proof_only(SpecMap<Int, Entry>()) }
}

pub fn Recent.size(self) -> Size { @by_id.size }

pub fn Recent.has(self, id: Int) -> Bool {
  claim result == @ads.has(id)

  @by_id.has(id)
}

pub fn Recent.add(edit self, id: Int, placement: Placement, words: [Str]) {
  claim identical(@ads, (old @ads).with_entry(id, Entry { placement, words }))

  var ad = RecentAd { placement, mask: mask_of_all(words), words: Set() }
  for word in words { ad.words.add(word) }
  @by_id.put(id, ad)
  @ads = proof_only(@ads.with_entry(id, Entry { placement, words }))
}

// Returns where the ad was, or none if it wasn't here.
pub fn Recent.remove(edit self, id: Int) -> Placement? {
  claim result == (old @ads).get(id)?.placement
  claim identical(@ads, if result is none { old @ads } else { (old @ads).without(id) })

  ad = try @by_id.swap_remove(id)
  @ads = proof_only(@ads.without(id))
  ad.placement
}

pub fn Recent.pour_into(take self, edit intake: Intake) {
  var words = List<Str>()
  for id, ad in @by_id {
    words.clear()
    for word in ad.words { words.push(word) }
    intake.add(id, ad.placement, words, proof_only(@ads.get(id)?.words else []))
  }
}

pub fn Recent.nearest(self, request: Request) -> List<Hit> {
  claim request.is_answered_by(result, @ads)

  if @by_id.is_empty() { return [] }
  wanted = mask_of_all(request.words)
  var hits = List<Hit>()
  for id, ad in @by_id {
    if ad.mask & wanted != wanted or ad.placement.time > request.began { continue }
    at = ad.placement.at
    hit = Hit { id, at, squared_distance: request.near.squared_distance(at) }
    if request.after.is_before(hit.rank())
        and hit.rank().is_before(request.before)
        and request.words.all(word => ad.words.has(word))
        and not request.without.any(word => ad.words.has(word)) {
      hits.push(hit)
    }
  }

  hits.sort_with((a, b) => a.rank().is_before(b.rank()))
  hits.truncate(request.count)
  hits
}
