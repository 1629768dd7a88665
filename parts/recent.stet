// The few ads that have been posted or edited, and aren't in a segment. A search looks at each.

import xxh
import ./catalog { Catalog, Entry, Placement, Request, share_no_id, entry_in, is_union }
import ./grid { Point }
import ./segment { Intake }
import ./shortlist { Hit, is_accounted_for, is_in_order }

// Each word sets a few bits of an ad's mask, which rules most ads out before their words are read.
type RecentAd { placement: Placement, mask: u64, words: Set<Text> }

spec fn RecentAd.stands_for(self, entry: Entry) -> Bool {
  @placement == entry.placement
    and (every word: Text { @words.has(word) == entry.words.has(word) })
    and every word in entry.words { covers(@mask, hash_bits_of(word)) }
}

spec fn covers(mask: u64, bits: u64) -> Bool { mask & bits == bits }

fn hash_bits_of(word: Str) -> u64 {
  hash = xxh.xxh64(word)
  (u64(1) << (hash & 63)) | (u64(1) << ((hash >> 6) & 63)) | (u64(1) << ((hash >> 12) & 63))
}

fn hash_bits_of_all(words: [Str]) -> u64 {
  claim every word in words { covers(result, hash_bits_of(word)) }
  claim every other: u64 {
    if every word in words { covers(other, hash_bits_of(word)) } { covers(other, result) }
  }

  var mask: u64 = 0
  for word in words { mask |= hash_bits_of(word) }
  mask
}

pub type Recent { by_id: Map<Int, RecentAd>, pub readonly ads: ProofOnly<Catalog> }
  claim every id: Int { @by_id.has(id) == @ads.has(id) }
  claim every id, ad in @by_id { @ads.get(id) is some(entry) and ad.stands_for(entry) }

pub fn Recent.new() -> Recent {
  claim result.ads.size() == 0

  Recent { by_id: Map(), ads: proof_only(SpecMap<Int, Entry>()) }
}

pub fn Recent.size(self) -> Size { @by_id.size }

pub fn Recent.has(self, id: Int) -> Bool {
  claim result == @ads.has(id)

  @by_id.has(id)
}

pub fn Recent.add(edit self, id: Int, placement: Placement, words: [Str]) {
  claim identical(@ads, (old @ads).with_entry(id, Entry { placement, words }))

  @by_id.put(id, RecentAd {
    placement,
    mask: hash_bits_of_all(words),
    words: Set.of(words.map(word => copy word)),
  })

  @ads = proof_only(@ads.with_entry(id, Entry { placement, words }))
}

// Returns where the ad was, or none if it wasn't here.
pub fn Recent.remove(edit self, id: Int) -> Placement? {
  claim result == (old @ads).get(id)?.placement
  claim identical(@ads, if result is none { old @ads } else { (old @ads).without(id) })

  ad = try @by_id.swap_remove(id)
  @ads = proof_only(@ads.without(id))
  ad.placement
}

pub fn Recent.pour_into(take self, edit intake: Intake) {
  proved require share_no_id(@ads, intake.ads)

  claim is_union(intake.ads, old intake.ads, @ads)

  for id, ad in @by_id {
    invariant every other: Int {
      intake.ads.get(other)
        == if @ads.has(other) and not _rest.has(other) {
          @ads.get(other)
        } else {
          (old intake.ads).get(other)
        }
    }

    words = ad.words.keys()
    intake.add(id, ad.placement, words.map(word => word[..]), proof_only(entry_in(@ads, id)))
  }
}

pub fn Recent.nearest(self, request: Request) -> List<Hit> {
  claim request.is_answered_by(result, @ads)

  if @by_id.is_empty() { return [] }
  mask = hash_bits_of_all(request.words)
  var hits = List<Hit>()
  for id, ad in @by_id {
    invariant every hit in hits { not _rest.has(hit.id) and request.is_right(hit, @ads) }
    invariant every other, entry in @ads {
      if request.needs(other, entry) and not _rest.has(other) {
        hits.has(request.hit_for(other, entry))
      }
    }

    if ad.hit_for(request, id, mask, proof_only(entry_in(@ads, id))) is some(hit) { hits.push(hit) }
  }

  first_few(hits, request.count)
}

// Returns none unless a request needs the ad. mask is that of the request's words.
inline fn RecentAd.hit_for(
  self,
  request: Request,
  id: Int,
  mask: u64,
  entry: ProofOnly<Entry>,
) -> Hit? {
  proved require @stands_for(entry)
  proved require if every word in request.words { covers(@mask, hash_bits_of(word)) } {
    covers(@mask, mask)
  }

  claim result == if request.needs(id, entry) { request.hit_for(id, entry) } else { none }

  if @mask & mask != mask or @placement.time > request.began { return none }
  hit = Hit {
    id,
    at: @placement.at,
    squared_distance: request.origin.squared_distance(@placement.at),
  }

  is_needed = hit.rank().is_before(request.before)
    and request.after.is_before(hit.rank())
    and request.words.all(word => @words.has(word))
    and not request.without.any(word => @words.has(word))
  if is_needed { hit } else { none }
}

fn first_few(take found: List<Hit>, count: Size) -> List<Hit> {
  proved require found.all_distinct(hit => hit.id)

  claim result.size <= count and is_in_order(result) and every hit in result { found.has(hit) }
  claim every hit in found { is_accounted_for(hit, result, count) }

  var hits = found
  hits.sort_with((a, b) => a.rank().is_before(b.rank()))
  hits.truncate(count)
  hits
}
