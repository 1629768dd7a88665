// What an index stands for, and what a search asks of it.

import ./grid { Point }
import ./origin { Origin }
import ./rank { Rank, after_all }
import ./shortlist { Hit, is_accounted_for, is_in_order }

// An index's time is how many posts and moves it has had. So it's 0 when the index is built.
pub type Time = Int where it >= 0

// Where an ad is, and when it was posted or moved there.
pub data Placement { at: Point, time: Time }

// An ad as it was last given, without its id.
pub data Entry { placement: Placement, words: List<Text> }

// Ads by id. Only claims use this.
pub type Catalog = SpecMap<Int, Entry>

pub spec fn entry_in(ads: Catalog, id: Int) -> Entry {
  ads.get(id) else Entry { placement: Placement { at: Point { x: 0, y: 0 }, time: 0 }, words: [] }
}

pub spec fn have_same_words(words: [Text], others: [Text]) -> Bool {
  every word: Text { words.has(word) == others.has(word) }
}

pub spec fn share_no_id(ads: Catalog, others: Catalog) -> Bool {
  every id, _ in ads { not others.has(id) }
}

// Whether a catalog has just the ads of two others.
pub spec fn is_union(all: Catalog, ads: Catalog, others: Catalog) -> Bool {
  every id: Int {
    all.get(id) == if others.has(id) { others.get(id) } else { ads.get(id) }
  }
}

// Asks for the first count matches that rank after `after`, and have been in place since a search
// began. Those that don't rank before `before` aren't needed.
pub data Request {
  origin: Origin,
  words: [Str],
  without: [Str],
  began: Time,
  after: Rank,
  before: Rank = after_all,
  count: Size,
} where count >= 1

// The same request, for the ads that could displace one of the hits so far.
pub fn Request.to_improve(self, hits: [Hit]) -> Request {
  from self

  if hits.size < @count { self } else { Request { ..self, before: hits[@count - 1].rank() } }
}

pub spec fn Request.hit_for(self, id: Int, entry: Entry) -> Hit {
  at = entry.placement.at
  Hit { id, at, squared_distance: @origin.squared_distance(at) }
}

pub spec fn Request.wants(self, id: Int, entry: Entry) -> Bool {
  (every word in @words { entry.words.has(word) })
    and (every word in @without { not entry.words.has(word) })
    and entry.placement.time <= @began
    and @after.is_before(@hit_for(id, entry).rank())
}

pub spec fn Request.needs(self, id: Int, entry: Entry) -> Bool {
  @wants(id, entry) and @hit_for(id, entry).rank().is_before(@before)
}

// Whether a hit shows one of some ads, which a request wants.
pub spec fn Request.is_right(self, hit: Hit, ads: Catalog) -> Bool {
  ads.get(hit.id) is some(entry) and @wants(hit.id, entry) and hit == @hit_for(hit.id, entry)
}

// Whether some hits are the first that a request wants of some ads.
pub spec fn Request.is_answered_by(self, hits: [Hit], ads: Catalog) -> Bool {
  hits.size <= @count
    and is_in_order(hits)
    and (every hit in hits { @is_right(hit, ads) })
    and every id, entry in ads {
      if @needs(id, entry) { is_accounted_for(@hit_for(id, entry), hits, @count) }
    }
}
