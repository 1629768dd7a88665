// What an index stands for, and what a search asks of it.

import ./grid { Point }
import ./rank { Rank }
import ./shortlist { Hit, is_accounted_for, is_in_order }

// An ad as it was given, without its id.
pub data Entry { at: Point, words: List<Text> }

// Ads by id. Only claims use this.
pub type Catalog = SpecMap<Int, Entry>

pub spec fn have_same_words(words: [Text], others: [Text]) -> Bool {
  every word: Text { words.has(word) == others.has(word) }
}

// Asks for the first count matches that rank after `after`.
pub data Request { near: Point, words: [Str], without: [Str], after: Rank, count: Size }
  where count >= 1

pub spec fn Request.hit_for(self, id: Int, entry: Entry) -> Hit {
  Hit { id, at: entry.at, squared_distance: @near.squared_distance(entry.at) }
}

pub spec fn Request.wants(self, id: Int, entry: Entry) -> Bool {
  (every word in @words { entry.words.has(word) })
    and (every word in @without { not entry.words.has(word) })
    and @after.is_before(@hit_for(id, entry).rank())
}

// Whether some hits are the first that a request wants of some ads.
pub spec fn Request.is_answered_by(self, hits: [Hit], ads: Catalog) -> Bool {
  hits.size <= @count
    and is_in_order(hits)
    and (every hit in hits {
      ads.get(hit.id) is some(entry) and @wants(hit.id, entry) and hit == @hit_for(hit.id, entry)
    })
    and every id, entry in ads {
      if @wants(id, entry) { is_accounted_for(@hit_for(id, entry), hits, @count) }
    }
}
