// Some ads that were numbered and listed together.

import ./ad_log { Ad, AdLog, have_different_ids }
import ./ad_table { AdTable }
import ./catalog { Catalog, Entry, Request, have_same_words }
import ./curve { curve_order, is_numbering }
import ./filter { Filter }
import ./grid { Point }
import ./lists { WordLists }
import ./search
import ./shortlist { Hit }
import ./squares { LeafSize, SquareTree, has_cells_by_id }
import ./word_log { WordLog, Wording }

// Whether a catalog has an ad, with some words in any order.
spec fn is_listed(ad: Ad, wording: Wording, ads: Catalog) -> Bool {
  ads.get(ad.id) is some(entry)
    and entry.at == ad.at
    and have_same_words(entry.words, wording.words)
}

// The ads for a segment, as they're collected.
pub type Intake { log: AdLog, words: WordLog, pub readonly ads: ProofOnly<Catalog> }
  claim @words.ads.size == @log.ads.size and @ads.size() == @log.ads.size
  claim every position, ad in @log.ads { is_listed(ad, @words.ads[position], @ads) }
  claim every id, _ in @ads {
    any ad in @log.ads { ad.id == id }
  }

pub fn Intake.new() -> Intake {
  claim result.ads.size() == 0

  Intake { log: AdLog(), words: WordLog(), ads: proof_only(SpecMap<Int, Entry>()) }
}

pub fn Intake.size(self) -> Size {
  claim result == @ads.size()

  @log.ads.size
}

pub fn Intake.has(self, id: Int) -> Bool {
  claim result == @ads.has(id)

  @log.has(id)
}

pub fn Intake.add(edit self, id: Int, at: Point, words: [Str]) {
  proved require not @ads.has(id)

  claim identical(@ads, (old @ads).with_entry(id, Entry { at, words }))

  @log.add(Ad { id, at })
  @words.add(words)
  @ads = proof_only(@ads.with_entry(id, Entry { at, words }))
}

pub type Segment { tree: SquareTree, lists: WordLists, pub readonly ads: ProofOnly<Catalog> }
  claim @lists.ads.size == @tree.ads.size
  claim every number, ad in @tree.ads.all { is_listed(ad, @lists.ads[number], @ads) }
  claim every id, _ in @ads {
    any ad in @tree.ads.all { ad.id == id }
  }

// The intake's memory is freed as the segment grows.
pub fn Segment.new(take intake: Intake, leaf_size: LeafSize) -> Segment {
  claim identical(result.ads, intake.ads)

  spec (given, wordings) = (intake.log.ads, intake.words.ads)
  Intake { log, words, ads } = take intake
  (by_number, order) = numbered(log)
  proof pigeonhole_in_range(order, position => position, 0, given.size)
  Segment {
    tree: SquareTree(by_number, leaf_size),
    lists: WordLists(words.finish(), order, proof_only(wordings)),
    ads,
  }
}

// Returns the ads by number, and the position at which each was added.
fn numbered(take log: AdLog) -> (AdTable, List<u32>) {
  claim is_numbering(result.1, log.ads.size)
    and result.0.all == result.1.map(position => log.ads[position])
  claim have_different_ids(result.0.all) and has_cells_by_id(result.0.all)

  order = curve_order(log.ads)
  (AdTable(log.ads, order), order)
}

pub fn Segment.list_bytes(self) -> Size { @lists.byte_count() }

pub fn Segment.nearest(self, request: Request) -> List<Hit> {
  claim request.is_answered_by(result, @ads)

  filter = Filter(@lists, request.words, request.without) else return []
  search.nearest(@tree, filter, request.near, request.after, request.count)
}
