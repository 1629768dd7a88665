// Some ads that were numbered and listed together.

part proofs/segment

import parallel
import ./ad_log { Ad, AdLog, have_different_ids }
import ./ad_table { AdTable }
import ./bits { bit_at }
import ./catalog {
  Catalog, Entry, Placement, Request, Time, share_no_id, entry_in, have_same_words, is_union,
}
import ./curve { curve_order, is_numbering }
import ./dense { DenseList }
import ./filter { Filter }
import ./grid { Point }
import ./lists { WordLists }
import ./reader { WordReader, are_words_of }
import ./search
import ./shortlist { Hit }
import ./span { Span }
import ./sparse { padding }
import ./squares { LeafSize, SquareTree, has_cells_by_id }
import ./weights { Weights }
import ./word_log { WordLog, Wording }

// A list of times leaves out any zeros at its end, so the ads of a Builder take no room in one.
fn time_at(times: [Time], at: Int) -> Time { times.get(at) else 0 }

// The ads for a segment, as they're collected.
pub type Intake {
  log: AdLog,
  words: WordLog,
  times: List<Time> = [],
  pub readonly weights: Weights = Weights(),
  pub readonly ads: ProofOnly<Catalog>,
}
  claim @times.size <= @log.ads.size
  claim @words.ads.size == @log.ads.size and @ads.size() == @log.ads.size
  claim every position, ad in @log.ads {
    is_listed(ad, time_at(@times, position), @words.ads[position], @ads)
  }
  claim every id, _ in @ads {
    any ad in @log.ads { ad.id == id }
  }

pub fn Intake.new() -> Intake {
  claim result.ads.size() == 0

  Intake { log: AdLog(), words: WordLog(), ads: proof_only(SpecMap<Int, Entry>()) }
}

pub fn Intake.size(self) -> Size {
  claim result == @ads.size()

  @log.ads.size
}

pub fn Intake.has(self, id: Int) -> Bool {
  claim result == @ads.has(id)

  @log.has(id)
}

// entry has the same words as they were given, in their order and with any repeats. Unless this is
// inline, a Builder adds ads a tenth slower.
pub inline fn Intake.add(
  edit self,
  id: Int,
  placement: Placement,
  words: [Str],
  entry: ProofOnly<Entry>,
) {
  proved require not @ads.has(id) and entry.placement == placement
  proved require every word: Text { entry.words.has(word) == words.has(word) }

  claim identical(@ads, (old @ads).with_entry(id, entry))

  if placement.time > 0 {
    @times.grow_to(@log.ads.size, 0)
    @times.push(placement.time)
  }

  @log.add(Ad { id, at: placement.at })
  @words.add(words)
  @weights.add(id, words)
  @ads = proof_only(@ads.with_entry(id, entry))
}

// A removed ad keeps its number and its entries, and has its bit set in removed. That and by_id are
// empty until they're needed, so an index that's never changed doesn't pay for them. times has when
// each ad was placed, unless they're all 0, and none is after latest.
pub type Segment {
  tree: SquareTree,
  lists: WordLists,
  times: List<Time>,
  latest: Time,
  pub readonly weights: Weights,
  by_id: List<u32> = [],
  removed: List<u8> = [],
  pub readonly ads: ProofOnly<Catalog>,
}
  claim @lists.ads.size == @tree.ads.size
  claim (@times.size == 0 or @times.size == @tree.ads.size)
    and every time in @times { time <= @latest }
  claim @times.size > 0 or @latest == 0
  claim @by_id.size == 0 or are_by_id(@by_id, @tree.ads.all)
  claim every number, ad in @tree.ads.all {
    if bit_at(@removed, number) {
      not @ads.has(ad.id)
    } else {
      is_listed(ad, time_at(@times, number), @lists.ads[number], @ads)
    }
  }
  claim every id, _ in @ads {
    any ad in @tree.ads.all { ad.id == id }
  }

// The intake's memory is freed as the segment grows.
pub fn Segment.new(take intake: Intake, leaf_size: LeafSize) -> Segment {
  claim identical(result.ads, intake.ads)

  spec (given, wordings) = (intake.log.ads, intake.words.ads)
  Intake { log, words, times, weights, ads } = take intake
  (by_number, order) = numbered(log)
  proof pigeonhole_in_range(order, position => position, 0, given.size)
  Segment {
    times: if times.is_empty() { [] } else { order.map(position => time_at(times, position)) },
    latest: times.max() else 0,
    tree: SquareTree(by_number, leaf_size),
    lists: WordLists(words.finish(), order, proof_only(wordings)),
    weights,
    ads,
  }
}

// Returns the ads by number, and the position at which each was added.
fn numbered(take log: AdLog) -> (AdTable, List<u32>) {
  claim is_numbering(result.1, log.ads.size)
    and result.0.all == result.1.map(position => log.ads[position])
  claim have_different_ids(result.0.all) and has_cells_by_id(result.0.all)

  order = curve_order(log.ads)
  (AdTable(log.ads, order), order)
}

pub fn Segment.list_bytes(self) -> Size { @lists.byte_count() }

pub fn Segment.nearest(self, request: Request) -> List<Hit> {
  claim request.is_answered_by(result, @ads)

  var filter = Filter(@lists, request.words, request.without) else return []
  if not @removed.is_empty() {
    filter.add_list(:dense(DenseList(@removed)), is_required: false)
  }

  if request.began < @latest { filter.add_times(@times, request.began) }
  search.nearest(@tree, filter, request.origin, request.after, request.count)
}

// Returns the number of the ad with an id, unless it isn't here or has been removed.
fn Segment.number_of(edit self, id: Int) -> u32? {
  claim identical(self, Segment { ..old self, by_id: @by_id })
  claim (result is not none) == @ads.has(id)
  claim if result is some(number) { number < @tree.ads.size and @tree.ads.all[number].id == id }

  if @by_id.is_empty() { @by_id = numbers_by_id(@tree.ads) }
  place = @by_id.size.partition_point(i => @tree.ads.id(@by_id[i]) < id)
  prove every i, other in @by_id { @tree.ads.all[other].id != id or i == place }
  number = try @by_id.get(place)
  if @tree.ads.id(number) == id and not @is_removed(number) { number } else { none }
}

fn numbers_by_id(ads: AdTable) -> List<u32> {
  proved require have_different_ids(ads.all)

  claim are_by_id(result, ads.all)

  var pairs = List.filled_by(ads.size, number => (ads.id(u32(number)), u32(number)))
  pairs.sort_by_int(pair => pair.0)
  pairs.map(pair => pair.1)
}

fn Segment.is_removed(self, number: u32) -> Bool {
  claim result == bit_at(@removed, number)

  not @removed.is_empty() and DenseList(@removed).has(number)
}

pub fn Segment.has(edit self, id: Int) -> Bool {
  claim result == @ads.has(id) and identical(@ads, old @ads)

  @number_of(id) is not none
}

// Returns where the ad was, or none if it wasn't here.
pub fn Segment.remove(edit self, id: Int) -> Placement? {
  claim result == (old @ads).get(id)?.placement
  claim identical(@ads, if result is none { old @ads } else { (old @ads).without(id) })

  number = try @number_of(id)
  @removed.grow_to(DenseList.size_for(@tree.ads.size) + padding, 0)
  DenseList.add(edit @removed, [number])
  @weights.remove(id)
  @ads = proof_only(@ads.without(id))
  @placement(number)
}

fn Segment.placement(self, number: u32) -> Placement {
  Placement { at: @tree.ads.at(number), time: time_at(@times, number) }
}

const spans_per_round = 4
const max_rounds = 8

// Adds the ads that are left to an intake.
pub fn Segment.pour_into(take self, edit intake: Intake) {
  proved require share_no_id(@ads, intake.ads)

  claim is_union(intake.ads, old intake.ads, @ads)

  vocabulary = @lists.vocabulary()
  reader = WordReader(@lists, vocabulary)

  // Each span costs a look at every word's list, and each round's words are all in memory at once.
  round_count = (Int(@tree.ads.size) / (vocabulary.size + 1)).clamp(1, max_rounds)
  span_size = Int(@tree.ads.size).ceil_div(round_count * spans_per_round)
  var done: u32 = 0
  while done < @tree.ads.size {
    invariant done <= @tree.ads.size and @is_poured(done, intake.ads, old intake.ads)

    cuts = List.filled_by(spans_per_round + 1, i => u32(min(done + i * span_size, @tree.ads.size)))
    spans = parallel.filled_by(spans_per_round, i => reader.read(Span {
      start: cuts[i],
      end: cuts[i + 1],
    }))

    for i, ads in spans {
      invariant @is_poured(cuts[i], intake.ads, old intake.ads)

      @pour_span(cuts[i], ads, vocabulary, edit intake, proof_only(old intake.ads))
    }

    done = cuts[spans_per_round]
  }
}

// ads has the words of the ads from some number on, as positions in the vocabulary.
fn Segment.pour_span(
  self,
  first: u32,
  ads: [List<u32>],
  vocabulary: [Text],
  edit intake: Intake,
  earlier: ProofOnly<Catalog>,
) {
  proved require share_no_id(@ads, earlier) and @is_poured(first, intake.ads, earlier)
  proved require first + ads.size <= @tree.ads.size
    and every i, positions in ads { are_words_of(@lists.ads[first + i], positions, vocabulary) }

  claim @is_poured(first + ads.size, intake.ads, earlier)

  var words = List<Str>()
  for i, positions in ads {
    invariant @is_poured(first + i, intake.ads, earlier)

    number = first + u32(i)
    if @is_removed(number) { continue }
    words.clear()
    for k, position in positions {
      invariant words.size == k and every j in 0..k { words[j] == vocabulary[positions[j]] }

      words.push(vocabulary[position])
    }

    prove every word: Text { @lists.ads[number].words.has(word) == words.has(word) }
    id = @tree.ads.id(number)
    intake.add(id, @placement(number), words, proof_only(entry_in(@ads, id)))
  }
}
