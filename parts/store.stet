// All of an index's ads. Each is in one of the segments, or among the recent ones.
//
// A segment can only lose ads. New and edited ones wait among the recent ones until there are
// enough to build another. Each segment is many times as large as the next, so a search has few to
// ask, and an ad is only built into a few before it reaches the first.

part proofs/store

import ./catalog { Catalog, Entry, Placement, Request, Time, share_no_id }
import ./grid { Point }
import ./recent { Recent }
import ./segment { Intake, Segment }
import ./shortlist { Hit, is_accounted_for, is_in_order }
import ./squares { LeafSize }

// These only decide how long things take. Tests pass small ones, so that a few ads make deep trees
// and several segments.
pub data Tuning {
  leaf_size: LeafSize = 64,
  // There are fewer recent ads than this.
  recent_limit: Size = 256,
  // A new segment takes in the one before it, unless that's this many times as large.
  ratio: Size = 8,
}

pub type Store {
  tuning: Tuning,
  segments: List<Segment>,
  recent: Recent,
  pub readonly size: Size,
  pub readonly now: Time = 0,
  pub readonly ads: ProofOnly<Catalog>,
}
  claim @size == @ads.size() and share_out(@segments, @recent.ads, @ads)
  claim every _, entry in @ads { entry.placement.time <= @now }

pub fn Store.new(take intake: Intake, tuning: Tuning) -> Store {
  proved require every _, entry in intake.ads { entry.placement.time == 0 }

  claim identical(result.ads, intake.ads) and result.now == 0

  (size, ads) = (intake.size(), intake.ads)
  Store { tuning, segments: [Segment(intake, tuning.leaf_size)], recent: Recent(), size, ads }
}

pub fn Store.list_bytes(self) -> Size { @segments.sum(segment => segment.list_bytes()) }

// This only edits a segment to sort its ids, the first time that it's asked.
pub fn Store.has(edit self, id: Int) -> Bool {
  claim result == @ads.has(id)
  claim identical(@ads, old @ads) and @now == old @now

  if @recent.has(id) { return true }
  for i, edit segment in @segments {
    invariant every k in 0..i { not @segments[k].ads.has(id) }

    if segment.has(id) { return true }
  }

  false
}

pub fn Store.post(edit self, id: Int, at: Point, words: [Str]) {
  proved require not @ads.has(id)

  claim @now == old @now + 1
  claim identical(@ads, (old @ads).with_entry(id, Entry {
    placement: Placement { at, time: @now },
    words,
  }))

  @now += 1
  @put_in(id, Placement { at, time: @now }, words)
}

// Replaces an ad's point and words. Returns whether it was here.
pub fn Store.edit(edit self, id: Int, at: Point, words: [Str]) -> Bool {
  spec was = (old @ads).get(id)?.placement
  claim result == (was is not none)
  claim @now == old @now + Int(was is some(placement) and placement.at != at)
  claim match was {
    none => identical(@ads, old @ads)
    some(earlier) => {
      placement = if earlier.at == at { earlier } else { Placement { at, time: @now } }
      identical(@ads, (old @ads).without(id).with_entry(id, Entry { placement, words }))
    }
  }

  placement = @take_out(id) else return false
  if placement.at == at { @put_in(id, placement, words) } else { @post(id, at, words) }
  true
}

// Returns whether the ad was here.
pub fn Store.remove(edit self, id: Int) -> Bool {
  claim result == (old @ads).has(id) and @now == old @now
  claim identical(@ads, if result { (old @ads).without(id) } else { old @ads })

  if @take_out(id) is none { return false }
  @keep_up()
  true
}

fn Store.put_in(edit self, id: Int, placement: Placement, words: [Str]) {
  proved require not @ads.has(id) and placement.time <= @now

  claim identical(@ads, (old @ads).with_entry(id, Entry { placement, words })) and @now == old @now

  @recent.add(id, placement, words)
  @size += 1
  @ads = proof_only(@ads.with_entry(id, Entry { placement, words }))
  @keep_up()
}

// Returns where the ad was, or none if it wasn't here.
fn Store.take_out(edit self, id: Int) -> Placement? {
  claim result == (old @ads).get(id)?.placement and @now == old @now
  claim identical(@ads, if result is none { old @ads } else { (old @ads).without(id) })

  placement = try (@recent.remove(id) else remove_from(edit @segments, id))
  @size -= 1
  @ads = proof_only(@ads.without(id))
  placement
}

fn remove_from(edit segments: [Segment], id: Int) -> Placement? {
  proved require every j, segment in segments {
    every i in 0..j { share_no_id(segments[i].ads, segment.ads) }
  }

  claim every k, segment in segments { is_without(segment.ads, (old segments)[k].ads, id) }
  claim (result is not none) == any segment in old segments { segment.ads.has(id) }
  claim every segment in old segments {
    if segment.ads.get(id) is some(entry) { result == entry.placement }
  }

  for i, edit segment in segments {
    invariant every k, other in segments { identical(other.ads, (old segments)[k].ads) }
    invariant every k in 0..i { not segments[k].ads.has(id) }

    if segment.remove(id) is some(placement) { return placement }
  }

  none
}

// Builds a segment from the recent ads and the last few segments, if that's due.
fn Store.keep_up(edit self) {
  claim identical(@ads, old @ads) and @now == old @now

  worn = @segments.find_where(segment => segment.weights.is_worn())
  if worn is none and @recent.size() < @tuning.recent_limit { return }
  most_kept = worn else @segments.size
  var intake = Intake()
  replace(edit @recent, Recent()).pour_into(edit intake)
  for at in reverse 0..@segments.size {
    invariant @segments.size == at and share_out(@segments, intake.ads, @ads)

    if at < most_kept and @segments[at].weights.left() >= @tuning.ratio * intake.weights.left() {
      break
    }

    @segments.remove(at).pour_into(edit intake)
  }

  if intake.size() > 0 { @segments.push(Segment(intake, @tuning.leaf_size)) }
}

pub fn Store.nearest(self, request: Request) -> List<Hit> {
  claim request.is_answered_by(result, @ads)

  var hits = List<Hit>()
  spec var asked = SpecMap<Int, Entry>()
  for i, segment in @segments {
    invariant request.is_answered_by(hits, asked)
      and share_out(@segments[..i], SpecMap<Int, Entry>(), asked)

    more = segment.nearest(request.to_improve(hits))
    hits = joined(request, hits, more, proof_only(asked), segment.ads)
    spec asked = asked.union(segment.ads)
  }

  more = @recent.nearest(request.to_improve(hits))
  joined(request, hits, more, proof_only(asked), @recent.ads)
}

// Merges the answers for two sets of ads.
fn joined(
  request: Request,
  take hits: List<Hit>,
  take others: List<Hit>,
  ads: ProofOnly<Catalog>,
  other_ads: ProofOnly<Catalog>,
) -> List<Hit> {
  proved require share_no_id(ads, other_ads) and request.is_answered_by(hits, ads)
  proved require request.to_improve(hits).is_answered_by(others, other_ads)

  claim request.is_answered_by(result, ads.union(other_ads))

  spec (first, second) = (hits, others)
  merged = first_of_both(hits, others, request.count)
  proof answers_join(request, first, second, merged, ads, other_ads)
  merged
}

// Merges two lists of hits, and keeps the first count.
fn first_of_both(take hits: List<Hit>, take others: List<Hit>, count: Size) -> List<Hit> {
  proved require is_in_order(hits) and is_in_order(others) and max(hits.size, others.size) <= count
  proved require every hit in hits {
    every other in others { hit.id != other.id }
  }

  claim is_merge(result, hits, others, count)

  if others.is_empty() { return hits }
  if hits.is_empty() { return others }
  var merged = List<Hit>(), i: Size = 0, k: Size = 0
  size = min(count, hits.size + others.size)
  merged.reserve_exact(size)
  while i + k < size {
    invariant i <= hits.size and k <= others.size and merged.size == i + k <= size
    invariant is_merged_up_to(merged, hits, i) and is_merged_up_to(merged, others, k)

    if k == others.size or i < hits.size and hits[i].rank().is_before(others[k].rank()) {
      merged.push(hits[i])
      i += 1
    } else {
      merged.push(others[k])
      k += 1
    }
  }

  merged
}
