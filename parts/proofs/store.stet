// Where each ad is in a store.

part of store

spec fn is_part_of(some_ads: Catalog, all: Catalog) -> Bool {
  every id, entry in some_ads { all.get(id) == entry }
}

// Whether each of some ads is in just one of the segments, or else in the rest.
spec fn share_out(segments: [Segment], rest: Catalog, all: Catalog) -> Bool {
  is_part_of(rest, all)
    and (every j, segment in segments {
      is_part_of(segment.ads, all)
        and share_no_id(segment.ads, rest)
        and every i in 0..j { share_no_id(segments[i].ads, segment.ads) }
    })
    and every id, _ in all {
      rest.has(id) or any segment in segments { segment.ads.has(id) }
    }
}

// Whether a merge has taken the first few of some hits, and only hits that come before the others.
spec fn is_merged_up_to(merged: [Hit], hits: [Hit], count: Int) -> Bool {
  every i, hit in hits {
    if i < count {
      merged.has(hit)
    } else {
      every taken in merged { taken.rank().is_before(hit.rank()) }
    }
  }
}

spec fn is_without(ads: Catalog, earlier: Catalog, id: Int) -> Bool {
  every other: Int {
    ads.get(other) == if other == id { none } else { earlier.get(other) }
  }
}

// A hit that comes after a full list also comes after the first count of any list that includes it.
proof fn stays_accounted_for(hit: Hit, hits: [Hit], merged: [Hit], count: Int) {
  require count >= 1, is_in_order(hits), is_in_order(merged), hits.size <= merged.size <= count
  require every shown in hits { is_accounted_for(shown, merged, count) }

  claim if is_accounted_for(hit, hits, count) { is_accounted_for(hit, merged, count) }

  if hits.size == count {
    prove every i in 0..count { not hits[i].rank().is_before(merged[i].rank()) }
  }
}

// Whether some hits are the first count of two lists.
spec fn is_merge(merged: [Hit], hits: [Hit], others: [Hit], count: Int) -> Bool {
  merged.size == min(count, hits.size + others.size)
    and is_in_order(merged)
    and (every hit in merged { hits.has(hit) or others.has(hit) })
    and (every hit in hits { is_accounted_for(hit, merged, count) })
    and every hit in others { is_accounted_for(hit, merged, count) }
}

proof fn answers_join(
  request: Request,
  hits: [Hit],
  others: [Hit],
  merged: [Hit],
  ads: Catalog,
  other_ads: Catalog,
) {
  require share_no_id(ads, other_ads), request.is_answered_by(hits, ads)
  require request.to_improve(hits).is_answered_by(others, other_ads)
  require is_merge(merged, hits, others, request.count)

  claim request.is_answered_by(merged, ads.union(other_ads))

  prove every hit: Hit {
    if is_accounted_for(hit, hits, request.count) or is_accounted_for(hit, others, request.count) {
      is_accounted_for(hit, merged, request.count)
    }
  } by {
    stays_accounted_for(hit, hits, merged, request.count)
    stays_accounted_for(hit, others, merged, request.count)
  }

  prove every id, entry in other_ads {
    hit = request.hit_for(id, entry)
    if request.needs(id, entry) {
      is_accounted_for(hit, hits, request.count) or is_accounted_for(hit, others, request.count)
    }
  }
}
