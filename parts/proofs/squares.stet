// What holds of a tree while it's being built.

part of squares

spec fn divided_before(divided: u8, lane: Int) -> Int {
  claim 0 <= result <= max(lane, 0)

  if lane <= 0 or lane > fan_out { return 0 }
  divided_before(divided, lane - 1) + Int((divided >> (lane - 1)) & 1)
}

spec fn Branch.has_parts_of(self, other: Branch) -> Bool {
  @starts == other.starts
    and @first_below == other.first_below
    and @divided == other.divided
    and @part_count == other.part_count
}

spec fn Branch.covers_leaves(self, ads: [Ad]) -> Bool {
  every lane in 0..fan_out { @is_divided(lane) or @covers(lane, ads) }
}

spec fn Branch.is_made_for(self, span: Span, ads: [Ad]) -> Bool {
  @divides(span.start, span.end) and @covers_leaves(ads)
}

// Whether spans has, in order, those of the divided parts before some lane.
spec fn Branch.has_divided(self, spans: [Span], end: Int) -> Bool {
  every lane in 0..fan_out {
    if lane < end and @is_divided(lane) {
      is_span_at(spans, divided_before(@divided, lane), @starts[lane], @starts[lane + 1])
    }
  }
}

spec fn is_span_at(spans: [Span], at: Int, start: Int, end: Int) -> Bool {
  0 <= at < spans.size and spans[at].start == start and spans[at].end == end
}

// spans has the span of each branch, and then those of the branches that are still to be made.
spec fn are_pending(branches: [Branch], waiting: [Span], spans: [Span], ads: [Ad]) -> Bool {
  branches.size <= spans.size
    and spans[branches.size..] == waiting
    and (if spans.size == 0 { ads.size == 0 } else { is_span_at(spans, 0, 0, ads.size) })
    and (every span in spans { span.end <= ads.size })
    and every at, branch in branches {
      branch.is_made_for(spans[at], ads) and every lane in 0..fan_out {
        if branch.is_divided(lane) {
          at < branch.below_at(lane)
            and is_span_at(
              spans,
              branch.below_at(lane),
              branch.starts[lane],
              branch.starts[lane + 1],
            )
        }
      }
    }
}

proof fn one_more_branch(
  branches: [Branch],
  spans: [Span],
  ads: [Ad],
  branch: Branch,
  more: [Span],
) {
  require branches.size < spans.size, are_pending(branches, spans[branches.size..], spans, ads)
  require branch.is_made_for(spans[branches.size], ads), branch.first_below == spans.size
  require branch.has_divided(more, fan_out)
  require every span in more {
    any lane in 0..fan_out { span.end == branch.starts[lane + 1] }
  }

  claim are_pending(branches + [branch], (spans + more)[branches.size + 1..], spans + more, ads)
}

// Every number of a branch's is in one of its parts.
pub proof fn is_in_a_part(branch: Branch, number: Int) {
  require branch.divides(branch.starts[0], branch.starts[fan_out])
  require branch.starts[0] <= number < branch.starts[fan_out]

  claim any lane in 0..fan_out {
    lane < branch.part_count and branch.starts[lane] <= number < branch.starts[lane + 1]
  }
}

proof fn parts_cover_whole(branch: Branch, ads: [Ad], bounds: Bounds) {
  require branch.divides(branch.starts[0], branch.starts[fan_out])
  require every lane in 0..fan_out { branch.covers(lane, ads) }
  require every lane in 0..fan_out {
    every point: Point {
      if lane < branch.part_count and branch.bounds(lane).has(point) { bounds.has(point) }
    }
  }

  claim are_inside(ads, branch.starts[0], branch.starts[fan_out], bounds)
}
