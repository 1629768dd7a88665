// Guesses how much of the map a search should take at a time. These guesses only decide how long it
// takes, and never what it finds. The numbers were timed, and none of them is delicate.

import ./frontier { Square }
import ./scanner { Limits }

// count is how many hits are wanted. trust scales every square's density, and falls when a round
// finds less than was expected. matched and wasted count the candidates so far that did and didn't
// match. The steps grow with those, so that a long search isn't made of many short ones.
pub type Pace { count: Size where it >= 1, trust: F32 = 1.0, matched: Size = 0, wasted: Size = 0 }

pub fn Pace.new(count: Size) -> Pace { Pace { count } }

// How many matches a square is likely to have.
pub fn Pace.expected_in(self, square: Square) -> F32 {
  F32(square.span.size()) * square.density * @trust
}

// With no more matches than this in all, it's quicker to scan the whole map than to divide it.
pub fn Pace.per_map(self) -> F32 { 4.0 * F32(@count) }

// A square with more matches than this is quicker to divide than to scan.
pub fn Pace.per_square(self, opened_count: Size) -> F32 {
  F32(40 + (@count + @matched) / 64 + restraint(opened_count))
}

// Each branch that's open makes the next square slower to find, and if the ads form a ring around
// the searcher, every branch is nearer than any ad. So the more are open, the less is divided.
fn restraint(opened_count: Size) -> Size { opened_count * opened_count / 256 }

// Squares reach past the page's circle, so a round needs more matches than the page does.
pub fn Pace.per_round(self) -> F32 {
  claim result > 0.0

  2.0 * F32(@count) + F32(@matched) / 8.0
}

// Words that go together, or belong to one town, match far more often than expected. These limits
// bound what that can cost.
pub fn Pace.limits(self, opened_count: Size) -> Limits {
  Limits {
    crowd: 256 + @count + @matched / 16 + @wasted / 2 + 2 * restraint(opened_count),
    total: 128 + 4 * @count + @matched / 4 + @wasted,
  }
}

// The density to give a square in which this share of the ads were seen to be candidates.
pub fn Pace.density_for(self, share: F32) -> F32 { share / @trust }

// Takes note of how a round went.
pub fn Pace.learn(edit self, expected: F32, candidate_count: Size, match_count: Size) {
  @matched += match_count
  @wasted += candidate_count - match_count

  // A few are added, so that a round that finds nothing makes the next about ten times as large.
  found = F32(match_count + 4)
  if expected > 1.5 * found { @trust = max(@trust * found / expected, lowest_trust) }
}

// This is far below one ad in the largest index, and high enough to divide by.
const lowest_trust: F32 = 1e-20
