// Which ads a frontier's rows hold.

part of frontier

spec fn is_in_part(branch: Branch, lane: Lane, number: u32) -> Bool {
  branch.starts[lane] <= number < branch.starts[lane + 1]
}

spec fn Row.holds(self, lane: Lane, branches: [Branch], number: u32) -> Bool {
  @distances[lane] != gone
    and branches.get(@branch) is some(branch)
    and is_in_part(branch, lane, number)
}

spec fn Row.is_measured(self, tree: SquareTree, origin: Origin) -> Bool {
  tree.branches.get(@branch) is some(branch) and every lane, distance in @distances {
    distance == gone or distance == origin.nearest(branch.bounds(lane))
  }
}

spec fn is_in_one_at_most(rows: [Row], branches: [Branch], number: u32) -> Bool {
  every at, row in rows {
    every lane in 0..fan_out {
      if row.holds(lane, branches, number) {
        every other_at, other in rows {
          every other_lane in 0..fan_out {
            if other.holds(other_lane, branches, number) { at == other_at and lane == other_lane }
          }
        }
      }
    }
  }
}

// A part's distance when its branch is opened.
spec fn first_distance(branch: Branch, lane: Lane, origin: Origin, after: Rank) -> Int {
  bounds = branch.bounds(lane)
  if lane < branch.part_count and origin.farthest(bounds) >= after.squared_distance {
    origin.nearest(bounds)
  } else {
    gone
  }
}

proof fn wanted_part_is_kept(frontier: Frontier, row: Row, number: u32) {
  require row.branch < frontier.tree.branches.size

  spec branch = frontier.tree.branches[row.branch]

  require every lane, distance in row.distances {
    distance == first_distance(branch, lane, frontier.origin, frontier.after)
  }

  require branch.starts[0] <= number < branch.starts[fan_out], frontier.wants(number)

  claim any lane in 0..fan_out { row.holds(lane, frontier.tree.branches, number) }

  prove every lane in 0..fan_out {
    if lane < branch.part_count and is_in_part(branch, lane, number) {
      row.holds(lane, frontier.tree.branches, number)
    }
  } by {
    ranks_are_bounded(frontier.tree, branch, lane, frontier.origin)
  }
}

proof fn one_more_row(frontier: Frontier, row: Row) {
  require row.branch < frontier.tree.branches.size

  spec branch = frontier.tree.branches[row.branch]

  require every number: u32 {
    not (branch.starts[0] <= number < branch.starts[fan_out] and frontier.holds(number))
  }

  claim every number: u32 {
    is_in_one_at_most(frontier.rows + [row], frontier.tree.branches, number)
  } by {
    unfold frontier.holds(number)
  }
}

proof fn held_ads_are_no_nearer(frontier: Frontier, least: Int, number: u32) {
  require every distance in frontier.nearest { least <= distance }

  claim if frontier.holds(number) {
    least < gone
      and least <= rank_at(frontier.tree.ads.all, frontier.origin, number).squared_distance
  }

  prove every at, row in frontier.rows {
    every lane in 0..fan_out {
      if row.holds(lane, frontier.tree.branches, number) {
        least
          <= frontier.nearest[at]
          <= row.distances[lane]
          <= rank_at(frontier.tree.ads.all, frontier.origin, number).squared_distance
      }
    }
  } by {
    // A part's distance is that of its best rank.
    ranks_are_bounded(frontier.tree, frontier.tree.branches[row.branch], lane, frontier.origin)
  }
}
