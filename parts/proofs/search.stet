// Where each ad is during a search.

part of search

// An ad is in at most one of the frontier, the round and the shortlist, and is in one if it's a
// match that's still wanted.
spec fn is_in_one_place(
  number: u32,
  frontier: Frontier,
  tasks: [Task],
  offered: [u32],
  filter: Filter,
) -> Bool {
  (is_held, is_taken) = (frontier.holds(number), is_in_tasks(tasks, tasks.size, number))
  if offered.has(number) {
    return filter.accepts(number) and not is_held and not is_taken
  }

  if is_held or is_taken { return is_held != is_taken }
  not (filter.accepts(number) and frontier.wants(number))
}

spec fn is_in_rest(tasks: [Task], first: Size, number: u32) -> Bool {
  any i in first..tasks.size { tasks[i].span.has(number) }
}

spec fn Round.is_taken_from(self, frontier: Frontier) -> Bool {
  have_own_spans(@tasks, frontier.tree.ads.size)
    and (every square in @squares { square.is_in(frontier.tree) })
    and every number: u32 {
      not (is_in_tasks(@tasks, @tasks.size, number) and frontier.holds(number))
    }
}

spec fn Round.can_be_put_back(self, frontier: Frontier) -> Bool {
  every square in @squares { frontier.can_put_back(square) }
}

// Whether the round and the frontier have only ads that it had earlier, and all the wanted ones.
spec fn Round.shares_out(self, number: u32, frontier: Frontier, earlier: Frontier) -> Bool {
  if frontier.holds(number) or is_in_tasks(@tasks, @tasks.size, number) {
    earlier.holds(number)
  } else {
    not (earlier.holds(number) and frontier.wants(number))
  }
}
