// What each stage of the sort has done, and why the next can rely on it.

part of curve

spec fn Coding.is_key(self, key: u64, ads: [Ad]) -> Bool {
  @position(key) < ads.size and @start(key) == @start_at(ads[@position(key)].at)
}

spec fn Coding.has_rising_starts(self, keys: [u64]) -> Bool {
  every j in 0..keys.size {
    every i in 0..j { @start(keys[i]) <= @start(keys[j]) }
  }
}

// Whether a run has the sorted keys of the ads from some position on.
spec fn Coding.is_run(self, run: [u64], ads: [Ad], first: Int) -> Bool {
  @has_rising_starts(run) and run.all_distinct(key => @position(key)) and every key in run {
    @is_key(key, ads) and first <= @position(key) < first + run.size
  }
}

// Whether runs are sorted, and no ad has two keys in them.
spec fn Coding.are_runs(self, runs: [[u64]], ads: [Ad]) -> Bool {
  (every run in runs {
    @has_rising_starts(run)
      and run.all_distinct(key => @position(key))
      and every key in run { @is_key(key, ads) }
  })
    and every j in 0..runs.size {
      every i in 0..j {
        every a in runs[i] {
          every b in runs[j] { @position(a) != @position(b) }
        }
      }
    }
}

spec fn Coding.are_cuts(self, cuts: [Int], runs: [[u64]], limit: u64) -> Bool {
  cuts.size == runs.size and every i, run in runs {
    0 <= cuts[i] <= run.size and every k, key in run { (k < cuts[i]) == (@start(key) < limit) }
  }
}

// Whether keys are of different ads, and start between two limits.
spec fn Coding.is_share(self, keys: [u64], ads: [Ad], low: u64, high: u64) -> Bool {
  keys.all_distinct(key => @position(key))
    and every key in keys { @is_key(key, ads) and low <= @start(key) < high }
}

// Whether positions are of different ads, whose keys start as those beside them do.
spec fn Coding.goes_with(self, positions: [u32], keys: [u64], ads: [Ad]) -> Bool {
  positions.size == keys.size
    and positions.all_distinct(position => position)
    and every i, position in positions {
      position < ads.size and @start_at(ads[position].at) == @start(keys[i])
    }
}

// Whether positions are a finished part of the order, whose keys start between two limits.
spec fn Coding.is_ordered(self, positions: [u32], ads: [Ad], low: u64, high: u64) -> Bool {
  positions.all_distinct(position => position)
    and has_cells_by_id(positions, ads)
    and every position in positions {
      position < ads.size and low <= @start_at(ads[position].at) < high
    }
}

proof fn key_reads_back(start: u64, position: u64, bits: PositionBits) {
  spec key = (start <<% bits) | position
  claim if position >> bits == 0 and (start <<% bits) >> bits == start {
    key >> bits == start and key & ((u64(1) <<% bits) -% 1) == position
  } by bits
}

proof fn starts_rise(coding: Coding, keys: [u64]) {
  require every i in 1..keys.size { keys[i - 1] <= keys[i] }

  claim coding.has_rising_starts(keys)
}

proof fn cuts_at_ends(coding: Coding, runs: [[u64]], first: [Int], last: [Int]) {
  require coding.are_cuts(first, runs, 0), coding.are_cuts(last, runs, u64.max_value())

  claim first.sum() == 0 and last.sum() == runs.sum(run => run.size)
}

proof fn tie_keeps_keys(
  coding: Coding,
  before: [u32],
  after: [u32],
  keys: [u64],
  ads: [Ad],
  start: Int,
  end: Int,
) {
  require coding.goes_with(before, keys, ads),
    after.size == before.size,
    0 <= start < end <= keys.size
  require every k in start..end { coding.start(keys[k]) == coding.start(keys[start]) }
  require every k in 0..keys.size { start <= k < end or after[k] == before[k] }
  require is_permutation(after[start..end], before[start..end])

  claim coding.goes_with(after, keys, ads)
}
