// Numbers the ads along the Z-order curve, on all cores.

part proofs/curve

import parallel
import sorted/numbers { sort_u64s }
import ./ad_log { Ad }
import ./grid { Point }

// Whether an order has each of count positions once.
pub spec fn is_numbering(order: [u32], count: Int) -> Bool {
  order.size == count
    and order.all_distinct(position => position)
    and every position in order { position < count }
}

// Whether neighbors that share a cell are in order of id.
pub spec fn has_cells_by_id(order: [u32], ads: [Ad]) -> Bool {
  every i in 1..order.size { may_precede(ads, order[i - 1], order[i]) }
}

pub spec fn may_precede(ads: [Ad], earlier: u32, later: u32) -> Bool {
  earlier < ads.size
    and later < ads.size
    and (ads[earlier].at != ads[later].at or ads[earlier].id <= ads[later].id)
}

// Returns the ads' positions in the order of their numbers: along the curve, and then by id.
// Tests pass a small run_size, so that a few ads are sorted in several parts.
pub fn curve_order(ads: [Ad], run_size: Int = 1 << 17) -> List<u32> {
  require run_size >= 1

  claim is_numbering(result, ads.size) and has_cells_by_id(result, ads)

  if ads.is_empty() { return [] }
  coding = Coding(ads)
  edges = List.filled_by(ads.size.ceil_div(run_size) + 1, run => min(run * run_size, ads.size))

  keys = sorted_runs(ads, edges, coding)
  runs = List.filled_by(edges.size - 1, i => keys[edges[i]..edges[i + 1]])
  prove every i in 0..runs.size + 1 { runs[..i].sum(run => run.size) == edges[i] }
  prove coding.are_runs(runs, ads)
  merged(runs, ads, coding)
}

// Returns each ad's key. Those between two edges are a run, and are sorted apart from the rest.
fn sorted_runs(ads: [Ad], edges: [Int], coding: Coding) -> List<u64> {
  proved require every j in 0..edges.size {
    every i in 0..j { 0 <= edges[i] <= edges[j] <= ads.size }
  }

  proved require ads.size < 1 << coding.position_bits

  claim result.size == ads.size
  claim every k in 0..edges.size - 1 {
    coding.is_run(result[edges[k]..edges[k + 1]], ads, edges[k])
  }

  var keys = List.filled(ads.size, u64(0))
  parallel.parts(edit keys, edges, (i, edit run) => {
    invariant every k in 0..min(i, edges.size - 1) {
      coding.is_run(keys[edges[k]..edges[k + 1]], ads, edges[k])
    }

    sort_run(edit run, ads, edges[i], coding)
  })

  keys
}

fn sort_run(edit run: [u64], ads: [Ad], first: Size, coding: Coding) {
  proved require ads.size < 1 << coding.position_bits

  claim coding.is_run(run, ads, first)

  for i, edit key in run {
    invariant every k in 0..i {
      coding.is_key(run[k], ads) and coding.position(run[k]) == first + k
    }

    key = coding.key(ads[first + i], first + i)
  }

  spec unsorted = run
  sort_u64s(edit run)
  proof permutation_distinct(run, unsorted, key => coding.position(key))
  proof starts_rise(coding, run)
}

// Each part takes its share of every run. Keys that start alike stay in the same part.
fn merged(runs: [[u64]], ads: [Ad], coding: Coding) -> List<u32> {
  require runs.size >= 1
  proved require coding.are_runs(runs, ads) and runs.sum(run => run.size) == ads.size

  claim is_numbering(result, ads.size) and has_cells_by_id(result, ads)

  limits = limits_of(runs, coding)
  cuts = limits.map(limit => cuts_at(runs, limit, coding))
  bounds = cuts.map(cut => cut.sum())
  proof cuts_at_ends(coding, runs, cuts[0], cuts[runs.size])
  prove bounds[0] == 0 and bounds[runs.size] == ads.size
  var order = List.filled(ads.size, u32(0))
  parallel.parts(edit order, bounds, (part, edit positions) => {
    invariant order.size == ads.size
    invariant 0 <= part < limits.size and 0 <= bounds[part] <= ads.size
    invariant coding.is_ordered(order[..bounds[part]], ads, 0, limits[part])

    var share =
      share_of(runs, cuts[part], cuts[part + 1], coding, ads, limits[part], limits[part + 1])
    number_share(edit positions, edit share, coding, ads, limits[part], limits[part + 1])
  })

  order
}

// Returns the start at which each part begins, and then one that's past every key's.
fn limits_of(runs: [[u64]], coding: Coding) -> List<u64> {
  require runs.size >= 1

  claim result.size == runs.size + 1 and result[0] == 0 and result[runs.size] == u64.max_value()
  claim every i in 1..result.size { result[i - 1] <= result[i] }

  var samples = runs.flat_map(run => List.filled_by(16, i => coding.start(run[i * run.size / 16])))
  sort_u64s(edit samples)
  List.filled_by(runs.size + 1, part => {
    if part == 0 { 0 } else if part == runs.size { u64.max_value() } else { samples[16 * part] }
  })
}

// Returns how many of each run's keys start below a limit.
fn cuts_at(runs: [[u64]], limit: u64, coding: Coding) -> List<Int> {
  claim if (every run in runs { coding.has_rising_starts(run) }) {
    coding.are_cuts(result, runs, limit)
  }

  runs.map(run => run.partition_point(key => coding.start(key) < limit))
}

fn share_of(
  runs: [[u64]],
  from: [Int],
  to: [Int],
  coding: Coding,
  ads: [Ad],
  low: u64,
  high: u64,
) -> List<u64> {
  proved require coding.are_runs(runs, ads)
  proved require coding.are_cuts(from, runs, low) and coding.are_cuts(to, runs, high)

  claim result.size == to.sum() - from.sum() and coding.is_share(result, ads, low, high)

  var share = List<u64>()
  share.reserve(to.sum() - from.sum())
  for i, run in runs {
    invariant share.size == to[..i].sum() - from[..i].sum()
      and coding.is_share(share, ads, low, high)
    invariant every key in share {
      every later in i..runs.size {
        every other in runs[later] { coding.position(key) != coding.position(other) }
      }
    }

    share.extend(run[from[i]..to[i]])
  }

  share
}

fn number_share(
  edit positions: [u32],
  edit share: [u64],
  coding: Coding,
  ads: [Ad],
  low: u64,
  high: u64,
) {
  proved require positions.size == share.size and coding.is_share(share, ads, low, high)

  claim coding.is_ordered(positions, ads, low, high)

  sort_u64s(edit share)
  proof permutation_distinct(share, old share, key => coding.position(key))
  proof permutation_has_same_items(share, old share)
  for i, key in share {
    invariant every k in 0..i { positions[k] == coding.position(share[k]) }

    positions[i] = coding.position(key)
  }

  break_ties(edit positions, share, coding, ads)
}

// A key starts with as much of an ad's place on the curve as there's room for, and ends with its
// position. Leading bits that all the ads share are left out.
data Coding { varying: u64, dropped_bits: Shift, position_bits: PositionBits }

type Shift = Int where 0 <= it < 64
type PositionBits = Int where 1 <= it <= 32

fn Coding.new(ads: [Ad]) -> Coding {
  claim ads.size < 1 << result.position_bits

  first = ads[0].at
  differing = parallel.reduce(
    ads,
    u32(0),
    (bits, ad) => bits | u32(ad.at.x ^ first.x) | u32(ad.at.y ^ first.y),
    (a, b) => a | b,
  )

  (curve_bits, position_bits) = (2 * differing.bit_width(), ads.size.bit_width())
  Coding {
    varying: (u64(1) << curve_bits) - 1,
    dropped_bits: max(curve_bits + position_bits - 64, 0),
    position_bits,
  }
}

fn Coding.key(self, ad: Ad, position: Size) -> u64 {
  claim if position < 1 << @position_bits {
    @start(result) == @start_at(ad.at) and @position(result) == position
  }

  start = @start_at(ad.at)
  proof key_reads_back(start, u64(position), @position_bits)
  (start << @position_bits) | u64(position)
}

fn Coding.start_at(self, point: Point) -> u64 { (u64(point.z_order()) & @varying) >> @dropped_bits }

fn Coding.start(self, key: u64) -> u64 { key >> @position_bits }

fn Coding.position(self, key: u64) -> u32 { u32.wrap(key & ((u64(1) << @position_bits) - 1)) }

// Puts in order the ads whose keys start alike, which so far are in the order they were added.
fn break_ties(edit positions: [u32], keys: [u64], coding: Coding, ads: [Ad]) {
  proved require coding.goes_with(positions, keys, ads)

  claim coding.goes_with(positions, keys, ads) and has_cells_by_id(positions, ads)

  tied = tied_with_previous(keys, coding)

  // Each stretch of consecutive items in tied, with the ad before it, is one tie.
  var first = 0
  for i, at in tied {
    invariant 0 <= first <= i and coding.goes_with(positions, keys, ads)
    invariant first == 0 or first == tied.size or tied[first - 1] + 1 < tied[first]
    invariant first == i or i < tied.size and tied[i] - tied[first] == i - first
    invariant every j in first..i { tied[j] - tied[first] == j - first }
    invariant every j in 0..first { may_precede(ads, positions[tied[j] - 1], positions[tied[j]]) }

    if tied.get(i + 16) is some(later) {
      ads.prefetch(positions[later - 1])
      ads.prefetch(positions[later])
    }

    if tied.get(i + 1) == at + 1 { continue }
    spec start = tied[first] - 1
    prove every k in start + 1..at + 1 {
      tied[k - start - 1 + first] == k and coding.start(keys[k]) == coding.start(keys[k - 1])
    }

    spec before = positions
    sort_by_place(edit positions[tied[first] - 1..at + 1], ads)
    proof tie_keeps_keys(coding, before, positions, keys, ads, start, at + 1)
    first = i + 1
  }
}

// Returns where each key is that starts like the one before it.
fn tied_with_previous(keys: [u64], coding: Coding) -> List<u32> {
  claim every j in 0..result.size {
    every i in 0..j { result[i] < result[j] }
  }

  claim every at in result {
    1 <= at < keys.size and coding.start(keys[at]) == coding.start(keys[at - 1])
  }

  claim every at in 1..keys.size {
    coding.start(keys[at]) != coding.start(keys[at - 1]) or result.any(tie => tie == at)
  }

  var tied = List<u32>()
  for i in 1..keys.size {
    invariant every at in tied {
      1 <= at < min(i, keys.size) and coding.start(keys[at]) == coding.start(keys[at - 1])
    }

    if coding.start(keys[i]) == coding.start(keys[i - 1]) { tied.push(u32(i)) }
  }

  tied
}

inline fn sort_by_place(edit tie: [u32], ads: [Ad]) {
  proved require every position in tie { position < ads.size }

  claim is_permutation(tie, old tie) and has_cells_by_id(tie, ads)

  if tie.is_sorted_by(position => place_of(ads[position])) { return }
  var placed = tie.map(position => (place_of(ads[position]), position))
  spec unsorted = placed
  placed.sort_by_int(((place, _)) => place.1)
  placed.sort_by_int(((place, _)) => place.0)
  prove is_permutation(placed, unsorted)
  prove every item in placed { item.1 < ads.size and item.0 == place_of(ads[item.1]) }
  prove every k in 1..placed.size {
    placed[k - 1].0.0 != placed[k].0.0 or placed[k - 1].0.1 <= placed[k].0.1
  }

  for k, (_, position) in placed {
    invariant every j in 0..k { tie[j] == placed[j].1 }

    tie[k] = position
  }

  proof permutation_map(placed, unsorted, item => item.1)
  prove tie == placed.map(item => item.1) and old tie == unsorted.map(item => item.1)
}

fn place_of(ad: Ad) -> (Int, Int) { (ad.at.z_order(), ad.id) }
