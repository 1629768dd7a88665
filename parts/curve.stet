// Numbers the ads along the Z-order curve, on all cores.

import parallel
import sorted/numbers { sort_u64s }
import ./ad_log { Ad }

// Returns the ads' positions in the order of their numbers: along the curve, and then by id.
// Tests pass a small run_size, so that a few ads are sorted in several parts.
pub fn curve_order(ads: [Ad], run_size: Int = 1 << 17) -> List<u32> {
  require run_size >= 1

  if ads.is_empty() { return [] }
  coding = Coding(ads)
  var keys = List.filled(ads.size, u64(0))
  keys.parallel_chunks(run_size, (start, edit run) => {
    for i, edit key in run { key = coding.key(ads[start + i], start + i) }
    sort_u64s(edit run)
  })

  // Each part takes its share of every run. Keys that start alike stay in the same part.
  runs = keys.chunks(run_size).list()
  var samples = runs.flat_map(run => List.filled_by(16, i => coding.start(run[i * run.size / 16])))
  sort_u64s(edit samples)
  cuts = List.filled_by(runs.size + 1, part => {
    runs.map(run => {
      if part == runs.size { return run.size }
      if part == 0 { return 0 }
      run.partition_point(key => coding.start(key) < samples[16 * part])
    })
  })

  var order = List.filled(ads.size, u32(0))
  parallel.parts(edit order, cuts.map(cut => cut.sum()), (part, edit positions) => {
    var share = List<u64>()
    share.reserve(positions.size)
    for i, run in runs { share.extend(run[cuts[part][i]..cuts[part + 1][i]]) }
    sort_u64s(edit share)
    for i, key in share { positions[i] = coding.position(key) }
    break_ties(edit positions, share, coding, ads)
  })

  order
}

// A key starts with as much of an ad's place on the curve as there's room for, and ends with its
// position. Leading bits that all the ads share are left out.
data Coding { varying: u64, dropped_bits: Size, position_bits: Size }

fn Coding.new(ads: [Ad]) -> Coding {
  first = ads[0].at
  differing = parallel.reduce(
    ads,
    u32(0),
    (bits, ad) => bits | u32(ad.at.x ^ first.x) | u32(ad.at.y ^ first.y),
    (a, b) => a | b,
  )

  (curve_bits, position_bits) = (2 * differing.bit_width(), ads.size.bit_width())
  Coding {
    varying: (u64(1) << curve_bits) - 1,
    dropped_bits: max(curve_bits + position_bits - 64, 0),
    position_bits,
  }
}

fn Coding.key(self, ad: Ad, position: Size) -> u64 {
  (((u64(ad.at.z_order()) & @varying) >> @dropped_bits) << @position_bits) | u64(position)
}

fn Coding.start(self, key: u64) -> u64 { key >> @position_bits }

fn Coding.position(self, key: u64) -> u32 { u32(key & ((u64(1) << @position_bits) - 1)) }

// Puts in order the ads whose keys start alike, which so far are in the order they were added.
fn break_ties(edit positions: [u32], keys: [u64], coding: Coding, ads: [Ad]) {
  var tied = List<u32>()
  for i in 1..keys.size {
    if coding.start(keys[i]) == coding.start(keys[i - 1]) { tied.push(u32(i)) }
  }

  // Each stretch of consecutive items in tied, with the ad before it, is one tie.
  var first = 0
  for i, at in tied {
    if tied.get(i + 16) is some(later) {
      ads.prefetch(positions[later - 1])
      ads.prefetch(positions[later])
    }

    if tied.get(i + 1) == at + 1 { continue }
    edit tie = positions[tied[first] - 1..at + 1]
    if not tie.is_sorted_by(position => place_of(ads[position])) {
      var placed = tie.map(position => (place_of(ads[position]), position))
      placed.sort_by_int(((place, _)) => place.1)
      placed.sort_by_int(((place, _)) => place.0)
      for k, (_, position) in placed { tie[k] = position }
    }

    first = i + 1
  }
}

fn place_of(ad: Ad) -> (Int, Int) { (ad.at.z_order(), ad.id) }
