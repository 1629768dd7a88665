// Compares indexes of odd shapes and sizes with a plain scan, some of them after changes too. The
// proofs only cover calls that return, so this is mainly a search for a panic or a hang. The
// argument is the number of indexes.
import math { tau }
import nearads { Builder, Cursor, Hit, Index, Point, Query }
import random
import ../bench/common/arguments { Arguments }
import ../bench/common/draws { whole }

const edge = 0x7fff_ffff
const middle = 1 << 30

// These are the sizes of a leaf, a batch, a chunk, a round of batches and a sorted run.
const boundaries = [64, 1 << 10, 1 << 14, 1 << 15, 1 << 17]

type Shape = square | one_cell | ring | diagonal | corners | powers_of_two | with_outlier
type Wording = zipf | even | together | local

// An ad's words are positions in a vocabulary.
data PlainAd { id: Int, at: Point, words: List<Int> }

// A number below end, which is as likely to have one count of digits as another.
fn skewed(edit rng: random.Rng, end: Int) -> Int {
  min(whole(F64(end + 1).pow(rng.float())), end) - 1
}

fn point_in(edit rng: random.Rng, shape: Shape, side: Int) -> Point {
  (across, up, angle) = (rng.below(side), rng.below(side), tau * rng.float())
  (x, y) = match shape {
    :one_cell => (middle, middle)
    :ring => (middle + whole(F64(side) * angle.cos()), middle + whole(F64(side) * angle.sin()))
    :diagonal => (middle + across, middle - across)
    :corners => (across % 2 * edge, up % 2 * edge)
    :powers_of_two => (1 << (across % 31), 1 << (up % 31))
    :with_outlier if rng.chance(0.001) => (0, edge)
    :square | :with_outlier => (middle + across, middle + up)
  }

  Point { x: i32(x), y: i32(y) }
}

fn drawn_ads(edit rng: random.Rng, word_count: Size) -> List<PlainAd> {
  near_boundary = boundaries[rng.below(boundaries.size)] + rng.between(-1, 1)
  count = if rng.chance(0.2) { near_boundary } else { skewed(edit rng, 50_000) }
  (shape, wording) =
    (Shape.all[rng.below(Shape.all.size)], Wording.all[rng.below(Wording.all.size)])
  (side, most_words) =
    (1 + skewed(edit rng, middle - 1), skewed(edit rng, 4 + 400_000 / (count + 1)))

  // An odd step gives different ids, even when they wrap around.
  id_step = [1, -1, 0x1e37_79b9_7f4a_7c15][rng.below(3)]
  List.filled_by(count, i => {
    (at, topic) = (point_in(edit rng, shape, side), skewed(edit rng, word_count))
    words = List.filled_by(rng.below(most_words + 2), k => match wording {
      :zipf => skewed(edit rng, word_count)
      :even => rng.below(word_count)
      :together => (topic + k) % word_count
      :local => (Int(at.x) * 8 / side + skewed(edit rng, 30)) % word_count
    })

    PlainAd { id: i *% id_step, at, words }
  })
}

fn plain_distance(at: Point, near: Point) -> Int {
  (across, up) = (Int(at.x) - near.x, Int(at.y) - near.y)
  across * across + up * up
}

fn plain_search(ads: [PlainAd], points: [Point], words: [Int], without: [Int]) -> List<Hit> {
  excluded = Set.of(without)
  ads
    .filter(ad => words.all(word => ad.words.has(word)))
    .filter(ad => not ad.words.any(word => excluded.has(word)))
    .map(ad => {
      least = points.map(near => plain_distance(ad.at, near)).min() else panic("there's no point")
      Hit { id: ad.id, at: ad.at, squared_distance: least }
    })
    .sorted_by(hit => (hit.squared_distance, hit.id))
}

// Whether a few pages of drawn sizes, and then one with all the rest, are the expected hits.
fn pages_agree(edit rng: random.Rng, index: Index, query: Query, expected: [Hit]) -> Bool {
  var shown = List<Hit>(), cursor: Cursor? = none
  for turn in 0..6 {
    limit = if turn == 5 { Int.max_value() } else { 1 + skewed(edit rng, expected.size + 1) }
    page = index.search(query, limit, after: cursor)
    shown.extend(page.hits)
    cursor = page.next else return shown == expected
  }

  false
}

fn check(seed: Int) {
  var rng = random.new(seed), builder = Builder()

  // The first word is empty, and some of the others are too long to pack in a key.
  vocabulary = List.filled_by(1 + skewed(edit rng, 100_000), i => "é{i}".repeat(i % 5 + min(i, 1)))
  ads = drawn_ads(edit rng, vocabulary.size)
  for ad in ads {
    builder.add(ad.id, ad.at, ad.words.map(word => vocabulary[word][..]))
  }

  var index = builder.build()
  compare(edit rng, index, ads, vocabulary, seed)
  if seed % 3 != 0 { return }

  // This changes enough ads to have them all read back from the lists and built again.
  var left = List<PlainAd>()
  for ad in ads {
    if rng.chance(0.3) {
      index.remove(ad.id)
    } else if rng.chance(0.1) {
      edited = PlainAd { ..ads[rng.below(ads.size)], id: ad.id }
      index.edit(ad.id, edited.at, edited.words.map(word => vocabulary[word][..]))
      left.push(edited)
    } else {
      left.push(ad)
    }
  }

  compare(edit rng, index, left, vocabulary, seed)
}

fn searcher(edit rng: random.Rng) -> Point {
  point_in(edit rng, [Shape.one_cell, :corners, :square][rng.below(3)], middle)
}

fn compare(edit rng: random.Rng, index: Index, ads: [PlainAd], vocabulary: [Text], seed: Int) {
  for turn in 0..10 {
    // The last few searches have a second point, which is often at an ad.
    var points: List<Point> = [searcher(edit rng)]
    if turn >= 6 {
      points.push(
        if turn % 2 == 0 and rng.choice(ads) is some(ad) { ad.at } else { searcher(edit rng) }
      )
    }

    own = rng.choice(ads)?.words else []
    words = rng.sample(own, min(skewed(edit rng, 6), own.size))
    without =
      List.filled_by(skewed(edit rng, [2, 1000][rng.below(2)]), _ => rng.below(vocabulary.size))
    query = Query {
      near: points[0],
      or_near: points.get(1),
      words: words.map(word => vocabulary[word][..]),
      without: without.map(word => vocabulary[word][..]),
    }

    if not pages_agree(edit rng, index, query, plain_search(ads, points, words, without)) {
      Log.line("the seed is {seed}")
      panic("a search differs from the plain scan")
    }
  }
}

fn main() {
  count = Arguments(["indexes"]).count("indexes", default: 500, least: 0)
  for seed in 0..count { check(seed) }
}
