// Makes up a country with lifelike ads and searches, for the benchmarks that time a whole load.
// Each ad follows from its id alone, so the ads needn't be kept, and a program's memory is nearly
// all the package's. Its words are random letters, so to search for a word by name, use
// market.stet.
import nearads { Index, Point }
import random
import ./draws { whole, zipf }
import ./text_ads { TextAd, index_from }
import ./visits { Visit }

const town_count = 500
const general_word_count = 900_000
const local_words_per_town = 200
const ads_per_postcode = 5000

// Cells are meters, and the country is 4,000 km across.
const low_edge = 500_000
const high_edge = 4_500_000

data Town { center: Point, spread: F64, postcodes: List<Point> }

// The vocabulary has the general words, commonest first, and then each town's own.
pub type Country { pub readonly ad_count: Size, vocabulary: List<Text>, towns: List<Town> }

pub fn Country.new(ad_count: Size) -> Country {
  var rng = random.new(1), words = Set<Text>()
  while words.size < general_word_count + town_count * local_words_per_town {
    // Common words tend to be shorter.
    longest = min(14, 6 + words.size.bit_width())
    var word = Text()
    for _ in 0..rng.between(2, longest) { word.push_char(Char(u8(rng.between('a', 'z')))) }
    words.add(word)
  }

  towns = List.filled_by(town_count, rank => {
    share = (F64(rank + 2) / F64(rank + 1)).ln() / F64(town_count + 1).ln()
    center = anywhere(edit rng)
    spread = 1000.0 + 40_000.0 * share.sqrt()
    postcode_count = 1 + whole(share * F64(ad_count)) / ads_per_postcode
    postcodes = List.filled_by(postcode_count, _ => around(edit rng, center, spread))
    Town { center, spread, postcodes }
  })

  Country { ad_count, vocabulary: words.keys(), towns }
}

pub fn Country.ad(self, id: Int) -> TextAd {
  var rng = random.stream(2, id), words = Text(), word = 0
  town = zipf(edit rng, town_count)
  at = @home(edit rng, town)
  for i in 0..rng.between(5, 20) {
    word = match rng.below(100) {
      0..=6 => {
        general_word_count + town * local_words_per_town + zipf(edit rng, local_words_per_town)
      }

      // Words come in fours that go together, as a brand does with its models.
      7..=18 if i > 0 => word / 4 * 4 + (word + rng.between(1, 3)) % 4
      else => zipf(edit rng, general_word_count)
    }

    words.add("{@vocabulary[word]} ")
  }

  TextAd { id, at, words }
}

pub fn Country.index(self) -> Index { index_from(@ad_count, id => @ad(id)) }

pub fn Country.visit(self, number: Int) -> Visit {
  var rng = random.stream(3, number)
  town = zipf(edit rng, town_count)
  near = @home(edit rng, town)
  count = rng.between(1, 4)
  words = if rng.chance(0.1) {
    List.filled_by(count, _ => @words_of_an_ad(edit rng, 1)).join(" ")
  } else {
    @words_of_an_ad(edit rng, count)
  }

  without = if rng.chance(0.2) { @words_of_an_ad(edit rng, 1 + number % 2) } else { "" }
  Visit { near, words, without, page_count: if rng.chance(0.2) { rng.between(2, 10) } else { 1 } }
}

fn Country.words_of_an_ad(self, edit rng: random.Rng, count: Size) -> Text {
  ad = @ad(rng.below(@ad_count))
  rng.sample(ad.words.words().list(), count).join(" ")
}

fn Country.home(self, edit rng: random.Rng, rank: Size) -> Point {
  town = @towns[rank]
  match rng.below(100) {
    0..=1 => anywhere(edit rng)
    2..=11 => town.postcodes[rng.below(town.postcodes.size)]
    else => around(edit rng, town.center, town.spread)
  }
}

fn anywhere(edit rng: random.Rng) -> Point {
  Point { x: i32(rng.between(low_edge, high_edge)), y: i32(rng.between(low_edge, high_edge)) }
}

fn around(edit rng: random.Rng, center: Point, spread: F64) -> Point {
  Point {
    x: i32(center.x + whole(spread * rng.normal())),
    y: i32(center.y + whole(spread * rng.normal())),
  }
}
