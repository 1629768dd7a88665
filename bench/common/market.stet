// Makes up ads whose words are named for how common they are, and ten kinds of search that ask for
// them. Unlike country.stet, this lets a program time one kind of search by itself, and it keeps
// every ad in a small record, so that a plain scan can go through millions.
import nearads { Builder, Index, Point, Query }
import random
import ./draws { whole, zipf }

const city_count = 500
const common_word_count = 1_000_000
const words_per_ad = 10

// An ad's words are positions in the vocabulary.
pub data MarketAd { id: Int, at: Point, words: [u32; words_per_ad] }
pub type Market { pub readonly vocabulary: List<Text>, pub readonly ads: List<MarketAd> }

// Each ad is "new" or "used", has its city's word ("city1", "city2"…), and eight of "word1",
// "word2"…. Cities and words follow Zipf's law. A tenth of a city's ads are at its very center.
pub fn Market.new(ad_count: Size) -> Market {
  var rng = random.new(1), vocabulary: List<Text> = ["new", "used"], ads = List<MarketAd>()
  for city in 1..=city_count { vocabulary.push("city{city}") }
  for word in 1..=common_word_count { vocabulary.push("word{word}") }
  centers = List.filled_by(city_count, _ => {
    (rng.between(500_000, 4_500_000), rng.between(500_000, 4_500_000))
  })

  for i in 0..ad_count {
    city = zipf(edit rng, city_count)
    spread = if rng.chance(0.1) { 0.0 } else { 10_000.0 }
    (x, y) = centers[city]
    at = Point { x: scatter(edit rng, x, spread), y: scatter(edit rng, y, spread) }
    var words = [u32(rng.below(2)); words_per_ad]
    words[1] = u32(2 + city)
    for k in 2..words_per_ad {
      words[k] = u32(2 + city_count + zipf(edit rng, common_word_count))
    }

    ads.push(MarketAd { id: rng.below(1 << 30) * ad_count + i, at, words })
  }

  Market { vocabulary, ads }
}

fn scatter(edit rng: random.Rng, center: Int, spread: F64) -> i32 {
  i32(center + whole(spread * rng.normal()))
}

pub fn Market.index(self) -> Index {
  var builder = Builder()
  for ad in @ads {
    builder.add(ad.id, ad.at, ad.words.map(word => @vocabulary[word][..]))
  }

  builder.build()
}

// People search from where the ads are.
pub fn Market.searcher(self, edit rng: random.Rng) -> Point { @ads[rng.below(@ads.size)].at }

pub table Search     | words: Str                           | without: Str {
  no_words           | ""                                   | ""
  three_common       | "used word1 word2"                   | ""
  three_less_common  | "used word30 word60"                 | "word2"
  two_uncommon       | "word200 word300"                    | "word100"
  one_rare           | "word50000"                          | ""
  another_city       | "city3 word30"                       | ""
  all_but_own_city   | "used"                               | "city1"
  none_of_two_cities | "city9 city10"                       | ""
  none_of_two_common | "new used"                           | ""
  five_less_common   | "word20 word21 word22 word23 word24" | ""
}

pub fn Search.query(self, near: Point) -> Query {
  Query { near, words: @words.words().list(), without: @without.words().list() }
}
