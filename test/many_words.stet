// Searches an index with more than 2^24 different words, where a word's number takes a fourth byte.
import nearads { Builder, Index, Point, Query }

const own_words_per_ad = 16

// The last few rounds of ads all have numbers past 2^24.
const ad_count = (1 << 24) / own_words_per_ad + 100_000

fn own_word(id: Int, which: Int) -> Text { "w{id * own_words_per_ad + which}" }

fn ids_with(index: Index, words: [Str]) -> List<Int> {
  query = Query { near: Point { x: 0, y: 0 }, words: copy words }
  index.search(query, ad_count).hits.map(hit => hit.id)
}

// An ad has words of its own, and shares its first with the next ad. Every thousandth repeats its
// words, and so is too long to be packed in one window. Nearer ads have lower ids.
fn main() {
  var builder = Builder()
  for id in 0..ad_count {
    var words = List.filled_by(own_words_per_ad, which => own_word(id, which))
    words.push(own_word(max(id - 1, 0), 0))
    if id % 1000 == 0 { words += words.reversed() + ["thousandth"] }
    builder.add(id, Point { x: i32(id), y: 0 }, words.map(word => word[..]))
  }

  // If a number lost its fourth byte, an early ad's word would also turn up in a late ad.
  index = builder.build()
  for id in 0..ad_count - 1 {
    (shared, own) = (own_word(id, 0), own_word(id, 1 + id % (own_words_per_ad - 1)))
    if ids_with(index, [shared]) != [id, id + 1] or ids_with(index, [own]) != [id] {
      panic("the words of ad {id} lead to the wrong ads")
    }
  }

  if ids_with(index, ["thousandth"]) != List.filled_by(ad_count.ceil_div(1000), i => 1000 * i) {
    panic("a word from every round leads to the wrong ads")
  }
}
