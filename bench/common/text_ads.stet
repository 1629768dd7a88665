// Ads whose words are one text, as a site would have them, and indexes of such ads.
import nearads { Builder, Index, Point }
import parallel

// This many ads or visits are made up at a time, on all cores.
pub const batch_size = 20_000

// The words have spaces between them.
pub data TextAd { id: Int, at: Point, words: Text }

// Builds an index of the ads at the positions from 0 to ad_count - 1.
pub fn index_from(ad_count: Size, ad_at: pure fn(Int) -> TextAd) -> Index {
  var builder = Builder()
  for first in 0..ad_count by batch_size {
    for ad in parallel.filled_by(min(batch_size, ad_count - first), i => ad_at(first + i)) {
      builder.add(ad.id, ad.at, ad.words.words().list())
    }
  }

  builder.build()
}
