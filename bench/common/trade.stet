// Makes up the changes to a country's ads.
import nearads { Index }
import random
import ./country { Country }
import ./text_ads { TextAd }

pub type Change = post(TextAd) | edit(TextAd) | remove(Int)

// A quarter each are posts, removals of the oldest ad, moves and new words.
pub fn change_at(country: Country, step: Int) -> Change {
  var rng = random.stream(4, step)
  oldest = step / 4
  id = oldest + 1 + rng.below(country.ad_count)
  other = country.ad(-1 - step)
  match step % 4 {
    0 => :post(country.ad(country.ad_count + oldest))
    1 => :remove(oldest)
    2 => :edit(TextAd { ..other, id })
    else => :edit(TextAd { ..country.ad(id), words: other.words })
  }
}

pub fn Change.apply(self, edit index: Index) {
  match self {
    :post(ad) => index.post(ad.id, ad.at, ad.words.words().list())
    :edit(ad) => index.edit(ad.id, ad.at, ad.words.words().list())
    :remove(id) => index.remove(id)
  }
}
