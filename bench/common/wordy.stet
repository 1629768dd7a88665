// Makes up ads of any length, at even random points. Their words come from a million, of which the
// first few are far the commonest.
import nearads { Point }
import random
import ./text_ads { TextAd }

const side = 4_000_000

pub fn wordy_ad(id: Int, word_count: Size) -> TextAd {
  var rng = random.stream(5, id), words = Text()
  at = Point { x: i32(rng.below(side)), y: i32(rng.below(side)) }
  for _ in 0..word_count {
    words.add("w{1e6.pow(rng.float()).to_int_clamped(1, 1_000_000) - 1} ")
  }

  TextAd { id, at, words }
}
