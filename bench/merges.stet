// Times a full merge of one kind of ads. The arguments are the number of ads, and either "country"
// for the country's ads, "numbered" for those with a reference number each, or how many words each
// ad has.
import ./common/arguments { Arguments }
import ./common/country { Country }
import ./common/text_ads { TextAd, index_from }
import ./common/wordy { wordy_ad }

fn numbered(ad: TextAd) -> TextAd { TextAd { ..ad, words: "{ad.words}ref{ad.id.zero_pad(17)}" } }

fn main() {
  arguments = Arguments(["ads", "words"])
  (ad_count, kind) = (arguments.count("ads"), arguments.text("words"))
  country = Country(ad_count)
  var index = if kind == "country" {
    country.index()
  } else if kind == "numbered" {
    index_from(ad_count, id => numbered(country.ad(id)))
  } else {
    word_count = arguments.count("words", least: 0)
    index_from(ad_count, id => wordy_ad(id, word_count))
  }

  // The longest of these removals is the one that merges.
  var longest = 0s
  for id in 0..ad_count / 3 {
    start = Clock.monotonic()
    index.remove(id)
    longest = max(longest, Clock.monotonic() - start)
  }

  Console.print("a full merge takes {longest}")
}
