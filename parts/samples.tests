// What the tests of several modules share.
import ./ad_log { Ad }
import ./ad_table { AdTable }
import ./lists { WordLists }
import ./word_log { WordLog }

// Each ad's number is its position.
pub fn lists_of(ad_count: Size, words_of: fn(Int) -> List<Text>) -> WordLists {
  var log = WordLog()
  for number in 0..ad_count {
    words = words_of(number)
    log.add(words.map(word => word[..]))
  }

  spec added = log.ads
  WordLists(log.finish(), List.filled_by(ad_count, i => u32(i)), proof_only(added))
}

// Reads a table's ads back, in order of number.
pub fn ads_in(ads: AdTable) -> List<Ad> {
  List.filled_by(ads.size, number => Ad { id: ads.id(u32(number)), at: ads.at(u32(number)) })
}
