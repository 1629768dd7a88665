// Makes word lists for the tests of other modules.
import ./lists { WordLists }
import ./word_log { WordLog }

// Each ad's number is its position.
pub fn lists_of(ad_count: Size, words_of: fn(Int) -> List<Text>) -> WordLists {
  var log = WordLog()
  for number in 0..ad_count {
    words = words_of(number)
    log.add(words.map(word => word[..]))
  }

  spec added = log.ads
  WordLists(log.finish(), List.filled_by(ad_count, i => u32(i)), proof_only(added))
}
