import ./keys { Key }
import ./word_log { WordLog }

// The ads are numbered backward, and word k is in each ad whose number k divides.
fn expect_inverts(ad_count: Size, steps: [Int], group_size: Size) {
  var log = WordLog()
  for number in reverse 0..ad_count {
    words = steps.filter(step => number % step == 0).map(step => "{step}")
    log.add(words.map(word => word[..]))
  }

  logged = log.finish()
  ranking = Ranking(logged.words.count_uses(logged.keys.size), group_size)
  expect ranking.counts.reversed().is_sorted()

  var postings = Postings(logged.words, List.filled_by(ad_count, i => u32(i)).reversed(), ranking)
  var lists = Map<Key, List<u32>>()
  for tier in 0..ranking.tier_count() {
    (first, end) = ranking.groups_of(tier)
    for group in first..end {
      postings.each_list(ranking, group, (rank, numbers) => {
        lists[logged.keys[ranking.words[rank]]] = copy numbers
      })
    }

    postings.free(tier)
  }

  expect lists == Map.of(steps, step => {
    (Key.of_short("{step}"), List.filled_by(ad_count.ceil_div(step), i => u32(i * step)))
  })
}

test "each word gets its ads, however the words are grouped" {
  expect_inverts(each(1, 200), List.filled_by(80, i => 80 - i), each(1, 50, 10_000))
}

test "each word gets its ads, from every chunk" {
  expect_inverts(2 * ads_per_chunk + 1, [7, 2, ads_per_chunk], each(1, 100_000))
}

test "a group of very rare words is cut short, so that a posting can name each" {
  ranking = Ranking(List.filled(max_words_per_group + 1, u32(1)), 1 << 20)
  expect ranking.group_bounds == [0, max_words_per_group, max_words_per_group + 1]
}
