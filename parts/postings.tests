import ./keys { Key }
import ./word_log { WordLog }

// The ads are numbered backward, and word k is in each ad whose number k divides.
fn expect_inverts(ad_count: Size, steps: [Int], group_size: Size) {
  var log = WordLog()
  for number in reverse 0..ad_count {
    words = steps.filter(step => number % step == 0).map(step => "{step}")
    log.add(words.map(word => word[..]))
  }

  logged = log.finish()
  ranking = Ranking(logged.words.count_uses(logged.keys.size), group_size)
  expect ranking.counts.reversed().is_sorted()

  var postings = Postings(logged.words, List.filled_by(ad_count, i => u32(i)).reversed(), ranking)
  var lists = Map<Key, List<u32>>(), so_far = List.filled(ad_count, u64(0))
  var commoner = List.filled(ad_count, u64(0))
  (first_signed, end_signed) = (ranking.group_count() / 5, 1 + ranking.group_count() * 3 / 4)
  for tier in 0..ranking.tier_count() {
    (first, end) = ranking.groups_of(tier)
    signed = postings.sign(ranking, tier, first_signed, end_signed, edit so_far)
    for group in first..end {
      sorted = postings.lists_of(ranking, group, signed)
      for rank in ranking.group_bounds[group]..ranking.group_bounds[group + 1] {
        word = rank - ranking.group_bounds[group]
        (numbers, signatures) = (sorted.numbers_of(word), sorted.signatures_of(word))
        lists[logged.keys[ranking.words[rank]]] = copy numbers
        expect signatures.size == if first_signed <= group < end_signed { numbers.size } else { 0 }

        // A signature has the commoner words' bits, and if the word is alone in its group, no
        // others.
        is_alone = ranking.group_bounds[group + 1] - ranking.group_bounds[group] == 1
        for i, signature in signatures {
          expect (if is_alone { signature } else { signature & commoner[numbers[i]] })
            == commoner[numbers[i]]
        }

        for number in numbers { commoner[number] |= mask_of(u32(rank)) }
      }
    }

    postings.free(tier)
  }

  expect lists == Map.of(steps, step => {
    (Key.of_short("{step}"), List.filled_by(ad_count.ceil_div(step), i => u32(i * step)))
  })
}

test "each word gets its ads, however the words are grouped" {
  expect_inverts(each(1, 200), List.filled_by(80, i => 80 - i), each(1, 50, 10_000))
}

test "each word gets its ads, from every chunk" {
  expect_inverts(2 * ads_per_chunk + 1, [7, 2, ads_per_chunk], each(1, 100_000))
}

test "a group of very rare words is cut short, so that a posting can name each" {
  ranking = Ranking(List.filled(max_words_per_group + 1, u32(1)), 1 << 20)
  expect ranking.group_bounds == [0, max_words_per_group, max_words_per_group + 1]
}

// A word that's only in the first and the last of 2^32 - 1 ads.
fn postings_at_the_limit() -> Postings {
  empty: List<Shard> = [Shard { bounds: [0, 0], postings: [] }]
  var chunks = List.filled(1 << 18, empty)
  for (chunk, ad) in [(0, 0), (chunks.size - 1, ads_per_chunk - 2)] {
    chunks[chunk] = [Shard { bounds: [0, 1], postings: [Posting { ad: u16(ad), word: 0 }] }]
  }

  Postings {
    chunks,
    contents: proof_only(Contents { ads: [], words: [] }),
    group_bounds: proof_only([]),
  }
}

test "the last chunk's entries get the highest numbers" {
  unsigned = Signed { first_group: 0, end_group: 0, chunks: [] }
  sorted = postings_at_the_limit().lists_of(Ranking([2], 1), 0, unsigned)
  expect sorted.numbers_of(0) == [0, u32.max_value() - 1]
}
