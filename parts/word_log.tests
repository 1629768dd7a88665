import ./drafts { window_size }

fn expect_reads_back(ads: [List<Text>]) {
  var log = WordLog()
  for words in ads { log.add(words.map(word => word[..])) }
  logged = log.finish()
  expect logged.keys.size == Set.of(ads.flatten()).size
  (numbers, owners) = logged.words.gather(List.filled_by(ads.size, i => u32(i)))
  var found = List.filled(ads.size, List<Key>()), uses = List.filled(logged.keys.size, u32(0))
  for i, number in numbers {
    found[owners[i]].push(logged.keys[number])
    uses[number] += 1
  }

  expect logged.words.count_uses(logged.keys.size) == uses
  for position, words in ads {
    keys = found[position]
    expect keys.size == Set.of(words).size
    expect words.all(word => logged.spellings.get(word) is some(key) and keys.has(key))
  }
}

test "each ad's words are read back, once each" (ads: List<List<Text>>) { expect_reads_back(ads) }

test "repeats are dropped from ads on both sides of the window's size" {
  sizes = [window_size - 1, window_size, window_size + 1, 300]
  period = each(1, 31, 32, 290)
  expect_reads_back(sizes.map(size => List.filled_by(size, i => "{i % period}")))
}

// The later batches have more words, and so longer numbers.
test "ads are read back across batches and rounds" {
  round = ads_per_batch * drafts_per_round
  count = each(ads_per_batch, round, round + ads_per_batch + 1)
  expect_reads_back(List.filled_by(count, i => ["{i % 3}", "{max(i - round, 0)}"]))
}
