// What the word lists stand for. Only claims use this.

import ./signatures { exact_count, has_bits_of }

// ads has each ad's words by its number, and words has the word at each rank.
pub spec data Contents { ads: List<List<u32>>, words: List<u32> }

// Whether the ad with a number has the word at a rank.
pub spec fn Contents.has(self, number: Int, rank: Int) -> Bool {
  opaque

  claim if result { 0 <= number < @ads.size and 0 <= rank < @words.size }

  0 <= number < @ads.size and 0 <= rank < @words.size and @ads[number].has(@words[rank])
}

// The numbers below some end of the ads that have a word.
pub spec fn Contents.list_below(self, rank: Int, end: Int) -> List<Int> {
  claim is_rising(result) and result.size <= max(end, 0)
  claim every number in result { number < end and @has(number, rank) }
  claim every number in 0..end {
    if @has(number, rank) { result.has(number) }
  }

  if end <= 0 { return [] }
  @list_below(rank, end - 1) + if @has(end - 1, rank) { [end - 1] } else { [] }
}

pub spec fn Contents.list(self, rank: Int) -> List<Int> { @list_below(rank, @ads.size) }

// The same, for an index whose numbers fit in 32 bits.
pub spec fn Contents.numbers(self, rank: Int) -> List<u32> {
  @list(rank).map(number => u32.wrap(number))
}

pub proof fn numbers_are_listed(contents: Contents, rank: Int) {
  require contents.ads.size <= u32.max_value()

  spec numbers = contents.numbers(rank)
  claim numbers == contents.list(rank) and is_rising(numbers) and numbers.size <= contents.ads.size
  claim every number in numbers { contents.has(number, rank) }
  claim every number in 0..contents.ads.size {
    if contents.has(number, rank) {
      any listed in numbers { listed == number }
    }
  }
}

pub spec fn is_rising(numbers: [Int]) -> Bool {
  every j in 0..numbers.size {
    every i in 0..j { numbers[i] < numbers[j] }
  }
}

// Whether a signature has the bits of all an ad's words that rank before some end, and no exact
// word's bit unless the ad has that word.
pub spec fn Contents.is_signature(self, signature: u64, number: Int, end: Int) -> Bool {
  (every rank in 0..end {
    if @has(number, rank) { has_bits_of(signature, rank) }
  })
    and every rank in 0..exact_count {
      if has_bit(signature, rank) { @has(number, rank) }
    }
}
