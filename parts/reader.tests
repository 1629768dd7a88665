import ./samples { lists_of }

const ad_count = 2000

// The lists are dense, signed and short. Some words are too long or too short to pack in a key.
fn words_of(number: Int) -> List<Text> {
  steps = [
    (2, "é"),
    (3, ""),
    (17, "bicycle"),
    (29, "a word that's too long to pack"),
    (700, "rare"),
  ]
  steps.filter(step => number % step.0 == 1).map(step => step.1)
}

type Cut = u32 where it <= ad_count

test "each ad's words are read back, from any span" (a: Cut, b: Cut) {
  lists = lists_of(ad_count, number => words_of(number))
  vocabulary = lists.vocabulary()
  span = Span { start: min(a, b), end: max(a, b) }
  ads = WordReader(lists, vocabulary).read(span)
  expect ads.map(words => words.map(word => vocabulary[word]).sorted())
    == List.filled_by(span.size(), i => words_of(span.start + i).sorted())
}
