import ./ad_words { AdWords }
import ./packing { NumberSize }

// This makes its draft by hand. test/many_words.stet has a vocabulary that needs the fourth
// byte.
test "the highest numbers of each size are packed and read back" {
  size: NumberSize = each(1, 2, 3, 4)
  count = each(2, window_size, window_size + 1)
  numbers = List.filled_by(count, i => u32((1 << (8 * size)) - count + i))
  draft = Draft {
    ends: [u32(count)],
    keys: List.filled(count, Key.of_short("any")),
    numbers: numbers + List.filled(window_size, u32(0)),
  }

  var words = AdWords()
  words.add([draft], size, proof_only([numbers]))
  expect words.gather([0]).0 == numbers
}
